// No name can end its own quotes, and so add a column or any other SQL to a statement. This goes by
// how a database reads a name, and not by how we write one.
import ./grammar

// Takes the text after an opening quote, and returns the name and the text that follows it. Two
// quotes stand for one, and a single one ends the name.
spec fn read_name(text: [u8]) -> ([u8], [u8])? {
  first = text.first() else return none
  is_doubled = first == '"' and text.size > 1 and text[1] == '"'
  if first == '"' and not is_doubled { return ([], text[1..]) }

  (name, rest) = read_name(text[if is_doubled { 2 } else { 1 }..]) else return none
  ([first] + name, rest)
}

// In a statement, a name is never followed by another quote.
pub proof fn name_is_read_back(name: [u8], rest: [u8]) {
  require rest.size == 0 or rest[0] != '"'

  spec text = grammar.quoted(name) + rest
  claim text[0] == '"' and read_name(text[1..]) == (name, rest)

  if name.size > 0 {
    first_byte_is_escaped(name)
    name_is_read_back(name[1..], rest)
  }
}

proof fn first_byte_is_escaped(name: [u8]) {
  require name.size > 0
  claim name.replace(`"`, `""`)
    == (if name[0] == '"' { `""`.bytes } else { name[..1] }) + name[1..].replace(`"`, `""`)
}
