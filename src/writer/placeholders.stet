// Writes a statement's placeholders, and finds them again.
import ../request { Dialect }
import ../specs/grammar

// Adds one row, such as ($3, $4), which follows `earlier` parameters. An empty row has no text.
pub fn add_row(edit text: Text, dialect: Dialect, earlier: Size, width: Size) {
  claim old text.size + width <= text.size <= old text.size + 24 * width
  claim text == old text + grammar.row(dialect, earlier, width)

  for column in 0..width {
    invariant text
      == old text
        + if column == width {
          grammar.row(dialect, earlier, width)
        } else if column == 0 {
          ""
        } else {
          "(" + grammar.placeholders(dialect, earlier, column)
        }

    text.add(if column == 0 { "(" } else { ", " })
    match dialect {
      :postgres => text.add("${earlier + column + 1}")
      :sqlite => text.add("?")
    }

    if column == width - 1 { text.add(")") }
  }
}

// Splits a statement from `Template.text` at its placeholders. A $ or a ? in a name isn't one.
pub fn pieces(text: Str) -> List<Text> {
  var found = List<Text>(), piece = "", is_quoted = false
  for character in text.chars {
    if character == '"' { is_quoted = not is_quoted }
    if character is '$' | '?' and not is_quoted {
      found.push(replace(edit piece, ""))
    } else if not (piece.is_empty() and character.is_digit()) {
      piece.push_char(character)
    }
  }

  found.push(piece)
  found
}
