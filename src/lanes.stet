// Says which of an update's records may change places on Postgres.
//
// A statement refuses two records for one row, but can't see those of other statements. So a record
// mustn't run before an earlier one that may be for its row, and only the column knows which those
// are. Here the question is the opposite of identity.stet's: which keys are plainly different? They
// get different lanes, and a record may pass those in other lanes. A doubt only costs statements.
import codec
import sql { Value }
import uuid
import ./input { Record }
import ./needless { ExactKey }
import ./template { Table }

// A record that has no `lane` neither passes nor is passed.
pub data Place { lane: Text?, key: ExactKey? }

// Returns each record's place. The key's columns that mostly have no lanes, such as a date, are
// left out, so that a key of an id and a date goes by its id.
pub fn places(target: Table, records: [Record], are_sent: [Bool]) -> List<Place> {
  proved require are_sent.size == records.size
  claim result.size == records.size

  var found = records.map(record => Place { lane: "", key: needless.exact_key(target, record) })
  for name in target.key {
    parts = records.map(record => of_value(record.values[try record.names.find(name)]))
    var plain = 0
    for row, part in parts {
      if are_sent[row] and part is not none { plain += 1 }
    }

    if plain <= are_sent.count(is_sent => is_sent) / 2 { continue }

    for row, edit place in found {
      place.lane = if place.lane is some(lane) and parts[row] is some(part) {
        "{lane} {part}"
      } else {
        none
      }
    }
  }

  found
}

// Tracks the first statement that each record may go in, as the records are placed in order.
pub type Floors {
  // The floors that were set by all records, by those with no lane, and by those of each lane.
  of_all: Size = 0,
  of_laneless: Size = 0,
  of_lanes: Map<Text, Size> = Map(),
  // For each key, the first and last of the latest run of statements that all have it.
  runs: Map<ExactKey, (Size, Size)> = Map(),
}

pub fn Floors.new() -> Floors { Floors {} }

pub fn Floors.earliest(self, place: Place) -> Size {
  lane = place.lane else return @of_all
  max(@of_laneless, @of_lanes.get(lane) else 0)
}

// Notes that a record went in the statement `at`. If those just before it have the very same key, a
// later record may go in them too, since they'd refuse it if it were for that row.
pub fn Floors.add(edit self, place: Place, at: Size) {
  var floor = at
  if place.key is some(key) {
    if @runs.get(key) is some((first, last)) and last == at - 1 { floor = first }
    @runs[key] = (floor, at)
  }

  @of_all = max(@of_all, floor)
  if place.lane is some(lane) {
    @of_lanes[lane] = max(@of_lanes.get(lane) else 0, floor)
  } else {
    @of_laneless = max(@of_laneless, floor)
  }
}

// Only whole numbers and ids have lanes. Times, fractions and free text have too many forms.
fn of_value(value: Value) -> Text? {
  match value {
    :int(number) => of_whole(number)
    :float(number) => of_text("{number}")
    :text(text) | :decimal(text) => of_text(text)
    :bytes(bytes) => if bytes.utf8() is some(text) {
      of_text(text)
    } else {
      of_id(codec.hex(bytes))
    }
    :null | :null_of(_) | :bool(_) | :time(_) | :interval(_) => none
  }
}

fn of_text(text: Str) -> Text? {
  if text.to_int() is some(number) { return of_whole(number) }
  lower = text.lower_ascii()
  if is_id(lower) { of_id(lower) } else { none }
}

// A `real` column keeps only 24 bits.
fn of_whole(number: Int) -> Text { "{F32(number).bits()}" }

// A collation may ignore punctuation and leading zeros.
fn of_id(id: Str) -> Text {
  var lane = ""
  for character in id.chars {
    if character is 'a'..='z' | '1'..='9' { lane.push_char(character) }
  }

  lane
}

// The type `name` cuts off a longer text.
const max_id_bytes = 63

// With fewer digits, hex could be a MAC address.
const min_hex_digits = 17

// The words that can start a date, a time, an interval, a Boolean, a float or a string of bits.
const type_words: Set<Text> = Set.of(
  """
    jan january feb february mar march apr april may jun june jul july aug august sep sept september
    oct october nov november dec december mon monday tue tues tuesday wed weds wednesday thu thur
    thurs thursday fri friday sat saturday sun sunday today tomorrow yesterday now epoch allballs
    j jd julian p pt t tr tru true f fa fal fals false y ye yes n no on of off inf infinity nan b x
    """.words()
    .map(word => Text(word))
)

// Whether a text in lower case is a UUID, a hash, an e-mail address, or a code such as "sku-17".
fn is_id(text: Str) -> Bool {
  if text.size > max_id_bytes { return false }
  if text.size == 36 and uuid.parse_any_form(text) is not none { return true }
  if text.size >= min_hex_digits and text.bytes.all(byte => byte is '0'..='9' | 'a'..='f') {
    return text.to_float() is none
  }

  if not text.bytes.all(byte => byte is 'a'..='z' | '0'..='9' | '-' | '_' | '.' | '@') {
    return false
  }

  word = text.first_bytes(text.bytes.find_where(byte => not byte.is_letter()) else text.size)
  word.size > 0 and (text.has('@') or not type_words.has(word))
}
