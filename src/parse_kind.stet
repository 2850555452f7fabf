// Reads the part of a column's line that says what kind of values it holds.
import ./calendar { Precision }
import ./parse_time
import ./pattern { Pattern }
import ./schema { Count, Kind, Number, Reference, Span, max_rows }
import ./tokens { Line }
import ./words { Topic }

// With this many digits, the size of any range fits in an Int.
const max_digits = 18

const other_kinds =
  "key, serial, ref, copy, number, boolean, one_of, pattern, phone, uuid, date, timestamp"

pub fn read(edit line: Line, table_names: [Text]) -> Kind {
  if line.eat("serial") { return :serial }
  if line.eat("ref") { return :reference(read_reference(edit line, table_names)) }
  if line.eat("number") { return :number(read_number(edit line)) }
  if line.eat("boolean") { return :boolean }
  if line.eat("one_of") { return :choice(read_choices(edit line)) }
  if line.eat("pattern") { return :pattern(read_pattern(edit line)) }
  if line.eat("phone") { return :pattern(pattern.phone()) }
  if line.eat("uuid") { return :pattern(pattern.uuid()) }
  if line.eat_as(Precision.from_name) is some(precision) {
    return :time(parse_time.read(edit line, precision))
  }

  if line.eat_as(Topic.from_name) is some(topic) { return :words(topic) }

  topics = Topic.all.map(topic => topic.name).join(", ")
  fail line.expected("a kind of column ({other_kinds}, {topics})")
}

// Reads "LOW to HIGH", or one value that stands for both.
pub fn read_span(edit line: Line, wanted: Str, convert: fn(Str) -> Int?) -> Span {
  low = line.eat_as(convert) else fail line.expected(wanted)
  high = if line.eat("to") { line.eat_as(convert) else fail line.expected(wanted) } else { low }
  if low > high { fail line.mistake("a range has to go from low to high") }
  Span { low, high }
}

pub fn read_counts(edit line: Line) -> Span {
  read_span(edit line, "a count from 0 to {max_rows}", count_of)
}

pub fn count_of(word: Str) -> Int? { Count.of(try word.parse_digits(10)) }

fn read_reference(edit line: Line, table_names: [Text]) -> Reference {
  name = line.need_name()
  target = table_names.find(name) else fail line.mistake("there's no table called {name}")
  Reference { target, uses: read_uses(edit line) }
}

// Reads "3 each", "2 to 5 each", "1 or more each" or nothing.
fn read_uses(edit line: Line) -> Span {
  var lookahead = copy line
  if lookahead.eat_as(word => word.to_int()) is none { return Span { low: 0, high: max_rows } }
  var uses = read_counts(edit line)
  if uses.size() == 1 and line.eat("or") {
    line.need("more")
    uses.high = max_rows
  }

  line.need("each")
  uses
}

fn read_number(edit line: Line) -> Number {
  var lookahead = copy line
  places = lookahead.eat_as(word => some(decimal_places(word))) else 0
  wanted = "a number of up to {max_digits} digits, with {places.with_noun("decimal", "decimals")}"
  Number { range: read_span(edit line, wanted, word => units_of(word, places)), places }
}

fn decimal_places(word: Str) -> Size { word.cut('.').1?.size else 0 }

// Reads "-1.50" as -150.
fn units_of(word: Str, places: Size) -> Int? {
  (whole, fraction) = word.trim_prefix("-").cut('.')
  digits = "{whole}{fraction else ""}"
  if decimal_places(word) != places or digits.size > max_digits { return none }
  units = try digits.parse_digits(10)
  if word.starts_with("-") { -units } else { units }
}

fn read_choices(edit line: Line) -> List<Text> {
  var choices = Set<Text>()
  loop {
    choice = line.need_quoted()
    if choices.has(choice) { fail line.mistake("\"{choice}\" is listed twice") }
    choices.add(choice)
    if not line.eat_comma() { return choices.keys() }
  }
}

fn read_pattern(edit line: Line) -> Pattern {
  pattern.parse(line.need_quoted())
    else fail line.mistake("a pattern can't end in a lone backslash")
}
