// Reads what follows `date` or `timestamp`, as in "2024-01-01 to 2024-12-31 after paid by 2 days".
import ./calendar { Precision, Unit }
import ./parse_kind
import ./schema { Earlier, Span, Time }
import ./tokens { Line }

pub fn read(edit line: Line, precision: Precision) -> Time {
  var lookahead = copy line
  has_range = not lookahead.eat("after")
  days = if has_range {
    parse_kind.read_span(edit line, "a date such as 2024-12-31", calendar.midnight_of)
  } else {
    Span { low: calendar.first_second, high: calendar.last_second + 1 - calendar.day }
  }

  // A range of timestamps takes in the whole of its last day.
  range = Span { low: days.low, high: days.high + calendar.day - precision.step }
  var time = Time { precision, range, has_range }
  if not line.eat("after") { return time }

  while time.after.is_empty() or line.eat_comma() {
    time.after.push(line.eat_as(earlier_of) else fail line.expected("a column"))
  }

  if line.eat("by") {
    if time.after.size > 1 { fail line.mistake("`by` can only follow one column") }
    time.gap = read_gap(edit line, precision)
  } else if not has_range {
    fail line.mistake(
      "give this column a range of dates, or say how long after, as in `by 1 to 5 days`"
    )
  }

  time
}

fn earlier_of(word: Str) -> Earlier? {
  match word.cut('.') {
    (via, some(column)) => Earlier { via, column }
    (column, none) => Earlier { via: none, column }
  }
}

// Reads "3 days", "1 to 5 days" or "10 minutes to 2 days".
fn read_gap(edit line: Line, precision: Precision) -> Span {
  least = read_amount(edit line)
  least_unit = line.eat_as(unit_of)
  has_most = line.eat("to")
  most = if has_most { read_amount(edit line) } else { least }
  most_unit = (if has_most { line.eat_as(unit_of) } else { least_unit })
    else fail line.expected("seconds, minutes, hours or days")

  seconds = Span {
    low: least * (least_unit else most_unit).seconds,
    high: most * most_unit.seconds,
  }

  if seconds.is_empty() { fail line.mistake("a range has to go from low to high") }
  if least == 0 {
    fail line.mistake("`after` means strictly later, so a gap can't start at 0")
  }

  if seconds.low % precision.step != 0 or seconds.high % precision.step != 0 {
    fail line.mistake("a date's gap has to be in whole days")
  }

  Span { low: seconds.low / precision.step, high: seconds.high / precision.step }
}

fn read_amount(edit line: Line) -> Int {
  line.eat_as(parse_kind.count_of) else fail line.expected("a length of time, such as 3 days")
}

fn unit_of(word: Str) -> Unit? { Unit.from_name(word.trim_suffix("s")) }
