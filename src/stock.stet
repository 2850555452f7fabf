// Hands out the values that a column was dealt, from the lowest up, and each one only once.
import ./schema { Span }

// `onward` leads from each value that's gone to a later one, and from any other to itself. It has
// one more entry, for the end.
pub type Stock { rising: List<Int>, onward: List<Size> }

pub fn Stock.new(values: [Int]) -> Stock {
  Stock { rising: values.sorted(), onward: List.filled_by(values.size + 1, at => Size(at)) }
}

// Takes the lowest value in the span. If there's none, the lowest of all is used up instead, so
// that those who come later don't fall behind.
pub fn Stock.take_lowest(edit self, span: Span?) -> Int? {
  if span is some(wanted) {
    at = @first_left(@rising.partition_point(value => value < wanted.low))
    if @rising.get(at) is some(value) and wanted.has(value) {
      @onward[at] = at + 1
      return value
    }
  }

  lowest = @first_left(0)
  @onward[lowest] = min(lowest + 1, @rising.size)
  none
}

pub fn Stock.lowest(edit self) -> Int? {
  at = @first_left(0)
  @rising.get(at)
}

fn Stock.first_left(edit self, from: Size) -> Size {
  var at = from
  while @onward[at] != at {
    @onward[at] = @onward[@onward[at]]
    at = @onward[at]
  }

  at
}

type Small = Int where 0 <= it <= 5

test "it agrees with a plain list" (values: List<Small>, wishes: List<(Small, Small)?>) {
  var left = values.map(value => Int(value)).sorted()
  var stock = Stock.new(left)
  for wish in wishes {
    span = wish.map(((low, high)) => Span { low, high })
    at = left.find_where(value => span?.has(value) == true)
    expect stock.lowest() == left.first()
    expect stock.take_lowest(span) == at.map(found => left[found])
    if not left.is_empty() { left.remove(at else 0) }
  }
}
