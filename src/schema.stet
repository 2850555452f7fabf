// What a description says, once it has been read. Tables and columns are named by their positions.
import ./calendar { Precision }
import ./pattern { Pattern }
import ./words { Topic }

// The product of two counts has to fit in an Int.
pub const max_rows = 1_000_000_000

// This stands for any number of rows, when asking whether `max_rows` is to blame for a conflict.
pub const ample = max_rows * max_rows

pub type Cap = Int where 0 <= it <= ample
pub type Count = Cap where it <= max_rows

// Both ends are included.
pub data Span { low: Int, high: Int }

pub fn Span.size(self) -> Int { @high - @low + 1 }

pub fn Span.is_empty(self) -> Bool { @low > @high }

pub fn Span.has(self, number: Int) -> Bool { @low <= number <= @high }

// The part of this span that's in `other`, or else its nearer end.
pub fn Span.nearest_to(self, other: Span) -> Span {
  Span { low: other.low.clamp(@low, @high), high: other.high.clamp(@low, @high) }
}

pub data Schema { tables: List<Table> }

// Where a column is.
pub data Place { table: Size, column: Size }

pub fn Schema.places(self) -> List<Place> {
  var all = List<Place>()
  for table, described in @tables {
    for column in 0..described.columns.size { all.push(Place { table, column }) }
  }

  all
}

pub fn Schema.time_places(self) -> List<Place> {
  @places().filter(place => @column(place).kind is :time(_))
}

// This order doesn't depend on where the tables are in the file.
pub fn Schema.time_places_by_name(self) -> List<Place> {
  @time_places().sorted_by(place => @tables[place.table].name[..])
}

pub fn Schema.column(self, place: Place) -> read Column {
  @tables[place.table].columns[place.column]
}

pub fn Schema.time(self, place: Place) -> read Time {
  :time(time) = @column(place).kind else panic("this column holds times")
  time
}

pub fn Schema.reference(self, place: Place) -> Reference {
  :reference(reference) = @column(place).kind else panic("this column holds references")
  reference
}

// A column's full name, such as "orders.id".
pub fn Schema.path(self, place: Place) -> Text {
  "{@tables[place.table].name}.{@column(place).name}"
}

pub data Table {
  name: Text,
  line: Int,
  rows: Span?,                 // This is none if the count follows from a reference.
  columns: List<Column> = [],  // The copies aren't among these.
  copies: List<Copied> = [],
  key: Size? = none,
  uniques: List<Unique> = [],  // No column is in two of these.
}

// No two rows have the same values in all of these columns. An empty cell repeats nothing.
pub data Unique { line: Int, columns: List<Size> }

pub fn Table.find_column(self, name: Str) -> Size? {
  @columns.find_where(column => column.name == name)
}

pub fn Table.find_reference(self, name: Str) -> Size? {
  @columns.find_where(column => column.name == name and column.kind is :reference(_))
}

pub fn Table.unique_with(self, column: Size) -> Unique? {
  @uniques.first_where(demand => demand.columns.has(column))
}

// The columns of the unique list that this one is in, which may be just itself. It's empty if the
// column isn't in one.
pub fn Schema.unique_list(self, place: Place) -> [Size] {
  for demand in @tables[place.table].uniques {
    if demand.columns.has(place.column) { return demand.columns }
  }

  []
}

// The place that stands for a column's unique list, which is the list's first column. A column
// that's in no list stands for itself.
pub fn Schema.list_place(self, place: Place) -> Place {
  Place { table: place.table, column: @unique_list(place).first() else place.column }
}

// The unique list, if its combinations have to be kept apart. It's empty if the column is unique by
// itself, or if one of the list's columns never repeats anyway.
pub fn Schema.combination_list(self, place: Place) -> [Size] {
  list = @unique_list(place)
  never_repeats = list.any(column => @tables[place.table].columns[column].kind.never_repeats())
  if list.size == 1 or never_repeats { [] } else { list }
}

// What's written for each row: a column that has cells of its own, or a copy.
pub type Field = own(Size) | copied(Copied)

// The columns and the copies, in the order that they were described.
pub fn Table.fields(self) -> List<Field> {
  claim result.size == @columns.size + @copies.size
  claim every column in 0..@columns.size { result.has(:own(column)) }
  claim every copied in @copies { result.has(:copied(copied)) }

  own = List.filled_by(@columns.size, column => Field.own(column))
  (own + @copies.map(copied => Field.copied(copied))).sorted_by(field => match field {
    :own(column) => @columns[column].line
    :copied(copied) => copied.line
  })
}

pub fn Table.name_of(self, field: Field) -> Text {
  match field {
    :own(column) => @columns[column].name
    :copied(copied) => copied.name
  }
}

// Rows stay together by their first reference with a minimum, as an order's lines do.
pub fn Table.grouping(self) -> Size? {
  @columns.find_where(column => column.kind is :reference(reference) and reference.uses.low > 0)
}

pub data Column {
  name: Text,
  line: Int,
  kind: Kind,
  empty_percent: Percent? = none,    // This is none unless the column is optional.
  conditions: List<Condition> = [],  // Only a reference has these.
}

// A copy of `column` in the row that the column `via` refers to. It has no cells of its own, and is
// looked up as it's written, so inventing the rows never sees it.
pub data Copied { name: Text, line: Int, via: Size, column: Size }

pub type Percent = Int where 0 <= it <= 100

pub fn Column.is_optional(self) -> Bool { @empty_percent is not none }

// How many of a table's rows should have a value in this column.
pub fn Column.filled_share(self, rows: Count) -> Count {
  rows - (rows * (@empty_percent else 0) + 50) / 100
}

pub type Kind =
  | serial
  | number(Number)
  | boolean
  | choice(List<Text>)
  | pattern(Pattern)
  | words(Topic)
  | time(Time)
  | reference(Reference)

// The range counts in units of the last decimal place, so 1.50 is 150.
pub data Number { range: Span, places: Size }

pub data Time {
  precision: Precision,
  range: Span,      // This is in seconds, and both of its ends are values that the column can hold.
  has_range: Bool,  // If none was given, the range is the whole calendar.
  after: List<Earlier> = [],
  gap: Span? = none,  // How long after, in the precision's steps.
}

// A column of the same row, or of the row that the column `via` refers to.
pub data Earlier { via: Text?, column: Text }

pub fn Time.range_text(self) -> Text {
  "from {@precision.text(@range.low)} to {@precision.text(@range.high)}"
}

pub fn Time.gap_text(self) -> Text? {
  steps = try @gap
  least = calendar.duration_text(steps.low * @precision.step)
  most = calendar.duration_text(steps.high * @precision.step)
  if least == most { " by {least}" } else { " by {least} to {most}" }
}

pub fn Time.seconds(self, cell: Int) -> Int { @range.low + cell * @precision.step }

pub fn Time.cell(self, seconds: Int) -> Int { (seconds - @range.low) / @precision.step }

pub fn Time.count_in(self, span: Span) -> Int { @cell(span.high) - @cell(span.low) + 1 }

// `uses` is how many rows refer to each row of the target. With no maximum, it ends at `max_rows`.
pub data Reference { target: Size, uses: Span }

// The `left` side starts from the row that's referred to, and the `right` from the one that refers.
pub data Condition { left: Side, right: Side, is_equal: Bool, text: Text }

// A column of a row, or of the row that its column `via` refers to. It stands for a row of some
// table: the one that it's in if it `is_key`, and otherwise the one that it refers to.
pub data Side { via: Size? = none, column: Size, is_key: Bool }

// Where the column of a side is, if the side starts from a row of `table`.
pub fn Schema.side_place(self, table: Size, side: Side) -> Place {
  via = side.via else return Place { table, column: side.column }
  Place { table: @reference(Place { table, column: via }).target, column: side.column }
}

// Where the column is that a copy in `table` copies.
pub fn Schema.original(self, table: Size, copied: Copied) -> Place {
  Place { table: @reference(Place { table, column: copied.via }).target, column: copied.column }
}

// Whether each row gets its own value if it's asked to, with no need to look at the other rows.
pub fn Kind.never_repeats(self) -> Bool {
  match self {
    :serial => true
    :words(topic) => words.tells_people_apart(topic)
    :number(_) | :boolean | :choice(_) | :pattern(_) | :time(_) | :reference(_) => false
  }
}

// How many different values a column can hold.
pub type Supply = endless | values(Int) | rows_of(Size)

pub fn Kind.supply(self) -> Supply {
  match self {
    :serial | :words(_) => :endless
    :number(number) => :values(number.range.size())
    :boolean => :values(2)
    :choice(choices) => :values(choices.size)
    :pattern(pattern) => :values(pattern.variety())
    :time(time) => :values(time.cell(time.range.high) + 1)
    :reference(reference) => :rows_of(reference.target)
  }
}
