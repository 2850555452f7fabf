// The invented rows, and the values that they stand for.
import ./date_order { Order }
import ./load_order { Plan }
import ./references
import ./schema { Count, Field, Place, Schema }
import ./wishes
import ./words

// Every cell is held as a number, which says which of its column's values it has, counting from 0.
// For a reference, that's the position of a row in its target. An empty cell is none.
pub type Cells = List<Int?>

pub data Rows { count: Count, columns: List<Cells> }

pub data Database { schema: Schema, tables: List<Rows>, plan: Plan }

pub spec fn Database.is_loadable(self) -> Bool {
  wishes.are_well_formed(@schema, @tables)
    and references.is_plan_for(@schema, @plan)
    and load_order.is_timely(@plan, references.needs(@schema))
}

// SQL puts quotes around text, and not around what's bare.
pub type Value = null | bare(Text) | text(Text)

pub fn Database.value(self, table: Size, column: Size, row: Size) -> Value {
  // A reference is written as the key of the row that it refers to.
  claim if @tables[table].columns[column][row] is some(target_row)
      and @schema.tables[table].columns[column].kind is :reference(reference) {
    @schema.tables[reference.target].key is some(key)
      and result == @value(reference.target, key, target_row)
  }

  cell = @tables[table].columns[column][row] else return :null
  match @schema.tables[table].columns[column].kind {
    :serial => :bare("{cell + 1}")
    :number(number) => :bare(decimal_text(number.range.low + cell, number.places))
    :boolean => :bare(if cell == 1 { "true" } else { "false" })
    :choice(choices) => :text(choices[cell])
    :pattern(pattern) => :text(pattern.text(cell))
    :words(topic) => :text(words.text(topic, cell))
    :time(time) => :text(time.precision.text(time.seconds(cell)))
    :reference(reference) => @value(reference.target, @key_of(reference.target), cell)
  }
}

// A column's value in the row that the column `via` refers to. It's null if that's empty.
pub fn Database.value_through(self, table: Size, via: Size, column: Size, row: Size) -> Value {
  owner = @tables[table].columns[via][row] else return :null
  @value(@schema.reference(Place { table, column: via }).target, column, owner)
}

pub fn Database.field_value(self, table: Size, field: Field, row: Size) -> Value {
  claim if field is :own(column) { result == @value(table, column, row) }

  // A copy is written as its original is in the row referred to, and is empty if there's none.
  claim if field is :copied(copied) {
    if @tables[table].columns[copied.via][row] is some(owner) {
      @schema.tables[table].columns[copied.via].kind is :reference(reference)
        and result == @value(reference.target, copied.column, owner)
    } else {
      result == :null
    }
  }

  match field {
    :own(column) => @value(table, column, row)
    :copied(copied) => @value_through(table, copied.via, copied.column, row)
  }
}

pub fn Database.key_of(self, table: Size) -> Size {
  @schema.tables[table].key else panic("a table that's referred to has a key")
}

pub fn Database.cell(self, place: Place, row: Size) -> Int? {
  @tables[place.table].columns[place.column][row]
}

// Empties a column, and returns the cells that it had.
pub fn Database.take_cells(edit self, place: Place) -> Cells {
  empty: Cells = List.filled(@tables[place.table].count, none)
  replace(edit @tables[place.table].columns[place.column], empty)
}

pub fn Database.seconds(self, place: Place, row: Size) -> Int? {
  @schema.time(place).seconds(try @cell(place, row))
}

// The row that holds the date which this row has to follow, or none if its reference is empty.
pub fn Database.earlier_row(self, order: Order, row: Size) -> Int? {
  column = order.via else return row
  @cell(Place { table: order.later.table, column }, row)
}

// The same rows, with each time counted from the start of its range in the `wider` schema.
pub fn Database.widened(take self, wider: Schema) -> Database {
  var tables = take @tables
  for place in wider.time_places() {
    shift = wider.time(place).cell(@schema.time(place).range.low)
    for edit cell in tables[place.table].columns[place.column] {
      cell = cell.map(value => value + shift)
    }
  }

  Database { schema: wider, tables, plan: @plan }
}

fn decimal_text(units: Int, places: Size) -> Text {
  if places == 0 { return "{units}" }
  scale = 10.pow(places)
  sign = if units < 0 { "-" } else { "" }
  "{sign}{units.abs() / scale}.{(units.abs() % scale).zero_pad(places)}"
}

test decimal_text {
  -12, 0  => "-12"
  1205, 2 => "12.05"
  -5, 2   => "-0.05"
}
