// Writes a table as CSV.
import csv
import ./database { Database, Value }

// The first line names the columns. An empty cell has no quotes, and empty text does.
pub fn write<E>(database: Database, table: Size, add: fn([u8]) fails E) {
  described = database.schema.tables[table]
  fields = described.fields()
  add(line(fields.map(field => Value.text(described.name_of(field)))))
  for row in 0..database.tables[table].count {
    add(line(fields.map(field => database.field_value(table, field, row))))
  }
}

fn line(values: [Value]) -> Text {
  texts: List<Text> = values.map(value => match value {
    :null => ""
    :bare(text) | :text(text) => text
  })

  var output = ""
  csv.add_row_with_nulls(edit output, texts, values.map(value => value is :null), ',')
  output
}

expect line([Value.bare("1"), :null, :text(""), :text("a,\"b\"")]) == "1,,\"\",\"a,\"\"b\"\"\"\n"
