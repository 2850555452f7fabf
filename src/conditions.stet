// Which references have conditions, and what those depend on.
import ./refusal { Reason }
import ./schema { Condition, Place, Schema, Side }

pub fn places(schema: Schema) -> List<Place> {
  schema.places().filter(place => not schema.column(place).conditions.is_empty())
}

// The references whose cells a condition compares or goes through.
pub fn reads(schema: Schema, place: Place, condition: Condition) -> List<Place> {
  side_reads(schema, schema.reference(place).target, condition.left)
    + side_reads(schema, place.table, condition.right)
}

pub fn all_reads(schema: Schema, place: Place) -> List<Place> {
  schema.column(place).conditions.flat_map(condition => reads(schema, place, condition))
}

fn side_reads(schema: Schema, table: Size, side: Side) -> List<Place> {
  var found = List<Place>()
  if side.via is some(column) { found.push(Place { table, column }) }
  if not side.is_key { found.push(schema.side_place(table, side)) }
  found
}

pub fn reason(schema: Schema, place: Place) -> Reason {
  column = schema.column(place)
  target = schema.tables[schema.reference(place).target].name
  wanted = column.conditions.map(condition => condition.text).join(" and ")
  Reason { line: column.line, text: "{schema.path(place)} refers to {target} where {wanted}" }
}
