// Reads a reference's conditions, as in "where owner_id is from_id.owner_id and id is not from_id".
import graph
import ./parse_copy
import ./refusal
import ./schema { Condition, Place, Schema, Side }
import ./tokens { Line }

// A condition whose names haven't been looked up.
pub data Written { left: Text, is_equal: Bool, via: Text?, right: Text }

fn Written.right_text(self) -> Text {
  if @via is some(via) { "{via}.{@right}" } else { @right }
}

fn Written.text(self) -> Text {
  "{@left} {if @is_equal { "is" } else { "is not" }} {@right_text()}"
}

pub fn read(edit line: Line) -> List<Written> {
  var found = List<Written>()
  while line.eat(if found.is_empty() { "where" } else { "and" }) {
    left = line.need_name()
    line.need("is")
    is_equal = not line.eat("not")
    path = line.eat_as(tokens.path_of)
    found.push(Written { left, is_equal, via: path?.0, right: path?.1 else line.need_name() })
  }

  found
}

// Gives each reference its conditions, once every table has been read.
pub fn resolve(take unresolved: Schema, written: Map<Place, List<Written>>) -> Schema {
  var schema = unresolved, dependencies = List<(Place, Place)>()
  for place, conditions in written {
    for condition in conditions {
      named = look_up(schema, place, condition)
      check_filled(schema, place, condition, named)
      resolved = compared(schema, place, condition, named)
      schema.tables[place.table].columns[place.column].conditions.push(resolved)
      dependencies += ([named.left] + named.right_side()).map(other => (place, other))
    }
  }

  if graph.dependency_order(schema.places(), dependencies) is :cycle(places) {
    others = places[1..].map(place => schema.path(place)).join(" and ")
    through = if places.size > 1 { ", through those of {others}" } else { "" }
    path = schema.path(places[0])
    text = "the conditions of {path} depend on {path} itself{through}"
    fail refusal.mistake(schema.column(places[0]).line, text)
  }

  schema
}

// The columns that a condition names.
data Named { left: Place, via: Place?, right: Place }

fn Named.right_side(self) -> List<Place> {
  if @via is some(via) { [via, @right] } else { [@right] }
}

fn look_up(schema: Schema, place: Place, written: Written) -> Named {
  line = schema.column(place).line
  left = find(schema, schema.reference(place).target, written.left, line)
  name = written.via
    else return Named { left, via: none, right: find(schema, place.table, written.right, line) }

  table = schema.tables[place.table]
  parse_copy.forbid(table, name, line, "a condition")
  column = table.find_reference(name)
    else fail refusal.mistake(line, "{table.name} has no reference called {name}")
  via = Place { table: place.table, column }
  Named { left, via, right: find(schema, schema.reference(via).target, written.right, line) }
}

fn find(schema: Schema, table: Size, name: Str, line: Int) -> Place {
  parse_copy.forbid(schema.tables[table], name, line, "a condition")
  column = schema.tables[table].find_column(name)
    else fail refusal.mistake(line, "{schema.tables[table].name} has no column called {name}")
  Place { table, column }
}

fn check_filled(schema: Schema, place: Place, written: Written, named: Named) {
  column = schema.column(place)
  could_be_empty = named.right_side().any(other => schema.column(other).is_optional())
  if written.is_equal and could_be_empty and not column.is_optional() {
    text = "{column.name} has to be optional, since {written.right_text()} could be empty"
    fail refusal.mistake(column.line, text)
  }
}

// The tables whose keys a column holds. There are two if it's both a key and a reference.
fn keys_in(schema: Schema, place: Place) -> List<Size> {
  var tables = List<Size>()
  if schema.tables[place.table].key == place.column { tables.push(place.table) }
  if schema.column(place).kind is :reference(reference) { tables.push(reference.target) }
  tables
}

fn compared(schema: Schema, place: Place, written: Written, named: Named) -> Condition {
  keys = keys_in(schema, named.left).first_where(table => keys_in(schema, named.right).has(table))
    else fail refusal.mistake(
      schema.column(place).line,
      "{schema.path(named.left)} and {schema.path(named.right)} don't hold keys of one table",
    )

  var right = side_of(schema, named.right, keys)
  if named.via is some(via) {
    // A reference holds the key of its row, so there's no need to go there.
    right = if right.is_key {
      Side { column: via.column, is_key: false }
    } else {
      Side { ..right, via: via.column }
    }
  }

  left = side_of(schema, named.left, keys)
  Condition { left, right, is_equal: written.is_equal, text: written.text() }
}

fn side_of(schema: Schema, place: Place, keys: Size) -> Side {
  is_key = place.table == keys and schema.tables[keys].key == place.column
  Side { column: place.column, is_key }
}
