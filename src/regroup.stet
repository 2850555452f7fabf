// Brings rows back together by their first reference with a minimum, once some have moved.
import graph
import ./database { Cells, Database }
import ./schema { Place, Schema }

// For rows whose dates aren't in order yet. Only the references that conditions have `concerned`
// may have moved. One of those that's to its own table may be left pointing to a later row.
pub fn all(edit draft: Database, concerned: [Place]) {
  schema = copy draft.schema
  grouping = concerned.filter(place => schema.tables[place.table].grouping() == place.column)

  // A table's rows are sorted by its target's, so those come first.
  for place in grouping.sorted_by(place => depth(schema, place.table)) {
    sort_by_reference(edit draft, place, concerned)
  }
}

fn depth(schema: Schema, table: Size) -> Size {
  graph.reachable([table], from => {
    column = schema.tables[from].grouping() else return List<Size>()
    [schema.reference(Place { table: from, column }).target]
  }).size
}

// Rows in which the reference is empty stay where they are.
fn sort_by_reference(edit draft: Database, grouping: Place, concerned: [Place]) {
  table = grouping.table
  var new_rows = List.filled_by(draft.tables[table].count, row => Size(row))
  filled = new_rows.filter(row => draft.cell(grouping, row) is not none)
  sorted = filled.sorted_by(row => draft.cell(grouping, row) else panic("it's filled"))
  if sorted == filled { return }
  for at, row in sorted { new_rows[row] = filled[at] }

  for place in draft.schema.places() {
    kind = copy draft.schema.column(place).kind
    is_concerned = concerned.has(place)
    edit cells = draft.tables[place.table].columns[place.column]

    // A serial goes by its row's position. So may a reference to these rows that nothing reads, and
    // it has to if that's what keeps its own rows sorted, or pointing back.
    if kind is :reference(reference) and reference.target == table {
      if not is_concerned and (place.table == table or reference.uses.low > 0) { continue }
      for edit cell in cells { cell = cell.map(row => new_rows[row]) }
    }

    if place.table == table and kind is not :serial { cells = moved(cells, new_rows) }
  }
}

fn moved(cells: Cells, new_rows: [Size]) -> Cells {
  var placed: Cells = List.filled(cells.size, none)
  for row, cell in cells { placed[new_rows[row]] = cell }
  placed
}
