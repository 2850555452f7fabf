// Splits a description into groups of related tables. Each group's rows are invented from a
// description of that group alone, so no other table can change them.
import graph { Graph }
import ./references
import ./schema { Reference, Schema }

// The tables that chains of references join, in either direction, in the order of the file.
pub fn groups(schema: Schema) -> List<List<Size>> {
  edges = references.links(schema).map(link => (Int(link.table), Int(link.target)))
  joined = Graph.from_edges(schema.tables.size, edges) else panic("a link joins tables that exist")
  joined.connected_components().to_lists().map(group => group.map(table => Size(table)).sorted())
}

// Copies are left out, since they can change the order of loading, and mustn't change any row.
pub fn only(schema: Schema, group: [Size]) -> Schema {
  var tables = group.map(index => schema.tables[index])
  for edit table in tables {
    table.copies.clear()
    for edit column in table.columns {
      :reference(Reference { target, uses }) = column.kind else continue
      position = group.find(target) else panic("a group has the targets of its references")
      column.kind = :reference(Reference { target: position, uses })
    }
  }

  Schema { tables }
}
