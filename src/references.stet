// The references between a description's tables, and the order in which they can be loaded.
import ./load_order { Link, Plan }
import ./refusal { Reason, Refusal }
import ./schema { Place, Reference, Schema }

pub fn links(schema: Schema) -> List<Link> {
  schema.places().filter_map(place => {
    column = schema.column(place)
    :reference(Reference { target, .. }) = column.kind else return none
    Link { table: place.table, column: place.column, target, is_optional: column.is_optional() }
  })
}

pub fn plan(schema: Schema) -> Plan {
  all_links = links(schema)
  for link in all_links {
    target = schema.tables[link.target]
    if target.key is none {
      line = schema.tables[link.table].columns[link.column].line
      fail refusal.mistake(line, "{target.name} has no key to refer to")
    }
  }

  load_order.plan(schema.tables.size, all_links) catch circle {
    fail Refusal.conflict(
      "these references form a circle, so no row could be loaded first (make one optional)",
      circle.links.map(link => requirement(schema, link)),
    )
  }
}

fn requirement(schema: Schema, link: Link) -> Reason {
  place = Place { table: link.table, column: link.column }
  text = "{schema.path(place)} requires a row of {schema.tables[link.target].name}"
  Reason { line: schema.column(place).line, text }
}
