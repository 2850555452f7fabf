// The references between a description's tables, and the order in which they can be loaded.
import ./load_order { Link, Plan }
import ./refusal { Reason, Refusal }
import ./schema { Schema }

pub fn links(schema: Schema) -> List<Link> {
  var found = List<Link>()
  for table, described in schema.tables {
    for column, details in described.columns {
      :reference(reference) = details.kind else continue
      found.push(Link {
        table,
        column,
        target: reference.target,
        is_optional: details.is_optional(),
      })
    }
  }

  found
}

pub fn plan(schema: Schema) -> Plan {
  all_links = links(schema)
  for link in all_links {
    target = schema.tables[link.target]
    if target.key is none {
      line = schema.tables[link.table].columns[link.column].line
      fail refusal.mistake(line, "{target.name} has no key to refer to")
    }
  }

  load_order.plan(schema.tables.size, all_links) catch circle {
    fail Refusal.conflict(
      "these references form a circle, so no row could be loaded first (make one optional)",
      circle.links.map(link => requirement(schema, link)),
    )
  }
}

fn requirement(schema: Schema, link: Link) -> Reason {
  Reason {
    line: schema.tables[link.table].columns[link.column].line,
    text: "{schema.path(link.table, link.column)} requires a row of {schema.tables[link.target].name}",
  }
}
