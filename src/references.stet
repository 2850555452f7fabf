// The references between a description's tables, and the order in which they can be loaded.
import graph
import ./conditions
import ./load_order { Link, Need, Plan }
import ./refusal { Reason, Refusal }
import ./schema { Copied, Place, Reference, Schema }

// Whether the description has this reference.
pub spec fn has_link(schema: Schema, link: Link) -> Bool {
  link.table < schema.tables.size
    and link.column < schema.tables[link.table].columns.size
    and schema.tables[link.table].columns[link.column].kind is :reference(reference)
    and reference.target == link.target
    and link.is_optional
      == (schema.tables[link.table].columns[link.column].empty_percent is not none)
}

pub fn links(schema: Schema) -> List<Link> {
  claim every link: Link { result.has(link) == has_link(schema, link) }

  var found = List<Link>()
  for table, described in schema.tables {
    for at, column in described.columns {
      invariant every link: Link {
        found.has(link)
          == (has_link(schema, link)
            and (link.table < table or (link.table == table and link.column < at)))
      }

      :reference(Reference { target, .. }) = column.kind else continue
      found.push(Link { table, column: at, target, is_optional: column.is_optional() })
    }
  }

  found
}

pub fn needs(schema: Schema) -> List<Need> { condition_needs(schema) + copy_needs(schema) }

// An `is` fails while any reference that it reads is empty. An `is not` doesn't mind.
fn condition_needs(schema: Schema) -> List<Need> {
  var found = List<Need>()
  for place in conditions.places(schema) {
    for condition in schema.column(place).conditions.filter(condition => condition.is_equal) {
      for first in conditions.reads(schema, place, condition) {
        found.push(Need { link: link_at(schema, place), first: link_at(schema, first) })
      }
    }
  }

  found
}

// A copy gets its value along with its reference, so an original that may wait has to come first.
// In a circle that could be impossible, so there the copy waits instead.
fn copy_needs(schema: Schema) -> List<Need> {
  var found = List<Need>()
  for table, described in schema.tables {
    for copied in described.copies {
      original = schema.original(table, copied)
      if may_wait(schema, original) and not leads_to(schema, original.table, table) {
        link = link_at(schema, Place { table, column: copied.via })
        found.push(Need { link, first: link_at(schema, original) })
      }
    }
  }

  found
}

// An optional reference is only deferred if it leads back to its own table, or if it has conditions
// and another one does. Needs on the rest would be harmless, but a long chain is slow to plan.
fn may_wait(schema: Schema, place: Place) -> Bool {
  column = schema.column(place)
  :reference(reference) = column.kind else return false
  ways: List<Size> = if column.conditions.is_empty() {
    [reference.target]
  } else {
    targets(schema, place.table)
  }

  column.is_optional() and ways.any(way => leads_to(schema, way, place.table))
}

// Whether a copy's original is still waiting when the copy's reference gets its value.
pub fn is_late(schema: Schema, plan: Plan, table: Size, copied: Copied) -> Bool {
  link = link_at(schema, Place { table, column: copied.via })
  plan.deferred.any(first => {
    place_of(first) == schema.original(table, copied)
      and not load_order.is_in_time(plan, Need { link, first })
  })
}

// Whether a chain of references, which may be empty, leads from one table to the other.
fn leads_to(schema: Schema, start: Size, goal: Size) -> Bool {
  graph.reachable([start], table => targets(schema, table)).has(goal)
}

fn targets(schema: Schema, table: Size) -> List<Size> {
  schema.tables[table].columns.filter_map(column => {
    if column.kind is :reference(reference) { some(reference.target) } else { none }
  })
}

fn link_at(schema: Schema, place: Place) -> Link {
  Link {
    table: place.table,
    column: place.column,
    target: schema.reference(place).target,
    is_optional: schema.column(place).is_optional(),
  }
}

fn place_of(link: Link) -> Place { Place { table: link.table, column: link.column } }

// Each table is loaded once, and after all that it refers to, apart from the references that wait.
pub spec fn is_plan_for(schema: Schema, plan: Plan) -> Bool {
  plan.order.size == schema.tables.size
    and (every table in 0..schema.tables.size { plan.order.has(table) })
    and (every link in plan.deferred { link.is_optional and has_link(schema, link) })
    and every link: Link {
      if has_link(schema, link) {
        plan.deferred.has(link)
          or link.table == link.target
          or load_order.loads_first(plan.order, link.target, link.table)
      }
    }
}

pub fn plan(schema: Schema) -> Plan {
  claim if succeeds { is_plan_for(schema, result) }
  claim if succeeds { load_order.is_timely(result, needs(schema)) }

  all_links = links(schema)
  for link in all_links {
    target = schema.tables[link.target]
    if target.key is none {
      line = schema.tables[link.table].columns[link.column].line
      fail refusal.mistake(line, "{target.name} has no key to refer to")
    }
  }

  all_needs = needs(schema)
  found = load_order.plan(schema.tables.size, all_links, all_needs) catch circle {
    reasons = circle.links.map(link => requirement(schema, link))
      + circle.needs.flat_map(need => need_reasons(schema, need))
    fail Refusal.conflict(
      "these references form a circle, so no row could be loaded first (make one optional)",
      Set.of(reasons).keys(),
    )
  }

  if not load_order.is_timely(found, all_needs) {
    panic("a reference is filled in at the wrong time")
  }

  found
}

// The demand that a reference makes by the low end of its `each`.
pub fn minimum(schema: Schema, place: Place) -> Reason {
  column = schema.column(place)
  :reference(Reference { target, uses }) = column.kind else panic("that's a reference")
  each_row = "{schema.path(place)} refers to each row of {schema.tables[target].name}"
  Reason { line: column.line, text: "{each_row} at least {uses.low.with_noun("time", "times")}" }
}

fn requirement(schema: Schema, link: Link) -> Reason {
  place = place_of(link)
  text = "{schema.path(place)} requires a row of {schema.tables[link.target].name}"
  Reason { line: schema.column(place).line, text }
}

fn need_reasons(schema: Schema, need: Need) -> List<Reason> {
  first = place_of(need.first)
  target = schema.tables[need.first.target].name
  text = "{schema.path(first)} has to be filled in first, with a row of {target}"
  [conditions.reason(schema, place_of(need.link)), Reason { line: schema.column(first).line, text }]
}
