// Decides the order in which the tables are loaded, and which references have to wait.
import graph { Graph }

// A column of `table` that refers to `target`.
pub data Link { table: Size, column: Size, target: Size, is_optional: Bool }

// A reference whose condition fails, or whose copy has no value, until another is filled in.
pub data Need { link: Link, first: Link }

// The `deferred` references are inserted empty, and filled in once every table is loaded. But if an
// insert needs one, it's `early`, which says after how many tables.
pub data Plan { order: List<Size>, deferred: List<Link>, early: Map<Link, Size> = Map() }

// How many tables are loaded before a deferred reference is filled in.
pub fn Plan.due(self, link: Link) -> Size { @early.get(link) else @order.size }

// Required references that lead back to where they began, so that no row could be loaded first. The
// way may lead through `needs`.
pub data Circle { links: List<Link>, needs: List<Need> = [] }

// For `link` to be inserted with its row, the target of `cause` has to be loaded. That's the link
// itself, or one that it needs.
data Wait { link: Link, cause: Link }

fn Wait.edge(self) -> Link { Link { ..@link, target: @cause.target } }

// An optional reference to a table's own rows only ever points at an earlier one.
fn Link.is_internal(self) -> Bool { @is_optional and @table == @target }

// Wherever `table` comes in the order, `target` has come before it.
pub spec fn loads_first(order: [Size], target: Size, table: Size) -> Bool {
  every at in 0..order.size { order[at] != table or order[..at].has(target) }
}

// An early reference is filled in after both its tables are loaded, and no reference gets its value
// while one that it needs is still waiting.
pub fn is_timely(plan: Plan, needs: [Need]) -> Bool {
  plan.deferred.all(link => has_its_tables(plan, link))
    and needs.all(need => not plan.deferred.has(need.first) or is_in_time(plan, need))
}

fn has_its_tables(plan: Plan, link: Link) -> Bool {
  loaded = plan.early.get(link) else return true
  loaded < plan.order.size
    and plan.order[..loaded].has(link.table)
    and plan.order[..loaded].has(link.target)
}

// Whether `need.first`, which is deferred, is filled in before `need.link` gets its value.
pub fn is_in_time(plan: Plan, need: Need) -> Bool {
  due = plan.due(need.first)
  if not plan.deferred.has(need.link) {
    return not plan.order.first_items(due).has(need.link.table)
  }

  position = plan.deferred.find(need.first) else return true
  due < plan.due(need.link)
    or (due == plan.due(need.link) and not plan.deferred[..position + 1].has(need.link))
}

// No reference may need itself, directly or through others.
pub fn plan(table_count: Size, links: [Link], needs: [Need] = []) -> Plan {
  // Every table is loaded, and only once.
  claim if succeeds {
    result.order.size == table_count and every table in 0..table_count { result.order.has(table) }
  }

  // No table is loaded with a reference to another table that isn't loaded yet.
  claim if succeeds {
    every link in links {
      result.deferred.has(link)
        or (link.is_optional and link.table == link.target)
        or loads_first(result.order, link.target, link.table)
    }
  }

  // A required reference is never left empty.
  claim if succeeds {
    every link in result.deferred { link.is_optional and links.has(link) }
  }

  firsts = all_firsts(links, needs)
  required = links.filter(link => not link.is_optional)
  required_waits = required.flat_map(link => waits(link, firsts))
  _ = sort(table_count, required_waits.map(wait => wait.edge())) catch circle {
    fail explained(circle, required_waits, needs, firsts)
  }

  // A reference needs more than any that it needs does, so it comes after those.
  optional = links.filter(link => link.is_optional).sorted_by(link => firsts[link].size)
  deferred = choose_deferred(table_count, required_waits, optional, firsts)
  inserted = links.filter(link => not deferred.has(link))
  kept = links.filter(link => not link.is_internal() and not deferred.has(link))
  implied = inserted.flat_map(link => waits_for_needs(link, firsts)).map(wait => wait.edge())
  order = sort(table_count, kept + implied)
  Plan { order, deferred, early: early_fills(order, inserted, deferred, firsts) }
}

// For each reference, all that have to be filled in before it is.
type Firsts = Map<Link, List<Link>>

fn all_firsts(links: [Link], needs: [Need]) -> Firsts {
  by_link = needs.group_by(need => need.link)
  Map.of(links, link => {
    found = graph.reachable([link], from => (by_link.get(from) else []).map(need => need.first))
    (link, found.keys().filter(other => other != link))
  })
}

fn waits(link: Link, firsts: Firsts) -> List<Wait> {
  own: List<Wait> = if link.is_internal() { [] } else { [Wait { link, cause: link }] }
  own + waits_for_needs(link, firsts)
}

// What a reference needs in its own table is inserted with it, and has its own waits.
fn waits_for_needs(link: Link, firsts: Firsts) -> List<Wait> {
  firsts[link].filter(first => first.table != link.table).map(cause => Wait { link, cause })
}

// Defers an optional reference only if it would close a circle with those that were kept, or if it
// needs a deferred one of its own table.
fn choose_deferred(
  table_count: Size,
  required: [Wait],
  optional: [Link],
  firsts: Firsts,
) -> List<Link> {
  claim every link in result { optional.has(link) }

  var kept = required.map(wait => wait.edge()), deferred = List<Link>()
  for link in optional {
    edges = waits(link, firsts).map(wait => wait.edge())
    closes_circle = edges.any(edge => {
      way_back =
        graph_of(table_count, kept).shortest_path(edge.target, table => table == link.table)
      edge.target == link.table or way_back is not none
    })

    if closes_circle
        or firsts[link].any(first => first.table == link.table and deferred.has(first)) {
      deferred.push(link)
    } else {
      kept += edges
    }
  }

  deferred
}

// A deferred reference is filled in just before the first table whose inserts need it.
fn early_fills(
  order: [Size],
  inserted: [Link],
  deferred: [Link],
  firsts: Firsts,
) -> Map<Link, Size> {
  var early = Map<Link, Size>()
  for link in inserted {
    for first in firsts[link].filter(first => deferred.has(first)) {
      position = order.find(link.table) else panic("every table is loaded")
      early[first] = min(early.get(first) else position, position)
    }
  }

  early
}

// Turns a circle of edges into the references and the needs that make them.
fn explained(edges: Circle, required: [Wait], needs: [Need], firsts: Firsts) -> Circle {
  var circle = Circle { links: [] }
  for edge in edges.links {
    Wait { link, cause } =
      required.first_where(wait => wait.edge() == edge) else panic("each edge comes from a wait")
    circle.links.push(link)
    circle.needs += needs.filter(need => {
      (need.link == link or firsts[link].has(need.link))
        and (need.first == cause or firsts[need.first].has(cause))
    })
  }

  circle
}

fn graph_of(table_count: Size, links: [Link]) -> Graph {
  Graph.from_edges(table_count, links.map(link => (Int(link.table), Int(link.target))))
    else panic("a link joins tables that exist")
}

fn sort(table_count: Size, links: [Link]) -> List<Size> {
  claim if succeeds {
    result.size == table_count and every table in 0..table_count { result.has(table) }
  }

  claim if succeeds {
    every link in links { loads_first(result, link.target, link.table) }
  }

  order = graph_of(table_count, links).reverse_toposort() catch cycle {
    fail Circle { links: links_around(cycle.nodes, links) }
  }

  order.map(table => Size(table))
}

fn links_around(tables: [u32], links: [Link]) -> List<Link> {
  List.filled_by(tables.size, at => {
    next = tables[(at + 1) % tables.size]
    links.first_where(link => link.table == tables[at] and link.target == next)
      else panic("each table in a cycle refers to the next")
  })
}
