// Decides the order in which the tables are loaded, and which references have to wait until the
// end.
import graph { Graph }

// A column of `table` that refers to `target`.
pub data Link { table: Size, column: Size, target: Size, is_optional: Bool }

// The `deferred` references are inserted empty, and filled in once every table is loaded.
pub data Plan { order: List<Size>, deferred: List<Link> }

// Required references that lead back to where they began, so that no row could be loaded first.
pub data Circle { links: List<Link> }

// An optional reference to a table's own rows only ever points at an earlier one.
fn Link.is_internal(self) -> Bool { @is_optional and @table == @target }

// Wherever `table` comes in the order, `target` has come before it.
pub spec fn loads_first(order: [Size], target: Size, table: Size) -> Bool {
  every at in 0..order.size { order[at] != table or order[..at].has(target) }
}

pub fn plan(table_count: Size, links: [Link]) -> Plan {
  // Every table is loaded, and only once.
  claim if succeeds {
    result.order.size == table_count and every table in 0..table_count { result.order.has(table) }
  }

  // No table is loaded with a reference to another table that isn't loaded yet.
  claim if succeeds {
    every link in links {
      result.deferred.has(link)
        or (link.is_optional and link.table == link.target)
        or loads_first(result.order, link.target, link.table)
    }
  }

  // A required reference is never left empty.
  claim if succeeds {
    every link in result.deferred { link.is_optional and links.has(link) }
  }

  required = links.filter(link => not link.is_optional)
  _ = sort(table_count, required)
  deferred = choose_deferred(table_count, required, links.filter(link => link.is_optional))
  kept = links.filter(link => not link.is_internal() and not deferred.has(link))
  Plan { order: sort(table_count, kept), deferred }
}

// Defers an optional reference only if it would close a circle with those that were kept.
fn choose_deferred(table_count: Size, required: [Link], optional: [Link]) -> List<Link> {
  claim every link in result { optional.has(link) }

  var kept = copy required, deferred = List<Link>()
  for link in optional {
    if link.is_internal() { continue }
    way_back = graph_of(table_count, kept).shortest_path(link.target, table => table == link.table)
    if way_back is none { kept.push(link) } else { deferred.push(link) }
  }

  deferred
}

fn graph_of(table_count: Size, links: [Link]) -> Graph {
  Graph.from_edges(table_count, links.map(link => (Int(link.table), Int(link.target))))
    else panic("a link joins tables that exist")
}

fn sort(table_count: Size, links: [Link]) -> List<Size> {
  claim if succeeds {
    result.size == table_count and every table in 0..table_count { result.has(table) }
  }

  claim if succeeds {
    every link in links { loads_first(result, link.target, link.table) }
  }

  order = graph_of(table_count, links).reverse_toposort() catch cycle {
    fail Circle { links: links_around(cycle.nodes, links) }
  }

  order.map(table => Size(table))
}

fn links_around(tables: [u32], links: [Link]) -> List<Link> {
  List.filled_by(tables.size, at => {
    next = tables[(at + 1) % tables.size]
    links.first_where(link => link.table == tables[at] and link.target == next)
      else panic("each table in a cycle refers to the next")
  })
}
