import random

fn required(table: Size, target: Size) -> Link {
  Link { table, column: 0, target, is_optional: false }
}

fn optional(table: Size, target: Size) -> Link {
  Link { table, column: 1, target, is_optional: true }
}

test "a table is loaded after those that it refers to, even optionally" {
  expect plan(3, [required(0, 2), optional(2, 1), optional(1, 1)])
    == Plan { order: [1, 2, 0], deferred: [] }
}

test "a circle defers its optional reference" {
  expect plan(2, [optional(0, 1), required(1, 0)])
    == Plan { order: [0, 1], deferred: [optional(0, 1)] }
}

test "a circle of optional references defers only one" {
  expect plan(3, [optional(0, 1), optional(1, 2), optional(2, 0)]).deferred == [optional(2, 0)]
}

test "a table can't require a row of its own" {
  expect plan(1, [required(0, 0)]) fails Circle {
    links: [Link { table: 0, target: 0, .. }],
    needs: [],
  }
}

type Which = Int where 0 <= it <= 3

test "only a circle of required references is refused" (samples: List<(Which, Which, Bool)>) {
  links = List.filled_by(samples.size, column => {
    (table, target, is_optional) = samples[column]
    Link { table, column, target, is_optional }
  })

  _ = plan(4, links) catch circle {
    expect not circle.links.is_empty()
    for at, link in circle.links {
      expect links.has(link) and not link.is_optional
      expect link.target == circle.links[(at + 1) % circle.links.size].table
    }

    return
  }
}

// Whether every table gets loaded, if each statement runs as soon as it can. A required reference
// is filled in with its table, and any other when it's ready.
fn can_load(links: [Link], needs: [Need]) -> Bool {
  var loaded = Set<Size>(), filled = Set<Link>()
  for _ in 0..4 + links.size {
    for table in 0..4 {
      own = links.filter(link => link.table == table and not link.is_optional)
      is_ready = own.all(link => {
        loaded.has(link.target) and needs.all(need => {
          need.link != link or filled.has(need.first) or own.has(need.first)
        })
      })

      if is_ready {
        loaded.add(table)
        filled.extend(own)
      }
    }

    for link in links {
      are_met = needs.all(need => need.link != link or filled.has(need.first))
      if loaded.has(link.table) and loaded.has(link.target) and are_met { filled.add(link) }
    }
  }

  loaded.size == 4
}

test "conditions make a circle just when no order of statements would do" (seed: u64) {
  var rng = random.new(seed)
  for _ in 0..20 {
    var links = List<Link>(), needs = List<Need>()
    for column in 0..rng.between(2, 7) {
      (table, target) = (rng.below(4), rng.below(4))
      link = Link { table, column, target, is_optional: target >= table or rng.below(4) == 0 }

      // A condition reads its target's row, and its own. A required one reads nothing optional
      // there.
      readable = links.filter(first => {
        first.table == target
          or (first.table == table and (link.is_optional or not first.is_optional))
      })

      needs += rng.sample(readable, min(readable.size, 2)).map(first => Need { link, first })
      links.push(link)
    }

    _ = plan(4, links, needs) catch circle {
      expect not can_load(links, needs) and not circle.needs.is_empty()
      continue
    }

    expect can_load(links, needs)
  }
}
