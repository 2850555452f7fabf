fn required(table: Size, target: Size) -> Link {
  Link { table, column: 0, target, is_optional: false }
}

fn optional(table: Size, target: Size) -> Link {
  Link { table, column: 1, target, is_optional: true }
}

test "a table is loaded after those that it refers to, even optionally" {
  expect plan(3, [required(0, 2), optional(2, 1), optional(1, 1)])
    == Plan { order: [1, 2, 0], deferred: [] }
}

test "a circle defers its optional reference" {
  expect plan(2, [optional(0, 1), required(1, 0)])
    == Plan { order: [0, 1], deferred: [optional(0, 1)] }
}

test "a circle of optional references defers only one" {
  expect plan(3, [optional(0, 1), optional(1, 2), optional(2, 0)]).deferred == [optional(2, 0)]
}

test "a table can't require a row of its own" {
  expect plan(1, [required(0, 0)]) fails Circle {
    links: [Link { table: 0, target: 0, .. }],
    needs: [],
  }
}

type Which = Int where 0 <= it <= 3

test "only a circle of required references is refused" (samples: List<(Which, Which, Bool)>) {
  links = List.filled_by(samples.size, column => {
    (table, target, is_optional) = samples[column]
    Link { table, column, target, is_optional }
  })

  _ = plan(4, links) catch circle {
    expect not circle.links.is_empty()
    for at, link in circle.links {
      expect links.has(link) and not link.is_optional
      expect link.target == circle.links[(at + 1) % circle.links.size].table
    }

    return
  }
}
