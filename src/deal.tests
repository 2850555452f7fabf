fn uses_of(dealt: [List<Int>], column: Size, size: Int) -> List<Int> {
  List.filled_by(size, value => dealt.count(row => row[column] == value))
}

test "an even deal is even and distinct, for every count that three small decks allow" {
  for code in 0..216 {
    sizes = [1 + code % 6, 1 + code / 6 % 6, 1 + code / 36]
    for count in 0..=sizes[0] * sizes[1] * sizes[2] {
      dealt = even_deal(count, sizes)
      expect Set.of(dealt).size == count
      for column, size in sizes {
        expect uses_of(dealt, column, size).all(n => count / size <= n <= count.ceil_div(size))
      }
    }
  }
}

type Small = Int where 0 <= it <= 5

// The limits on uses are `slack` wider than the tightest that the count allows.
data Sample { extra_size: Small, slack: Small? }
type Samples = List<Sample> where 1 <= it.size <= 3

test "a deal meets its demands" (samples: Samples, wanted: u8, are_distinct: Bool, seed: u64) {
  var combinations = 1
  for sample in samples { combinations *= 1 + sample.extra_size }
  count = if are_distinct { Int(wanted) % (combinations + 1) } else { Int(wanted) }
  decks = samples.map(sample => {
    size = 1 + sample.extra_size
    uses = sample.slack.map(slack => Span {
      low: max(count / size - slack, 0),
      high: count.ceil_div(size) + slack,
    })

    Deck { size, uses }
  })

  var rng = random.new(seed)
  dealt = rows(edit rng, count, decks, are_distinct)
  expect dealt.size == count
  expect not are_distinct or Set.of(dealt).size == count
  for column, deck in decks {
    used = uses_of(dealt, column, deck.size)
    expect used.sum() == count
    if deck.uses is some(uses) { expect used.all(n => uses.low <= n <= uses.high) }
  }
}

test "two to five each gives some of every number" {
  var rng = random.new(1)
  dealt = rows(edit rng, 700, [Deck { size: 200, uses: Span { low: 2, high: 5 } }], false)
  used = uses_of(dealt, 0, 200)
  for times in 2..=5 { expect used.count(n => n == times) > 25 }
}

test "huge decks can be dealt from" {
  var rng = random.new(1)
  dealt = rows(edit rng, 50, [Deck { size: 1 << 62 }, Deck { size: 1 << 62 }], true)
  expect dealt.all(row => row[0] > 1 << 32 and row[1] > 1 << 32)
}

test "a parent has no more children than it may" (wants: List<Bool>, most: Small, seed: u64) {
  var rng = random.new(seed)
  chosen = parents(edit rng, wants, most)
  for row, parent in chosen {
    expect (parent is not none) == (wants[row] and row > 0 and most > 0)
    expect chosen.count(other => other == row) <= most
  }
}
