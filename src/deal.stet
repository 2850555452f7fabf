// Deals values out to rows, when there are limits on how often a value is used, or when no two rows
// may be alike.
//
// Drawing at random and retrying can get stuck when the demands are tight. So this starts from an
// even deal, which meets the demands whenever anything does, and then makes only those random
// changes that still meet them.
import random { Rng }
import ./schema { Count, Span }

// A column's values are numbered from 0 to `size` - 1, and each one is used `uses` times.
pub data Deck { size: Int, uses: Span? = none }

// How many times each cell is offered a new value.
const rounds = 3

// Returns `count` rows, each with a value from every deck. The count has to be within each deck's
// size times its uses and, if the rows are distinct, at most the product of the sizes.
pub fn rows(edit rng: Rng, count: Count, decks: [Deck], are_distinct: Bool) -> List<List<Int>> {
  var dealt = labeled_deal(edit rng, count, decks)

  // One distinct column is a fair sample already.
  if decks.size > 1 or not are_distinct { stir(edit rng, edit dealt, decks, are_distinct) }
  rng.shuffle(edit dealt)
  dealt
}

// The same as distinct `rows`, but the combinations of the first so many decks are used evenly.
pub fn even_rows(edit rng: Rng, count: Count, decks: [Deck]) -> List<List<Int>> {
  var dealt = labeled_deal(edit rng, count, decks)
  rng.shuffle(edit dealt)
  dealt
}

fn labeled_deal(edit rng: Rng, count: Count, decks: [Deck]) -> List<List<Int>> {
  var dealt = even_deal(count, decks.map(deck => deck.size))
  for column, deck in decks {
    labels = sample(edit rng, min(deck.size, count), deck.size)
    for edit row in dealt { row[column] = labels[row[column]] }
  }

  dealt
}

// No row repeats until every combination has been dealt, and in each column no value is used twice
// more than another.
fn even_deal(count: Count, sizes: [Int]) -> List<List<Int>> {
  var dealt = List.filled(count, List<Int>())
  if count == 0 { return dealt }

  // The columns so far repeat after `period` rows.
  var period = 1
  for full_size in sizes {
    size = min(full_size, count)

    // Counting up would fall back into step with them after `lap` rows, so each lap starts one on.
    lap = period / period.gcd(size) * size
    period = min(period * size, count)
    for row in 0..count {
      step = row % period
      dealt[row].push((step + step / lap) % size)
    }
  }

  dealt
}

// Picks `count` different numbers below `size`. It's a shuffle that only stores what it has moved.
pub fn sample(edit rng: Rng, count: Count, size: Int) -> List<Int> {
  var moved = Map<Int, Int>(), picked = List<Int>()
  for at in 0..count {
    other = rng.between(at, size - 1)
    picked.push(moved.get(other) else other)
    moved[other] = moved.get(at) else at
  }

  picked
}

fn stir(edit rng: Rng, edit dealt: List<List<Int>>, decks: [Deck], are_distinct: Bool) {
  var taken = if are_distinct { Set.of(dealt) } else { Set<List<Int>>() }
  for column, deck in decks {
    var used = List.filled(if deck.uses is none { 0 } else { deck.size }, 0)
    if deck.uses is not none {
      for row in dealt { used[row[column]] += 1 }
    }

    for _ in 0..rounds {
      for edit row in dealt {
        from = row[column]
        to = rng.below(deck.size)
        if deck.uses is some(uses) and (used[from] == uses.low or used[to] == uses.high) {
          continue
        }

        if are_distinct and not exchange(edit taken, row, column, to) { continue }
        row[column] = to
        if deck.uses is not none {
          used[from] -= 1
          used[to] += 1
        }
      }
    }
  }
}

// Gives up `row` for one with another value in `column`. Returns false if that one is taken.
fn exchange(edit taken: Set<List<Int>>, row: [Int], column: Size, value: Int) -> Bool {
  var changed = copy row
  changed[column] = value
  if taken.has(changed) { return false }
  _ = taken.swap_remove(row)
  taken.add(changed)
  true
}

// Gives each row that `wants_parent` an earlier row as its parent, if one has fewer than
// `max_children`. The rows then form trees, which load in their own order.
pub fn parents(edit rng: Rng, wants_parent: [Bool], max_children: Count) -> List<Int?> {
  claim result.size == wants_parent.size
  claim every row, parent in result {
    if parent is some(earlier) { 0 <= earlier < row }
  }

  var chosen = List<Int?>(), with_room = List<Int>(), children = List.filled(wants_parent.size, 0)
  for row, is_wanted in wants_parent {
    invariant chosen.size == row and every open in with_room { 0 <= open < row }

    if is_wanted and not with_room.is_empty() {
      at = rng.below(with_room.size)
      parent = with_room[at]
      chosen.push(parent)
      children[parent] += 1
      if children[parent] == max_children { _ = with_room.swap_remove(at) }
    } else {
      chosen.push(none)
    }

    if max_children > 0 { with_room.push(row) }
  }

  chosen
}
