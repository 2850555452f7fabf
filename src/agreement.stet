// Makes references meet their conditions.
//
// The references that conditions concern are emptied, and then filled a column at a time, each
// after those that it reads. A cell that's filled always meets its conditions, its maximum and its
// unique list. What can be missing is a required cell, or a use that a row's minimum asks for.
part agreement_cells, agreement_effort, agreement_moves, agreement_optional

import graph
import random { Rng }
import ./buckets { Buckets }
import ./chance
import ./conditions { all_reads }
import ./database { Cells, Database }

import ./date_order { Order }
import ./regroup
import ./schema { Condition, Place, Reference, Schema, Side, Span }
import ./ties
import ./words

// References for which the search found no rows. Another attempt may do better.
pub data Unmet { places: List<Place> }

// For rows that were just dealt. Some references may only point to the rows that are `usable`.
pub fn settle(edit draft: Database, usable: Map<Place, List<Int>>, seed: u64) {
  if conditions.places(draft.schema).is_empty() { return }
  var board = Board.new(draft, [], seed)
  for edit slot in board.slots {
    if usable.get(slot.place) is some(targets) {
      slot.is_usable = List.filled(slot.target_count, false)
      for target in targets { slot.is_usable[target] = true }
    }

    // Parents that happen to agree would only get in the way of those that `begin` picks.
    if slot.is_internal and not slot.rules.is_empty() {
      slot.dealt.clear()
      slot.wanted = board.database.schema.column(slot.place).filled_share(slot.row_count)
    }
  }

  board.fill_all()
  draft = take board.database
  places = board.slots.map(slot => slot.place)
  regroup.all(edit draft, places)
  if places.any(place => points_ahead(draft, place)) { mend(edit draft, [], seed) }
}

fn points_ahead(draft: Database, place: Place) -> Bool {
  if draft.schema.reference(place).target != place.table { return false }
  for row, cell in draft.tables[place.table].columns[place.column] {
    if cell is some(target) and target >= row { return true }
  }

  false
}

// For rows that met their conditions until some references changed, as they may when dates are put
// in order. The `orders` hold and go on holding, and no date changes. Rows that are together stay
// so, unless there's no other way.
pub fn mend(edit draft: Database, orders: [Order], seed: u64) {
  if conditions.places(draft.schema).is_empty() { return }
  var board = Board.new(draft, orders, seed)
  for edit slot in board.slots {
    slot.should_stay =
      board.database.schema.tables[slot.place.table].grouping() == slot.place.column
  }

  board.fill_all()
  draft = take board.database
}

// The references that have conditions, those that they read, and those in their unique lists. The
// order doesn't depend on where the tables are in the file.
pub fn concerned(schema: Schema) -> List<Place> {
  var found = Set<Place>()
  for place in graph.reachable(conditions.places(schema), from => all_reads(schema, from)) {
    found.add(place)
    listed = schema.combination_list(place).map(column => Place { table: place.table, column })
    found.extend(listed.filter(other => schema.column(other).kind is :reference(_)))
  }

  // A reference waits for more than any that it waits for, so it comes after those. In a circle
  // they tie, and it still comes after those that it reads.
  depths = Map.of(found.keys(), place => {
    awaited = graph.reachable([place], from => awaited_by(schema, from))
    (place, (awaited.size, graph.reachable([place], from => all_reads(schema, from)).size))
  })

  found.keys()
    .sorted_by(place => (depths[place], schema.tables[place.table].name[..], place.column))
}

// A table's conditions move its other references, which is costly once many rows agree with those.
// So a reference that reads another table waits for all of that table's conditions.
fn awaited_by(schema: Schema, place: Place) -> List<Place> {
  var found = all_reads(schema, place)
  for table in found.map(source => source.table).filter(table => table != place.table) {
    for column, described in schema.tables[table].columns {
      if not described.conditions.is_empty() { found.push(Place { table, column }) }
    }
  }

  found
}

fn Board.fill_all(edit self) {
  for at in 0..@slots.size {
    @begin(at)
    @move_rows_to_targets(at)
    @repair()
    @keep_shares()
  }
}

// Keeps the cells that fit as they were dealt, and fills what others it can without moving any.
fn Board.begin(edit self, at: Size) {
  @begun += 1
  (count, target_count) = (@slots[at].row_count, @slots[at].target_count)
  @owe(at, @slots[at].uses.low * target_count + if @slots[at].is_optional { 0 } else { count })
  for row, cell in replace(edit @slots[at].dealt, []) {
    if cell is some(target) and @fits(at, row, target) { @set(at, row, target) }
  }

  if @slots[at].is_internal { return @pick_parents(at) }
  for target in 0..target_count { @refile(at, target) }
  for row in @shuffled(copy @slots[at].empty_rows()) {
    if @slots[at].filled() >= @slots[at].wanted { break }
    if @pick(at, row) is some(target) { @set(at, row, target) }
  }
}

// Each row becomes a target once it has had its turn. Every row that can gets a parent, and those
// beyond the share lose theirs later.
fn Board.pick_parents(edit self, at: Size) {
  is_short = @slots[at].filled() < @slots[at].wanted
  for row in 0..@slots[at].row_count {
    if is_short and @cell(at, row) is none and @pick(at, row) is some(target) {
      @set(at, row, target)
    }

    @refile(at, row)
  }
}

// How many rows of its target a reference tries at once.
const tries = 16

// A target that fits this row as things are. One that's below its minimum comes first.
fn Board.pick(edit self, at: Size, row: Size) -> Size? {
  key = if @slots[at].guide is some(rule) { try @value(rule.right, row) } else { 0 }
  for is_lacking in [true, false] {
    bucket = open_bucket(key, is_lacking)
    size = @slots[at].open.items(bucket).size
    if size == 0 { continue }
    start = @rng.below(size)
    for step in 0..min(size, tries) {
      position = if size <= tries { (start + step) % size } else { @rng.below(size) }
      target = @slots[at].open.items(bucket)[position]
      if @fits(at, row, target) { return target }
    }
  }

  none
}

fn Board.shuffled(edit self, take rows: List<Size>) -> List<Size> {
  var order = rows
  @rng.shuffle(edit order)
  order
}
