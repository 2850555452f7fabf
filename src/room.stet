// Makes room for later dates a row at a time, for when not every row can leave room.
//
// Each date has a window: the times that leave room for all that follows it so far. The references
// and optional dates that would narrow a window are taken out, and put back one at a time. A
// reference that doesn't fit moves to another row, and an optional date stays empty.
part room_dated, room_unique

import random { Rng }
import ./calendar
import ./chance
import ./database { Cells, Database }
import ./date_order { Order }
import ./dated
import ./deal
import ./gaps
import ./reorder
import ./schema { Place, Reference, Schema, Span }

// For each column of times, each row's window.
pub type Windows = Map<Place, List<Span>>

// Required references or unique dates, for one of whose rows there was no room. Another attempt may
// do better.
pub data Stuck { places: List<Place> }

// How many rows a reference tries at random or takes back, and how many values a unique date tries.
const tries = 32

// Late in the search, the required unique dates choose ahead of anything optional. If it's `giving`
// as well, more rows get the optional dates that those follow, once no other row has room.
pub type Stage = early | late | giving

// Puts the dates in order. The draft's ranges have to be narrowed for these orders. The `urgent`
// references and dates choose first, and take as little room as they can.
pub fn make(
  edit draft: Database,
  orders: [Order],
  brittle: [Order],
  urgent: [Place],
  stage: Stage,
  seed: u64,
) {
  between_columns = orders.filter(order => not order.is_inherited())
  var teams = by_unique_list(draft.schema, movable(draft.schema, between_columns))
    .map(places => places.map(place => Mover.take_out(edit draft, between_columns, place)))
  needed = dated.needed(draft.schema, between_columns)
  allotments = Map.of(needed, place => (place, Allotment.take_out(edit draft, place)))
  optional = optional_dates(draft.schema, between_columns).filter(place => not needed.has(place))
  drawn = Map.of(optional, place => (place, draft.take_cells(place)))

  // What's optional looks best if it's placed before the unique dates, but it may take their room.
  unique = unique_later_dates(draft.schema, orders)
  early =
    unique.filter(place => stage is not :early and not draft.schema.column(place).is_optional())
  rest = unique.filter(place => not early.has(place))

  var board = Board.new(draft, between_columns, seed)
  board.allotments = allotments
  board.place_required(edit teams, early, orders, urgent, stage)
  board.place_optional(edit teams, drawn)
  reorder.all(edit board.database, orders, brittle, board.windows, seed)
  if not rest.is_empty() {
    // A date that was filled from here on wouldn't be fixed.
    board.fix_unique_dates(edit teams, rest, orders, urgent, :no_more)
    reorder.all(edit board.database, orders, brittle, board.windows, board.rng.next())
  }

  draft = take board.database
}

// Of the steps in `make`, only these let a share of empty dates give way. It does so for a
// reference that has a minimum or is `urgent`, and in the `giving` stage for a `unique` date.
fn Board.place_required(
  edit self,
  edit teams: List<List<Mover>>,
  unique: [Place],
  orders: [Order],
  urgent: [Place],
  stage: Stage,
) {
  @fill_for_minimums(orders)

  // An optional reference can be stuck on its minimum, but packing the rest wouldn't help that.
  for place in urgent {
    if edit teams.first_where(team => team[0].place == place) is some(team)
        and not team[0].is_optional {
      @pack(edit team)
    }
  }

  @put_back_references(edit teams, mover => not mover.is_optional and not urgent.has(mover.place))
  is_giving = stage is :giving and not @allotments.is_empty()
  filling: Filling = if is_giving { :past_share } else { :within_share }
  @fix_unique_dates(edit teams, unique, orders, urgent, filling)
}

// Places the optional references, and then the optional dates, where there's room left for them.
fn Board.place_optional(edit self, edit teams: List<List<Mover>>, drawn: Map<Place, Cells>) {
  // A share never gives way to anything optional.
  claim before Board.begin_turn(_, filling) { filling == :within_share }

  @put_back_references(edit teams, mover => mover.is_optional)
  for place in @allotments.keys() { @fill_rest(place) }
  for place, cells in drawn {
    for row, cell in cells {
      @begin_turn(:within_share)
      _ = @try_cell(place, row, cell else continue, [place])
    }
  }
}

// For rows that meet every order. Draws each date again, from all the times that leave room for
// what really follows it. Nothing else changes, and the old date is among those, so this can't
// fail.
pub fn spread(edit draft: Database, orders: [Order], brittle: [Order], seed: u64) {
  var board = Board.new(draft, orders, seed)
  for column_orders in orders.chunks_by(order => order.later).reversed() {
    later = column_orders[0].later

    // A row may follow an earlier one of its own table.
    for row in reverse 0..draft.tables[later.table].count {
      if draft.cell(later, row) is none { continue }
      for order in column_orders {
        earlier_row = draft.earlier_row(order, row) else continue
        span = order.gap.before(board.windows[later][row])
        edit window = board.windows[order.earlier][earlier_row]
        window = gaps.overlap(window, span, draft.schema.time(order.earlier).precision.step)
      }
    }
  }

  for place in draft.schema.time_places_by_name() {
    for row, cell in draft.tables[place.table].columns[place.column] {
      board.begin_turn(:no_more)
      if cell is not none { _ = board.move_into(place, row, board.windows[place][row]) }
    }
  }

  reorder.all(edit board.database, orders, brittle, board.windows, seed)
  draft = take board.database
}

// The references that a required date goes through, unless they're required and have a minimum.
fn movable(schema: Schema, orders: [Order]) -> List<Place> {
  places = orders.filter_map(order => {
    place = try order.reference()
    is_fixed = order.follows_every_row(schema) and not schema.column(place).is_optional()
    if is_fixed or schema.column(order.later).is_optional() { none } else { place }
  })

  Set.of(places).keys()
}

// The references of one unique list are put back together, as a team. Alone, the first couldn't
// tell when a target has no combinations left. Any other reference is a team by itself.
fn by_unique_list(schema: Schema, places: [Place]) -> List<List<Place>> {
  places.group_by(place => schema.list_place(place)).values()
}

// The optional dates that follow others, each one after those that it follows.
fn optional_dates(schema: Schema, orders: [Order]) -> List<Place> {
  Set.of(orders.map(order => order.later))
    .keys()
    .filter(place => schema.column(place).is_optional())
}

// A reference that's being put back, and the `dates` that go through it. A search of its target
// starts at `latest`, the row where it last found room.
type Mover {
  place: Place,
  reference: Reference,
  is_optional: Bool,
  dates: List<Place>,
  dealt: Cells,
  uses: List<Int>,
  latest: Size = 0,
}

// The cells that give each target row its minimum stay in. The ranges leave room for those.
fn Mover.take_out(edit draft: Database, orders: [Order], place: Place) -> Mover {
  reference = draft.schema.reference(place)
  var dealt = draft.take_cells(place)
  var uses = List.filled(draft.tables[reference.target].count, 0)
  for row, edit cell in dealt {
    target_row = cell else continue
    if uses[target_row] == reference.uses.low { continue }
    uses[target_row] += 1
    draft.tables[place.table].columns[place.column][row] = cell.take()
  }

  dates = orders.filter(order => order.reference() == place).map(order => order.later)
  Mover {
    place,
    reference,
    is_optional: draft.schema.column(place).is_optional(),
    dates: dates.sorted_by(date => date.column),
    dealt,
    uses,
  }
}

// How many rows of the target this row may refer to. In its own table, those are the earlier ones.
fn Mover.choices(self, row: Size) -> Size {
  if @reference.target == @place.table { row } else { @uses.size }
}

type Board {
  database: Database,
  orders: Map<Place, List<Order>>,  // These are by their later column.
  windows: Windows,
  taken: Map<Place, Set<List<Int>>> = Map(),  // For each unique list, by its `list_place`.
  allotments: Map<Place, Allotment> = Map(),
  filling: Filling = :no_more,  // What this turn may fill.
  undo: List<Change> = [],      // What this turn has changed.
  rng: Rng,
}

// What a cell or a window was before the row that's being put back changed it.
type Change = cell(Place, Size, Int?) | window(Place, Size, Span)

fn Board.new(take database: Database, orders: [Order], seed: u64) -> Board {
  windows = Map.of(database.schema.time_places(), place => {
    (place, List.filled(database.tables[place.table].count, database.schema.time(place).range))
  })

  var taken = Map<Place, Set<List<Int>>>()
  for table, described in database.schema.tables {
    for demand in described.uniques {
      keys = List.filled_by(
        database.tables[table].count,
        row => key(database, table, demand.columns, row),
      )
      taken[Place { table, column: demand.columns[0] }] = Set.of(keys.filter_map(found => found))
    }
  }

  Board {
    database,
    orders: orders.group_by(order => order.later),
    windows,
    taken,
    rng: chance.stream(seed, "", "room"),
  }
}

// A turn places one row. What earlier turns changed can no longer be taken back.
fn Board.begin_turn(edit self, filling: Filling) {
  @filling = filling
  @undo.clear()
}

// A row's cells in a unique list, or none if one of them is empty.
fn key(database: Database, table: Size, columns: [Size], row: Size) -> List<Int>? {
  var cells = List<Int>()
  for column in columns { cells.push(try database.cell(Place { table, column }, row)) }
  cells
}

// Puts back the teams whose first reference `is_due`. The tables take turns, or a large one would
// claim every row before a small one had any.
fn Board.put_back_references(edit self, edit teams: List<List<Mover>>, is_due: fn(Mover) -> Bool) {
  are_due = teams.map(team => is_due(team[0]))
  for row in 0..(teams.map(team => team[0].dealt.size).max() else 0) {
    for at, edit team in teams {
      if are_due[at] and team[0].dealt.get(row) is some(some(_)) {
        @put_back(edit team, row, :as_dealt, :within_share)
      }
    }
  }
}

// Puts back all of a team's rows, into few targets. Rows that are alike in the rest of their unique
// list need different targets, and each such set starts where the one before it did. Once a set has
// used up the targets that have their dates, more targets get them.
fn Board.pack(edit self, edit team: [Mover]) {
  require not team[0].is_optional  // Every row has to end up with a target.

  for edit mover in team { mover.latest = @rng.below(max(mover.uses.size, 1)) }
  table = team[0].place.table
  columns = @database.schema.unique_list(team[0].place)
  alike = List.filled_by(team[0].dealt.size, row => Size(row)).group_by(row => {
    columns.filter_map(column => @database.cell(Place { table, column }, row))
  })

  for _, rows in alike {
    var filling = Filling.within_share
    for row in rows {
      @put_back(edit team, row, :packed, filling) catch _ {
        filling = :past_share
        @put_back(edit team, row, :packed, filling)
      }
    }

    for edit mover in team { mover.latest = @target_of(mover, rows[0]) }
  }
}

// Whether a row tries the targets that it was dealt, or goes straight to the latest with room.
type Placing = as_dealt | packed

// An optional reference that finds no room stays empty.
fn Board.put_back(edit self, edit team: [Mover], row: Size, placing: Placing, filling: Filling) {
  @begin_turn(filling)
  if not @try_team(edit team, row, placing) and not team[0].is_optional {
    fail Stuck { places: team.map(mover => mover.place) }
  }
}

// Finds a target for each reference. One that leaves the others none is taken back.
fn Board.try_team(edit self, edit team: [Mover], row: Size, placing: Placing) -> Bool {
  if team.is_empty() { return true }
  start = @undo.size
  for taken_back in 0..tries {
    is_found = (placing is :as_dealt and taken_back == 0 and @try_some(edit team[0], row))
      or (not team[0].is_optional and @search(edit team[0], row))
    if not is_found { return false }
    if @try_team(edit team[1..], row, placing) { return true }

    target_row = @target_of(team[0], row)
    @undo_to(start)
    team[0].uses[target_row] -= 1
    team[0].latest = (target_row + 1) % team[0].uses.size
  }

  false
}

fn Board.target_of(self, mover: Mover, row: Size) -> Size {
  @database.cell(mover.place, row) else panic("it was put back")
}

// Tries the row that was dealt, and then a few others.
fn Board.try_some(edit self, edit mover: Mover, row: Size) -> Bool {
  dealt = mover.dealt[row] else panic("only a cell that was taken out is put back")
  if @try_target(edit mover, row, dealt) { return true }

  // Rows stay together by a reference with a minimum, so it can't move.
  if mover.reference.uses.low > 0 { return false }
  for _ in 0..tries {
    target_row = @rng.below(mover.choices(row))
    if @try_target(edit mover, row, target_row) {
      mover.latest = target_row
      return true
    }
  }

  false
}

// Tries every row of the target.
fn Board.search(edit self, edit mover: Mover, row: Size) -> Bool {
  for _ in 0..mover.uses.size {
    if @try_target(edit mover, row, mover.latest) { return true }
    mover.latest = (mover.latest + 1) % mover.uses.size
  }

  false
}

fn Board.try_target(edit self, edit mover: Mover, row: Size, target_row: Size) -> Bool {
  if mover.uses[target_row] == mover.reference.uses.high { return false }
  if not @try_cell(mover.place, row, target_row, mover.dates) { return false }
  mover.uses[target_row] += 1
  true
}

// Fills a cell, if there's then room before each of these dates of its row. Otherwise it changes
// nothing.
fn Board.try_cell(edit self, place: Place, row: Size, cell: Int, dates: [Place]) -> Bool {
  start = @undo.size
  if @put(place, row, cell) and dates.all(date => @make_room_before(date, row)) { return true }
  @undo_to(start)
  false
}

// Takes back all but the first `kept` changes.
fn Board.undo_to(edit self, kept: Size) {
  for change in @undo.split_off(kept).reversed() {
    match change {
      :cell(changed, at, was) => _ = @put(changed, at, was)
      :window(changed, at, was) => @windows[changed][at] = was
    }
  }

  // Restoring a cell is recorded as a change too.
  @undo.truncate(kept)
}

// Returns false, and changes nothing, if the cell would repeat what's unique.
fn Board.put(edit self, place: Place, row: Size, cell: Int?) -> Bool {
  was = @database.cell(place, row)
  columns = @database.schema.unique_list(place)
  old_key = key(@database, place.table, columns, row)
  @database.tables[place.table].columns[place.column][row] = cell

  // This is the column's `list_place`. Asking for that would find the list again, in a hot loop.
  if columns.first() is some(column)
      and edit @taken.get(Place { table: place.table, column }) is some(taken) {
    if key(@database, place.table, columns, row) is some(new_key) {
      if taken.has(new_key) {
        @database.tables[place.table].columns[place.column][row] = was
        return false
      }

      taken.add(new_key)
    }

    if old_key is some(given_up) { _ = taken.swap_remove(given_up) }
  }

  if edit @allotments.get(place) is some(allotment) {
    if was is none { allotment.filled += 1 }
    if cell is none { allotment.filled -= 1 }
  }

  @undo.push(:cell(place, row, was))
  true
}

// Narrows the windows of the dates that this one follows, and of those that they follow.
fn Board.make_room_before(edit self, later: Place, row: Size) -> Bool {
  if @database.cell(later, row) is none { return true }
  for order in copy @orders.get(later) else [] {
    earlier_row = @database.earlier_row(order, row) else continue
    if not @narrow(order.earlier, earlier_row, order.gap.before(@windows[later][row])) {
      return false
    }
  }

  true
}

fn Board.narrow(edit self, place: Place, row: Size, span: Span) -> Bool {
  was = @windows[place][row]
  window = gaps.overlap(was, span, @database.schema.time(place).precision.step)
  held = @database.seconds(place, row)
  if window == was and held is not none { return true }
  if window.is_empty() { return false }

  @undo.push(:window(place, row, was))
  @windows[place][row] = window
  seconds = held else return @fill(place, row, window)
  (window.has(seconds) or @move_into(place, row, window)) and @make_room_before(place, row)
}

fn Board.move_into(edit self, place: Place, row: Size, window: Span) -> Bool {
  first = @database.schema.time(place).cell(window.low)
  size = @database.schema.time(place).count_in(window)
  start = @rng.below(size)
  for step in 0..min(size, tries) {
    if @put(place, row, first + (start + step) % size) { return true }
  }

  false
}
