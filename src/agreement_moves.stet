// Moves other references to where the conditions can be met.
//
// A move gives one cell a target by force. The cells that its conditions read are changed to agree,
// and those in its way are evicted and take what else fits. It's taken back if the debt has grown.
part of agreement

// As the `pressure` of their Effort rises, moves get bolder.
type Move {
  pressure: Int = 0,
  may_go_far: Bool = false,    // Whether it may change the rows that are referred to.
  may_give_way: Bool = false,  // Whether it may go against a share, or move what should stay.
  has_given_way: Bool = false,
  changes: List<Change> = [],
  evicted: List<(Size, Size)> = [],  // Each is a slot and a row.
}

data Change { at: Size, row: Size, was: Size?, now: Size? }

// How many times a move may force a cell that it has evicted.
const follow_ups = 2

// A target that no row has yet is given up after this many rows.
const chances = 3

// Spreads the rows that lack a required cell over the targets that qualify, changing only their own
// references. This comes before `repair`, whose far moves could seat many of these rows at the
// price of a debt that's much harder to pay.
fn Board.move_rows_to_targets(edit self, at: Size) {
  if @slots[at].is_optional { return }
  var hopeful = List.filled_by(@slots[at].target_count, target => (Size(target), chances))

  // If even the targets that have rows keep turning them down, the rest of the rows can't move.
  var misses = 0
  while misses < 2 * tries and not hopeful.is_empty() {
    row = @rng.choice(@slots[at].empty_rows()) else return
    spot = @rng.below(hopeful.size)
    target = hopeful[spot].0
    is_hopeless = hopeful[spot].1 == 0

    // Such a target has to be made to qualify, and the rows that it has lost show `repair` how.
    if is_hopeless and @slots[at].uses_of(target) < @slots[at].uses.low { return }
    if is_hopeless or @slots[at].is_full(target) {
      _ = hopeful.swap_remove(spot)
    } else if @move_row(at, row, target) {
      misses = 0
    } else if @slots[at].uses_of(target) > 0 {
      misses += 1
    } else {
      hopeful[spot].1 -= 1
    }
  }
}

// The first refill may evict the cell again, as when another of the row's takes the same target.
fn Board.move_row(edit self, at: Size, row: Size, target: Size) -> Bool {
  debt = @debt
  @move = Move {}
  if @force(at, row, target) and @refill() and @refill() and @debt < debt { return true }
  @take_back()
  false
}

// Pays off the debt. It gives up after much work with no gain, or much more in all.
fn Board.repair(edit self) {
  size = @slots[..@begun].sum(slot => slot.row_count + slot.target_count)
  var effort = Effort.for_debt(size, @work)
  var best = @debt, blamed = Set.of([@slots[@begun - 1].place])

  // Far moves cost much more than near ones, and get no more than half of the work.
  var far_work = 0, last_spread = @work
  while @debt > 0 {
    (debt, work) = (@debt, @work)
    if effort.is_spent(work) { fail Unmet { places: blamed.keys() } }
    @move = Move {
      pressure: effort.pressure,
      may_go_far: effort.calls_for_going_far() and far_work * 2 <= work - effort.start,
      may_give_way: effort.calls_for_giving_way(),
    }

    at = @debtor()
    blamed.add(@slots[at].place)
    is_made = @serve(at) and @refill() and @follow_up(debt)

    // Giving way has to bring a gain. But after a long wait, the way on may even be uphill.
    is_stalled = effort.is_stalled(work)
    most = if is_stalled { best + 2 } else if @move.has_given_way { best - 1 } else { best }
    if not is_made or @debt > most { @take_back() }

    @work += 1
    effort.record_move(@work - work)
    if @move.may_go_far { far_work += @work - work }

    // By now, far moves may have made targets qualify that the rest of the rows can simply move to.
    if @work - last_spread > effort.patience {
      @move_rows_to_targets(@begun - 1)
      last_spread = @work
    }

    if @debt < best {
      best = @debt
      effort.record_gain(@work)
    }
  }
}

// A slot that's picked by its part of the debt.
fn Board.debtor(edit self) -> Size {
  var rest = @rng.below(@debt)
  for at in reverse 0..@begun {
    rest -= @slots[at].debt
    if rest < 0 { return at }
  }

  panic("the debt is that of the slots")
}

// Each step of a move returns false if the move has to be taken back.
fn Board.serve(edit self, at: Size) -> Bool {
  empty = if @slots[at].is_optional { 0 } else { @slots[at].empty_rows().size }
  if @rng.below(@slots[at].debt) < empty {
    @serve_row(at, @rng.choice(@slots[at].empty_rows()) else panic("a row is empty"))
  } else {
    @serve_target(at, @target_with(at, :lacking) else panic("the rest of the debt is for uses"))
  }
}

// A move that has added to the debt may still pay off, if what it evicted is forced in turn.
fn Board.follow_up(edit self, debt_before: Int) -> Bool {
  for _ in 0..follow_ups {
    if @debt <= debt_before { break }
    left_out =
      @move.evicted.filter(((at, row)) => not @slots[at].is_optional and @cell(at, row) is none)
    (at, row) = left_out.min() else break
    if not @force_some(at, row) or not @refill() { return false }
  }

  true
}

fn Board.serve_row(edit self, at: Size, row: Size) -> Bool {
  clashes = @clashes
  if @pick(at, row) is some(target) { return @change(at, row, target) }
  if @clashes > clashes and @rng.below(2) == 0 {
    if not @vary_list(at, row) { return false }
    if @pick(at, row) is some(target) { return @change(at, row, target) }
  }

  @force_some(at, row)
}

fn Board.force_some(edit self, at: Size, row: Size) -> Bool {
  agreeing = if @slots[at].guide is some(rule) and @rng.below(3) == 0 {
    @row_across(rule.right, row, rule.left)
  } else {
    none
  }

  @force(at, row, agreeing else @some_target(at) else return false)
}

// Takes a row that already agrees with the target, an empty one, or one that another can spare.
fn Board.serve_target(edit self, at: Size, target: Size) -> Bool {
  row = match (@rng.below(3), @slots[at].guide) {
    (0, some(rule)) => @row_across(rule.left, target, rule.right)
    (1, _) => @rng.choice(@slots[at].empty_rows())
    else => @row_to_spare(at)
  }

  @force(at, row else @rng.below(@slots[at].row_count), target)
}

fn Board.row_to_spare(edit self, at: Size) -> Size? {
  loads: [Load; 2] = if @rng.below(2) == 0 { [:spare, :full] } else { [:full, :spare] }
  target = try (@target_with(at, loads[0]) else @target_with(at, loads[1]))
  @rng.choice(@slots[at].rows.items(target))
}

fn Board.target_with(edit self, at: Size, load: Load) -> Size? {
  @rng.choice(@slots[at].loads.items(Int(load)))
}

// Any target, but mostly one that has room.
fn Board.some_target(edit self, at: Size) -> Size? {
  if @rng.below(2) == 0 and @target_with(at, :lacking) is some(target) { return target }
  enough = @slots[at].loads.items(Int(Load.enough)).size
  with_room = enough + @slots[at].loads.items(Int(Load.spare)).size
  if with_room > 0 and @rng.below(4) > 0 {
    return @target_with(at, if @rng.below(with_room) < enough { :enough } else { :spare })
  }

  if @slots[at].target_count == 0 { none } else { @rng.below(@slots[at].target_count) }
}

// A row from which the route `back` leads to the same place as `out` does from this row.
fn Board.row_across(edit self, out: Route, row: Size, back: Route) -> Size? {
  owner = try @row_with(back.slot, try @value(out, row))
  @row_with(back.via, owner)
}

// A row that has this target in the slot. With no slot, that's the target itself.
fn Board.row_with(edit self, slot: Size?, target: Size) -> Size? {
  @rng.choice(@slots[slot else return target].rows.items(target))
}

// Changes another column of the unique list. The slot's own cell has to have been empty since
// before this move, so that the row has no combination, and a plain value needn't be taken back.
fn Board.vary_list(edit self, at: Size, row: Size) -> Bool {
  own = @slots[at].place
  others = @slots[at].list.filter(column => column != own.column)
  place = Place { table: own.table, column: @rng.choice(others) else panic("a list has several") }
  if @slots.find_where(slot => slot.place == place) is some(other) {
    return @force(other, row, @some_target(other) else return false)
  }

  if @ordered_dates.has(place) { return true }
  size = match @database.schema.column(place).kind {
    // Past the last word come numbered ones.
    :words(topic) =>
      max(words.variety(topic), if @move.may_give_way { @slots[at].row_count } else { 0 })
    kind => if kind.supply() is :values(count) { count } else { panic("a serial never repeats") }
  }

  @database.tables[place.table].columns[place.column][row] = @rng.below(size)
  true
}

fn Board.force(edit self, at: Size, row: Size, target: Size) -> Bool {
  @work += 1
  was = @cell(at, row)
  if was == target { return true }
  if not @may_refer(at, row, target) { return false }
  is_extra = was is none and @slots[at].filled() >= @slots[at].wanted
  if (is_extra or (was is not none and @slots[at].should_stay)) and not @give_way() { return false }

  // Meeting one condition may break another, so each gets a second turn.
  count = @slots[at].rules.size
  for turn in 0..2 * count {
    rule = @slots[at].rules[turn % count]
    if not @holds(rule, row, target) and not @bring_about(rule, row, target) { return false }
  }

  if @holder(at, row, target) is some(other) and not @evict(at, other) { return false }
  if @slots[at].is_full(target) and not @evict(at, @row_with(at, target) else return false) {
    return false
  }

  @fits(at, row, target) and @change(at, row, target)
}

fn Board.give_way(edit self) -> Bool {
  @move.has_given_way = true
  @move.may_give_way
}

// Changes one side of a condition, so that it holds.
fn Board.bring_about(edit self, rule: Rule, row: Size, target: Size) -> Bool {
  is_left = rule.left.slot is not none and @move.may_go_far and @rng.below(3) == 0
  (route, from) = if is_left { (rule.left, target) } else { (rule.right, row) }
  (fixed, fixed_from) = if is_left { (rule.right, row) } else { (rule.left, target) }
  if rule.key_count == 0 { return false }
  if not rule.is_equal {
    if @move.may_give_way and @rng.below(4) == 0 { return @cut(route, from) }
    return @lead(route, from, @rng.below(rule.key_count))
  }

  if @value(fixed, fixed_from) is some(key) { return @lead(route, from, key) }

  var key = @value(route, from) else @rng.below(rule.key_count)

  // If the empty side only took keys that are full, no more of its cells would ever be filled. One
  // that's in use comes first, since another condition may need rows that share a key.
  if fixed.slot is some(slot) and @slots[slot].is_full(key) and @rng.below(2) == 0 {
    key = @target_with(slot, :spare) else @some_target(slot) else key
  }

  @lead(fixed, fixed_from, key) and @lead(route, from, key)
}

// Makes a route lead from this row to `key`.
fn Board.lead(edit self, route: Route, row: Size, key: Size) -> Bool {
  if @value(route, row) == key { return true }
  slot = route.slot else return false
  via = route.via else return @force(slot, row, key)
  if @move.may_go_far and @rng.below(2) == 0 {
    owner = @cell(via, row) else @some_target(via) else return false
    return @force(slot, owner, key) and @force(via, row, owner)
  }

  @force(via, row, @row_with(slot, key) else return false)
}

// Makes a route lead nowhere, if one of its cells is optional.
fn Board.cut(edit self, route: Route, row: Size) -> Bool {
  var cells = List<(Size, Size)>()
  if route.via is some(via) { cells.push((via, row)) }
  if route.slot is some(slot) and @value(Route { via: route.via, slot: none }, row) is some(owner) {
    cells.push((slot, owner))
  }

  (at, owner) = @rng.choice(cells.filter(cell => @slots[cell.0].is_optional)) else return false
  @give_way() and @change(at, owner, none)
}

fn Board.evict(edit self, at: Size, row: Size) -> Bool {
  @move.evicted.push((at, row))
  @change(at, row, none)
}

// Sets a cell, and evicts those whose conditions then fail. If many rows read it, that waits for
// enough pressure to pay for it.
fn Board.change(edit self, at: Size, row: Size, cell: Size?) -> Bool {
  @work += 1
  @move.changes.push(Change { at, row, was: @cell(at, row), now: cell })
  @set(at, row, cell)
  for number in 0..@slots[at].readers.size {
    Reader { slot, through } = @slots[at].readers[number]
    if slot >= @begun { break }
    if through is some(via) and @slots[via].uses_of(row) > tries + @move.pressure / relief {
      return false
    }

    rows = if through is some(via) { copy @slots[via].rows.items(row) } else { [row] }
    @work += rows.size
    for reading in rows {
      target = @cell(slot, reading) else continue
      if not @agrees(slot, reading, target) and not @evict(slot, reading) { return false }
    }
  }

  true
}

// Gives the evicted cells what fits. Any that this evicts in turn stay empty.
fn Board.refill(edit self) -> Bool {
  for (at, row) in @move.evicted.sorted() {
    if @cell(at, row) is none and @pick(at, row) is some(target) and not @change(at, row, target) {
      return false
    }
  }

  true
}

fn Board.take_back(edit self) {
  while @move.changes.pop() is some(Change { at, row, was, now: _ }) { @set(at, row, was) }
}
