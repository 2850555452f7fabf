// Fixes the dates that are unique, alone or in a list, and also follow others.
//
// Each row takes a free time after the dates that it follows. If there's none, those move to make
// room, and failing that its reference does. Its window then closes on that time, so nothing can
// move it again.
part of room

// The columns of one unique list that follow other dates, each after those that it follows.
type Dates = List<Place>

// Whether a row takes a time at random or the first that's free. If there's little room, `soonest`
// wastes none after the earlier dates as they are, and `first_possible` moves those up as well.
type Picking = at_random | soonest | first_possible

// What one list's dates are picked by. Each entry of `skips` leads from a combination that's taken
// to a later cell, past others that are. Rows that can have other times of day have other skips.
type Picker {
  dates: Dates,
  orders: List<Order>,
  references: List<Place>,  // The dates go through these, or earlier ones of their row do.
  usual: Map<Place, Span>,
  picking: Picking,
  filling: Filling,  // It only goes past a share for a row that has no other room.
  drawn: List<Cells>,
  skips: Map<Span, Map<List<Int>, Int>> = Map(),
}

pub fn unique_later_dates(schema: Schema, orders: [Order]) -> List<Place> {
  Set.of(orders.map(order => order.later))
    .keys()
    .filter(place => not schema.unique_list(place).is_empty())
}

// The `urgent` dates choose first. If they may go past a share, the earlier dates aren't moved up,
// since they'd then overlap, and more of them would be needed.
fn Board.fix_unique_dates(
  edit self,
  edit teams: [List<Mover>],
  places: [Place],
  orders: [Order],
  urgent: [Place],
  filling: Filling,
) {
  lists = by_unique_list(@database.schema, places)
  for dates in lists {
    _ = @taken.swap_remove(@database.schema.list_place(dates[0]))
  }

  for dates in lists.sorted_by(dates => urgent.find(dates[0]) else urgent.size) {
    @taken[@database.schema.list_place(dates[0])] = Set()
    var picker = Picker {
      dates,
      orders: orders.filter(order => dates.has(order.later)),
      references: references_behind(orders, dates),
      usual: date_order.usual_times(@database.schema, orders),
      picking: if not urgent.has(dates[0]) {
        :at_random
      } else if filling is :past_share or @rng.below(2) == 0 {
        :soonest
      } else {
        :first_possible
      },
      filling,
      drawn: dates.map(date => @database.take_cells(date)),
    }

    @fix_list(edit picker, edit teams, @followed_rows(dates[0], orders))
  }
}

fn references_behind(orders: [Order], dates: Dates) -> List<Place> {
  var in_row = copy dates, found = List<Place>()
  for order in reverse orders {
    if not in_row.has(order.later) { continue }
    if order.reference() is some(place) { found.push(place) } else { in_row.push(order.earlier) }
  }

  found
}

// The rows whose date another can't do without.
fn Board.followed_rows(self, date: Place, orders: [Order]) -> Set<Int> {
  var found = Set<Int>()
  for order in orders.filter(order => order.earlier == date and not order.is_inherited()) {
    if @database.schema.column(order.later).is_optional() and not @allotments.has(order.later) {
      continue
    }

    for row in 0..@database.tables[order.later.table].count {
      if @database.cell(order.later, row) is none { continue }
      found.add(@database.earlier_row(order, row) else continue)
    }
  }

  found
}

// An optional date that finds no time stays empty, unless it's followed.
fn Board.fix_list(edit self, edit picker: Picker, edit teams: [List<Mover>], followed: Set<Int>) {
  is_optional = @database.schema.column(picker.dates[0]).is_optional()
  may_stay_empty =
    List.filled_by(picker.drawn[0].size, row => is_optional and not followed.has(row))
  may_give_way = picker.filling is :past_share
  for row in @turns(picker).sorted_by(row => may_stay_empty[row]) {
    @begin_turn(if may_give_way { :within_share } else { picker.filling })
    if @fix_row(edit picker, row) or may_stay_empty[row] { continue }
    if @move_a_reference(edit picker, edit teams, row) { continue }
    if may_give_way {
      @begin_turn(:past_share)
      if @move_a_reference(edit picker, edit teams, row) { continue }
    }

    fail Stuck { places: picker.dates }
  }
}

// The rows that have the dates, with the least free first. Those with nothing to follow go last.
fn Board.turns(self, picker: Picker) -> List<Size> {
  date = picker.dates[0]
  orders = picker.orders.filter(order => order.later == date and not order.is_inherited())
  var turns = List<(Bool, Int, Int, Size)>()
  for row, cell in picker.drawn[0] {
    if cell is none { continue }
    earlier_row = orders.filter_map(order => @database.earlier_row(order, row)).first()
    window = @windows[date][row]
    (rank, tie) = match picker.picking {
      :at_random => (window.high - (@earliest(date, row, window.low) else window.high), 0)
      :soonest => (@near(picker, date, row).high, 0)
      :first_possible => (window.high, earlier_row else 0)
    }

    turns.push((earlier_row is none, rank, tie, row))
  }

  turns.sorted().map(turn => turn.3)
}

// Fixes all of a row's dates in the list, or changes nothing.
fn Board.fix_row(edit self, edit picker: Picker, row: Size, rounds: Int = tries) -> Bool {
  start = @undo.size
  for round in 0..rounds {
    is_near = round == 0 and picker.picking is not :first_possible
    var fixed = 0
    while fixed < picker.dates.size {
      cell = @pick(edit picker, fixed, row, is_near, round == 0) else {
        if fixed == 0 and not is_near { return false }
        break
      }

      if not @fix(picker.dates[fixed], row, cell) { break }
      fixed += 1
    }

    if fixed == picker.dates.size { return true }
    @undo_to(start)
  }

  false
}

fn Board.fix(edit self, date: Place, row: Size, cell: Int) -> Bool {
  seconds = @database.schema.time(date).seconds(cell)
  @undo.push(:window(date, row, @windows[date][row]))
  @windows[date][row] = Span { low: seconds, high: seconds }
  @put(date, row, cell) and @make_room_before(date, row)
}

// A free cell for one of the picker's dates. If it `is_near`, no earlier date has to move.
fn Board.pick(
  edit self,
  edit picker: Picker,
  at: Size,
  row: Size,
  is_near: Bool,
  is_first_try: Bool,
) -> Int? {
  date = picker.dates[at]
  span = if is_near { @near(picker, date, row) } else { @windows[date][row] }
  if span.is_empty() { return none }

  time = copy @database.schema.time(date)
  likely = span.nearest_to(picker.usual[date])
  drawn = if is_near { picker.drawn[at][row].map(cell => time.seconds(cell)) } else { none }

  // If a parent's date had to move past this one, a random time would drag the rows below along.
  is_overtaken = drawn is some(seconds)
    and seconds < likely.low
    and picker.orders.any(order => order.later == date and order.is_inherited())
  from = if is_overtaken or (is_first_try and picker.picking is not :at_random) {
    likely.low
  } else if drawn is some(seconds) and likely.has(seconds) {
    seconds
  } else {
    time.seconds(@rng.between(time.cell(likely.low), time.cell(likely.high)))
  }

  if @first_free(edit picker, date, row, Span { low: from, high: likely.high }) is some(cell) {
    return cell
  }

  if @first_free(edit picker, date, row, span) is none { return none }

  // A date with no range looks ever further from its usual times.
  var reach = 0
  loop {
    around = span.nearest_to(Span { low: likely.low - reach, high: likely.high + reach })
    if @first_free(edit picker, date, row, around) is some(cell) { return cell }
    reach = reach * 2 + time.precision.step
  }
}

// The times in a row's window that follow the earlier dates as they are now. A parent in its own
// table only counts if that leaves some.
fn Board.near(self, picker: Picker, date: Place, row: Size) -> Span {
  var open = @windows[date][row]
  for is_inherited in [false, true] {
    for order in picker.orders {
      if order.later != date or order.is_inherited() != is_inherited { continue }
      earlier_row = @database.earlier_row(order, row) else continue
      earlier = @database.seconds(order.earlier, earlier_row) else continue
      left = gaps.overlap(open, order.gap.after(earlier), order.gap.step)
      if not (is_inherited and left.is_empty()) { open = left }
    }
  }

  if open.is_empty() { open } else { open.nearest_to(picker.usual[date]) }
}

// The first cell in the span that's free, and that the earlier dates can make room for.
fn Board.first_free(self, edit picker: Picker, date: Place, row: Size, span: Span) -> Int? {
  time = @database.schema.time(date)
  var from = span.low
  loop {
    possible = try @earliest(date, row, from)
    if possible > span.high { return none }
    cell = @skip_taken(edit picker, date, row, time.cell(possible))
    from = time.seconds(cell)
    if from == possible { return cell }
  }
}

// The earliest time from `from` on that the windows of a date, and of all that it follows, allow.
fn Board.earliest(self, date: Place, row: Size, from: Int) -> Int? {
  step = @database.schema.time(date).precision.step
  var open = gaps.overlap(@windows[date][row], Span { low: from, high: gaps.unbounded }, step)
  for order in @orders.get(date) else [] {
    earlier_row = @database.earlier_row(order, row) else continue
    earlier = try @earliest(order.earlier, earlier_row, order.gap.before(open).low)
    open.low = max(open.low, order.gap.after(earlier).low)
  }

  if open.is_empty() { none } else { open.low }
}

// The first cell from `from` on that wouldn't repeat, at a time of day that the row can have. It
// may be past the end of the range.
fn Board.skip_taken(self, edit picker: Picker, date: Place, row: Size, from: Int) -> Int {
  var wanted = List<Int>(), at = 0
  for column in @database.schema.unique_list(date) {
    if column == date.column { at = wanted.size }
    place = Place { table: date.table, column }
    wanted.push(if place == date { from } else { @database.cell(place, row) else return from })
  }

  taken = @taken[@database.schema.list_place(date)]
  if not taken.has(wanted) { return from }

  time = @database.schema.time(date)
  hours = @times_of_day(date, row)
  edit skips = picker.skips.get_or_insert(hours, Map())
  var passed = List<List<Int>>()
  while taken.has(wanted) {
    passed.push(wanted)
    wanted[at] = skips.get(wanted) else time.cell(next_among(hours, time.seconds(wanted[at] + 1)))
  }

  for combination in take passed { skips[combination] = wanted[at] }
  wanted[at]
}

// How long after some midnight the row's date has to be. A narrow gap after a date leaves a
// timestamp only a part of each day, and the times between those parts are never taken.
fn Board.times_of_day(self, date: Place, row: Size) -> Span {
  time = @database.schema.time(date)
  if time.gap is not none
      and time.precision.step < calendar.day
      and @orders.get(date) is some([order])
      and @database.earlier_row(order, row) is some(earlier_row) {
    return order.gap.after_any(@times_of_day(order.earlier, earlier_row))
  }

  Span { low: 0, high: calendar.day - time.precision.step }
}

// The first time from `seconds` on that's within these hours of some day.
fn next_among(hours: Span, seconds: Int) -> Int {
  past = (seconds - hours.low).floor_mod(calendar.day)
  if past < hours.size() { seconds } else { seconds - past + calendar.day }
}

// Points one of the references that the dates go through at a row with room, or else empties it.
fn Board.move_a_reference(
  edit self,
  edit picker: Picker,
  edit teams: [List<Mover>],
  row: Size,
) -> Bool {
  for edit team in teams {
    for edit mover in team {
      if not picker.references.has(mover.place) { continue }
      was = @database.cell(mover.place, row) else continue
      if mover.uses[was] == mover.reference.uses.low { continue }
      if @move_reference(edit picker, edit mover, row) {
        mover.uses[was] -= 1
        return true
      }
    }
  }

  false
}

// Tries a few rows at random, and then all of them if the reference is required. Rows stay together
// by one with a minimum, so that can only be emptied.
fn Board.move_reference(edit self, edit picker: Picker, edit mover: Mover, row: Size) -> Bool {
  start = @undo.size
  choices = mover.choices(row)
  count = if mover.reference.uses.low > 0 {
    0
  } else if mover.is_optional {
    tries
  } else {
    tries + choices
  }

  for number in 0..count {
    if number == tries and not @is_in_the_way(edit picker, mover, row) { break }
    target_row = if number < tries {
      @rng.below(choices)
    } else {
      (mover.latest + number - tries) % choices
    }

    if not @try_target(edit mover, row, target_row) { continue }

    // A row that's tried at random gets a round in which its dates stay, and one in which they
    // move.
    if @fix_row(edit picker, row, if number < tries { 2 } else { tries }) {
      if number >= tries { mover.latest = target_row }
      return true
    }

    @undo_to(start)
    mover.uses[target_row] -= 1
  }

  if mover.is_optional and @put(mover.place, row, none) and @fix_row(edit picker, row) {
    return true
  }

  @undo_to(start)
  false
}

// Whether the row's dates could be fixed without this reference. If not, no target would help.
fn Board.is_in_the_way(edit self, edit picker: Picker, mover: Mover, row: Size) -> Bool {
  start = @undo.size
  is_fixed = @put(mover.place, row, none) and @fix_row(edit picker, row)
  @undo_to(start)
  is_fixed
}
