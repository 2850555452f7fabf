// Keeps each optional reference's share of empty rows, as far as rows qualify. There's no debt by
// now, and a move that would make any, or would cost another column a cell, is taken back.
part of agreement

fn Slot.miss(self) -> Int { (@filled() - @wanted).abs() }

// A later slot may have made an earlier one give way by more than it had to.
fn Board.keep_shares(edit self) {
  for at in 0..@begun {
    if @slots[at].miss() > @slots[at].accepted_miss { @keep_share(at) }
  }
}

fn Board.keep_share(edit self, at: Size) {
  for row in @shuffled(List.filled_by(@slots[at].row_count, row => Size(row))) {
    surplus = @slots[at].filled() - @slots[at].wanted
    @move = Move {}
    if surplus > 0 and @cell(at, row) is not none {
      _ = @keep_if_harmless(at, @change(at, row, none), -1)
    } else if surplus < 0 and @cell(at, row) is none and @pick(at, row) is some(target) {
      _ = @keep_if_harmless(at, @change(at, row, target), 1)
    }
  }

  // The first row of each family has no earlier one, so moving rows would only merge families.
  if not @slots[at].is_internal { @make_rows_qualify(at) }
  @slots[at].accepted_miss = @slots[at].miss()
}

fn Board.make_rows_qualify(edit self, at: Size) {
  var effort = Effort.for_share(@slots[at].row_count, @work)
  while @slots[at].filled() < @slots[at].wanted and not effort.is_spent(@work) {
    work = @work
    @move = Move { pressure: effort.pressure, may_go_far: effort.pressure > far_pressure }
    row = @rng.choice(@slots[at].empty_rows()) else panic("a row is empty")
    is_kept = @keep_if_harmless(at, @serve_row(at, row), 1)
    @work += 1
    effort.record_move(@work - work)
    if is_kept { effort.record_gain(@work) }
  }
}

// Keeps a move if the slot's filled cells went up or down, as `direction` says, and no other's did.
fn Board.keep_if_harmless(edit self, at: Size, is_made: Bool, direction: Int) -> Bool {
  if is_made and @refill() and @debt == 0 {
    var gains = Map<Size, Int>()
    for Change { at: changed, was, now, .. } in @move.changes {
      if was is none { gains.get_or_insert(changed, 0) += 1 }
      if now is none { gains.get_or_insert(changed, 0) -= 1 }
    }

    if gains.all((slot, gain) => gain == if slot == at { direction } else { 0 }) { return true }
  }

  @take_back()
  false
}
