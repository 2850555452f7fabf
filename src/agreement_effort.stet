// Decides how bold the moves are, and when to stop making them.
//
// Effort is counted in work, which is cells tried or changed, and never in time, so a seed gives
// the same rows on any machine. The numbers here trade finding tight rows against giving up soon.
// None of them follows from a rule, but changing one changes the rows that a seed gives.
part of agreement

// A run of moves toward one goal. Its `patience` is how much work it may do with no gain, and its
// `pressure` is the recent work that has got nowhere.
type Effort { patience: Int, start: Int, last_gain: Int, pressure: Int = 0 }

// Even a few rows can need many tries, and this much work takes no time that anyone would notice.
const least_patience = 3000

// Moves are picked at random, so a larger board needs more of them to hit on the one that helps.
// Each row gets some patience, and more while that's cheap, since a large board would otherwise
// take minutes to give up.
const debt_patience_per_row = 6
const extra_patience_per_row = 40
const most_extra_patience = 100_000

// A share may give way, so it gets no extra patience.
const share_patience_per_row = 8

// Small gains could keep a run going for very long, so it ends after this many times its patience.
const most_patiences = 16

// Pressure falls by this part with each gain, so it settles at this many times a gain's work.
const relief = 32

// Above these pressures, a move may go far, and then give way too.
const far_pressure = 1000
const giving_pressure = 4000

// For paying off the debt of slots that have so many rows and targets in all.
fn Effort.for_debt(size: Int, work: Int) -> Effort {
  extra = min(extra_patience_per_row * size, most_extra_patience)
  patience = least_patience + debt_patience_per_row * size + extra
  Effort { patience, start: work, last_gain: work }
}

// For filling more of an optional slot's rows.
fn Effort.for_share(row_count: Size, work: Int) -> Effort {
  patience = least_patience + share_patience_per_row * row_count
  Effort { patience, start: work, last_gain: work }
}

fn Effort.is_spent(self, work: Int) -> Bool {
  work - @last_gain > @patience or work - @start > most_patiences * @patience
}

fn Effort.is_stalled(self, work: Int) -> Bool { work - @last_gain > @patience / 2 }

// A debt has to be paid, so with little patience its moves get bold sooner: they go far once a
// sixteenth of it has got nowhere, and give way at a quarter.
fn Effort.calls_for_going_far(self) -> Bool { @pressure > min(far_pressure, @patience / 16) }

fn Effort.calls_for_giving_way(self) -> Bool { @pressure > min(giving_pressure, @patience / 4) }

fn Effort.record_move(edit self, its_work: Int) { @pressure += its_work }

fn Effort.record_gain(edit self, work: Int) {
  @last_gain = work
  @pressure -= @pressure / relief
}
