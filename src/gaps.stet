// The arithmetic of one time coming after another. Everything is in seconds.
import ./calendar { Step }
import ./schema { Span }

// Wider than the calendar or any gap that can be written, and a whole number of days.
pub const unbounded = calendar.day << 40

// A later time comes from `least` to `most` steps after an earlier one. A date counts its days from
// the start of the earlier one's day, so it's never on that day.
pub data Gap { step: Step, least: Int, most: Int } where 1 <= least <= most

// The times that may follow `earlier`.
pub fn Gap.after(self, earlier: Int) -> Span {
  claim earlier < result.low <= result.high
  claim result.high - earlier <= @most * @step
  claim if earlier % @step == 0 { result.low - earlier == @least * @step }

  start = earlier - earlier.floor_mod(@step)
  Span { low: start + @least * @step, high: start + @most * @step }
}

// From the first to the last of the times that may follow one in `earlier`.
pub fn Gap.after_any(self, earlier: Span) -> Span {
  Span { low: @after(earlier.low).low, high: @after(earlier.high).high }
}

// The earlier times that leave room for one in `later`.
pub fn Gap.before(self, later: Span) -> Span {
  Span { low: later.low - @most * @step, high: later.high - @least * @step + @step - 1 }
}

// `before` keeps every time that has room after it, and no other.
pub proof fn before_is_exact(gap: Gap, later: Span, earlier: Int) {
  require later.low <= later.high, later.low % gap.step == 0, later.high % gap.step == 0
  claim (gap.before(later).low <= earlier <= gap.before(later).high)
    == (gap.after(earlier).low <= later.high and gap.after(earlier).high >= later.low)
}

// The multiples of `step` that are in both spans, from the first to the last.
pub fn overlap(first: Span, second: Span, step: Step) -> Span {
  claim result.low % step == 0 and result.high % step == 0
  claim every time: Int {
    if time % step == 0 {
      (result.low <= time <= result.high)
        == (first.low <= time <= first.high and second.low <= time <= second.high)
    }
  }

  low = max(first.low, second.low)
  high = min(first.high, second.high)
  Span { low: low + (-low).floor_mod(step), high: high - high.floor_mod(step) }
}

test "a date after a timestamp is on a later day, even before 1970" {
  gap = Gap { step: calendar.day, least: 1, most: 2 }
  expect gap.after(-1) == Span { low: 0, high: calendar.day }
  expect gap.before(Span { low: 0, high: 0 }) == Span { low: -2 * calendar.day, high: -1 }
}

expect overlap(Span { low: 1, high: 9 }, Span { low: 5, high: 20 }, calendar.day).is_empty()
