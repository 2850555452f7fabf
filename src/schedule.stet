// What each attempt of the search tries. The attempts that keep closest to the description come
// first. Any change here changes the rows that a seed gives.
import ./room { Stage }
import ./schema { Count }

// Each phase may do all that those before it do:
// - `as_asked` only draws again, and lets whatever was stuck choose first.
// - `other_counts` moves the counts of the tables that failed to the roomier end of their ranges.
// - `giving_way` puts required dates ahead of the shares of empty dates.
// - `last_resort` lets every share that matters give way, a step further with each attempt.
//
// If rows are repeated, a table keeps `least_uses` rows of its own for each target, so that they
// still spread over the targets. Only the last resort gives that up.
pub table Phase | pairs: Int | may_lean: Bool | stage: Stage | least_uses: Count {
  as_asked      | 4          | false          | :early       | 2
  other_counts  | 2          | true           | :early       | 2
  giving_way    | 6          | true           | :late        | 2
  last_resort   | 12         | true           | :late        | 0
}

pub data Tactics {
  phase: Phase,
  stage: Stage,
  is_leaning: Bool = false,      // Whether it takes the roomier counts.
  repeating: Repeating? = none,  // How to try again with fewer rows, if it fails.
}

// The search runs on one row in `divisor`, and the others repeat those.
pub data Repeating { divisor: Int, least_uses: Count }

// Repeated rows look worse, so the divisor starts small. It grows fast enough to bring millions of
// rows down to a few, both before the last resort and again within it.
const first_divisor = 8
const divisor_growth = 4

// Any of these tactics can hinder as well as help, so none is used every time. The attempts come
// in pairs: the first may lean, and the second keeps the seed's counts and may repeat rows.
pub fn attempts() -> List<Tactics> {
  var all = List<Tactics>(), divisor = first_divisor
  for phase in Phase.all {
    if phase is :last_resort { divisor = first_divisor }
    for pair in 0..phase.pairs {
      // Once the unique dates choose first, every other pair lets them fill more optional dates.
      stage: Stage = if phase.stage is :late and pair % 2 == 0 { :giving } else { phase.stage }
      repeating = Repeating { divisor, least_uses: phase.least_uses }
      all.push(Tactics { phase, stage: phase.stage, is_leaning: phase.may_lean })
      all.push(Tactics { phase, stage, repeating })
      divisor *= divisor_growth
    }
  }

  all
}
