test "there are 48 attempts, and the last 24 are the last resort" {
  expect attempts().size == 48
  expect attempts().find_where(tactics => tactics.phase is :last_resort) == 24
}

// Whether an attempt leans, its stage and its divisor. The first attempt is number 0.
fn outline(number: Size) -> (Bool, Stage, Int?) {
  tactics = attempts()[number]
  (tactics.is_leaning, tactics.stage, tactics.repeating?.divisor)
}

test outline {
  0  => (false, :early, none)
  1  => (false, :early, some(8))
  6  => (false, :early, none)
  8  => (true, :early, none)
  11 => (false, :early, some(8192))
  12 => (true, :late, none)
  13 => (false, :giving, some(32_768))
  23 => (false, :late, some(33_554_432))
  25 => (false, :giving, some(8))
}
