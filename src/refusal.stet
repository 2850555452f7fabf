// Why a description can't be used, and which of its lines are to blame.

pub data Reason { line: Int, text: Text }

// A mistake has one reason. A conflict has a reason for each of the demands that can't all hold.
pub type Refusal = mistake(Reason) | conflict(summary: Text, demands: List<Reason>)

pub fn mistake(line: Int, text: Str) -> Refusal { :mistake(Reason { line, text }) }

// Drops each demand that a conflict doesn't need, so that the user sees only those that matter.
pub fn needed<T: Copy + Equal>(demands: [T], is_conflict: pure fn([T]) -> Bool) -> List<T> {
  claim if is_conflict(demands) { is_conflict(result) }
  claim every demand in result { demands.has(demand) }

  var kept = copy demands
  for index in reverse 0..demands.size {
    var rest = copy kept
    rest.remove(index)
    if is_conflict(rest) { kept = rest }
  }

  kept
}

// The message for the user, with each line of the description named as FILE:LINE.
pub fn Refusal.message(self, file: Str) -> Text {
  match self {
    :mistake(reason) => "{file}:{reason.line}: {reason.text}"
    :conflict(summary, demands) => {
      lines = demands
        .sorted_by(demand => demand.line)
        .map(demand => "\n  {file}:{demand.line}: {demand.text}")
      "{file}: {summary}:{lines.join("")}"
    }
  }
}

test "a conflict lists its demands in the order of the file" {
  refusal =
    Refusal.conflict("no fit", [Reason { line: 7, text: "b" }, Reason { line: 2, text: "a" }])
  expect refusal.message("f") == "f: no fit:\n  f:2: a\n  f:7: b"
}
