// Finds the points that failed checks put in doubt.
import ./checks { Check }
import ./survey { Survey }

// Some points, each with the index of the first check that bears on it.
pub type Marks = Map<Text, Int>

// Returns the points in doubt. All the checks share one pass up the chains and one pass down, since
// thousands of them may rest on the same long traverse.
pub fn find(judged: [Check], current: Survey) -> Marks {
  var suspects = Marks(), chain_ends = Marks()
  for index, check in judged {
    if check.verdict is not :failed(_) { continue }
    named = [check.point] + check.shot.setup()
    if current.setup(check.point) == check.shot.setup() {
      mark(edit suspects, [check.point], index)
    } else if named.all(point => current.setup(point).is_empty()) {
      mark(edit suspects, named, index)
    } else {
      mark(edit chain_ends, named, index)
    }
  }

  if suspects.is_empty() and chain_ends.is_empty() { return Marks() }
  for point, index in spread_up(chain_ends, current) {
    if not current.setup(point).is_empty() { mark(edit suspects, [point], index) }
  }

  spread_down(suspects, current)
}

// Adds the chains of the marked points, back to known points.
fn spread_up(take marks: Marks, current: Survey) -> Marks {
  for point in reverse current.resolved_points() {
    if marks.get(point) is some(index) { mark(edit marks, current.setup(point), index) }
  }

  marks
}

// Adds each resolved point whose chain passes through a marked one.
fn spread_down(take marks: Marks, current: Survey) -> Marks {
  for point in current.resolved_points() {
    for base in current.setup(point) {
      if marks.get(base) is some(index) { mark(edit marks, [point], index) }
    }
  }

  marks
}

fn mark(edit marks: Marks, points: [Text], index: Int) {
  for point in points { marks[point] = min(marks.get(point) else index, index) }
}
