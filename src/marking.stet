// Carries the marks of checks up and down the chains, keeping the first check for each point.
import ./survey { Survey }

// Some points, each with the index of the first check that bears on it.
pub type Marks = Map<Text, Int>

// The point has the mark of that check or an earlier one.
pub spec fn is_marked_by(marks: Marks, point: Text, index: Int) -> Bool {
  marks.get(point) is some(first) and first <= index
}

pub fn with_shot_points(take marks: Marks, chains: Marks, current: Survey) -> Marks {
  claim every point: Text {
    result.get(point)
      == if chains.get(point) is some(index) and current.own_shot(point) is not none {
        min((old marks).get(point) else index, index)
      } else {
        (old marks).get(point)
      }
  }

  for point, index in chains {
    if not current.setup(point).is_empty() { mark(edit marks, [point], index) }
  }

  marks
}

// Takes some points for each check.
pub fn first_marks(groups: [List<Text>]) -> Marks {
  claim every point, index in result { groups.get(index) is some(group) and group.has(point) }
  claim every index in 0..groups.size {
    every point in groups[index] { is_marked_by(result, point, index) }
  }

  var marks = Marks()
  for index, group in groups { mark(edit marks, group, index) }

  marks
}

// Marks the chains of those points, back to known points.
pub fn spread_up(ends: Marks, current: Survey) -> Marks {
  claim every point, index in result { is_above(point, index, ends, current) }
  claim every end, index in ends {
    every point: Text {
      if current.rests_on(end, point) { is_marked_by(result, point, index) }
    }
  }

  var marks = Marks()
  if ends.is_empty() { return marks }
  points = current.resolved_points()
  for at, point in reverse points {
    invariant every other, index in marks { is_above(other, index, ends, current) }
    invariant every done in points[at..] { has_passed_up(done, ends, marks, current) }

    if ends.get(point) is some(index) { mark(edit marks, [point], index) }
    prove every end, _ in ends {
      every base: Text {
        if current.rests_on(end, point) and current.is_shot_from(point, base) {
          current.rests_on(end, base)
        }
      }
    } by {
      chain_goes_on(end, point, base, current)
    }

    if marks.get(point) is some(index) { mark(edit marks, current.setup(point), index) }
  }

  prove every end, index in ends {
    every point: Text {
      if current.rests_on(end, point) { is_marked_by(marks, point, index) }
    }
  } by {
    mark_climbs(end, point, index, ends, marks, current)
  }

  marks
}

spec fn is_above(point: Text, index: Int, ends: Marks, current: Survey) -> Bool {
  any end, first in ends { first == index and current.rests_on(end, point) }
}

spec fn has_passed_up(point: Text, ends: Marks, marks: Marks, current: Survey) -> Bool {
  (if ends.get(point) is some(index) { is_marked_by(marks, point, index) }) and every base: Text {
    if current.is_shot_from(point, base) and marks.get(point) is some(index) {
      is_marked_by(marks, base, index)
    }
  }
}

proof fn chain_goes_on(end: Text, point: Text, base: Text, current: Survey) {
  decreases current.legs(end)
  claim if current.rests_on(end, point) and current.is_shot_from(point, base) {
    current.rests_on(end, base)
  }

  if current.position(end) is not none and current.own_shot(end) is some(shot) {
    chain_goes_on(shot.station, point, base, current)
    if shot.backsight is some(name) { chain_goes_on(name, point, base, current) }
  }
}

proof fn mark_climbs(
  end: Text,
  point: Text,
  index: Int,
  ends: Marks,
  marks: Marks,
  current: Survey,
) {
  require every done: Text {
    current.position(done) is none or has_passed_up(done, ends, marks, current)
  }

  decreases current.legs(end)
  claim if current.rests_on(end, point) and is_marked_by(marks, end, index) {
    is_marked_by(marks, point, index)
  }

  if current.position(end) is not none and current.own_shot(end) is some(shot) {
    mark_climbs(shot.station, point, index, ends, marks, current)
    if shot.backsight is some(name) { mark_climbs(name, point, index, ends, marks, current) }
  }
}

// Marks each resolved point that's a suspect, or whose chain passes through one.
pub fn spread_down(suspects: Marks, current: Survey) -> Marks {
  claim every point, index in result { is_below(point, index, suspects, current) }
  claim every point: Text { has_first_mark(point, suspects, result, current) }

  var marks = Marks()
  if suspects.is_empty() { return marks }
  points = current.resolved_points()
  for at, point in points {
    invariant every done in points[..at] { has_first_mark(done, suspects, marks, current) }

    // One pass is enough, since a point's station and backsight come before it.
    prove every base: Text {
      if current.is_shot_from(point, base) { points.has(base) and points[..at].has(base) }
    }

    if first_doubt(point, suspects, marks, current) is some(index) {
      mark(edit marks, [point], index)
    }
  }

  marks
}

fn first_doubt(point: Text, suspects: Marks, marks: Marks, current: Survey) -> Int? {
  proved require current.position(point) is not none
  proved require every other, index in marks { is_below(other, index, suspects, current) }
  proved require every base: Text {
    if current.is_shot_from(point, base) { has_first_mark(base, suspects, marks, current) }
  }

  claim if result is some(first) { is_below(point, first, suspects, current) }
  claim every suspect, index in suspects {
    if current.rests_on(point, suspect) { result is some(first) and first <= index }
  }

  match current.setup(point) {
    [station, backsight] =>
      earlier(suspects.get(point), earlier(marks.get(station), marks.get(backsight)))
    [station] => earlier(suspects.get(point), marks.get(station))
    else => suspects.get(point)
  }
}

fn earlier(one: Int?, other: Int?) -> Int? { min(one else return other, other else return one) }

spec fn is_below(point: Text, index: Int, suspects: Marks, current: Survey) -> Bool {
  any suspect, first in suspects { first == index and current.rests_on(point, suspect) }
}

spec fn has_first_mark(point: Text, suspects: Marks, marks: Marks, current: Survey) -> Bool {
  every suspect, index in suspects {
    if current.rests_on(point, suspect) { is_marked_by(marks, point, index) }
  }
}

fn mark(edit marks: Marks, points: [Text], index: Int) {
  claim every point: Text {
    marks.get(point)
      == if points.has(point) {
        min((old marks).get(point) else index, index)
      } else {
        (old marks).get(point)
      }
  }

  for point in points { marks[point] = min(marks.get(point) else index, index) }
}
