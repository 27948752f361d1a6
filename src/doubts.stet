// Finds the points that failed checks put in doubt.
import ./checks { Check }
import ./marking { Marks }
import ./survey { Survey }

pub spec fn puts_in_doubt(check: Check, point: Text, current: Survey) -> Bool {
  any suspect: Text {
    is_suspect(suspect, check, current) and current.rests_on(point, suspect)
  }
}

spec fn is_suspect(point: Text, check: Check, current: Survey) -> Bool {
  if check.verdict is not :failed(_) { return false }
  if has_own_setup(check, current) { return point == check.point }

  // A known point has no chain, so there's only a shot point to suspect if the check names one.
  if not names_a_shot_point(check, current) { return names(check, point) }
  current.own_shot(point) is not none
    and any named: Text { names(check, named) and current.rests_on(named, point) }
}

spec fn has_own_setup(check: Check, current: Survey) -> Bool {
  current.own_shot(check.point) is some(own)
    and own.station == check.shot.station
    and own.backsight == check.shot.backsight
}

spec fn names(check: Check, point: Text) -> Bool {
  check.point == point or check.shot.station == point or check.shot.backsight == point
}

spec fn names_a_shot_point(check: Check, current: Survey) -> Bool {
  current.own_shot(check.point) is not none
    or current.own_shot(check.shot.station) is not none
    or (check.shot.backsight is some(name) and current.own_shot(name) is not none)
}

// Returns the points in doubt. All the checks share one pass up the chains and one pass down, since
// thousands of them may rest on the same long traverse.
pub fn find(judged: [Check], current: Survey) -> Marks {
  claim every point, index in result {
    judged.get(index) is some(check) and puts_in_doubt(check, point, current)
  }

  claim every index in 0..judged.size {
    every point: Text {
      if puts_in_doubt(judged[index], point, current) { marking.is_marked_by(result, point, index) }
    }
  }

  marking.spread_down(find_suspects(judged, current), current)
}

fn find_suspects(judged: [Check], current: Survey) -> Marks {
  claim every point, index in result {
    judged.get(index) is some(check) and is_suspect(point, check, current)
  }

  claim every index in 0..judged.size {
    every point: Text {
      if is_suspect(point, judged[index], current) { marking.is_marked_by(result, point, index) }
    }
  }

  blames = judged.map(check => blame(check, current))
  (points, ends) = (blames.map(blamed => blamed.points), blames.map(blamed => blamed.chain_ends))

  marking.with_shot_points(
    marking.first_marks(points),
    marking.spread_up(marking.first_marks(ends), current),
    current,
  )
}

// A check's suspects are `points`, and the shot points among `chain_ends` and their chains.
data Blame { points: List<Text> = [], chain_ends: List<Text> = [] }

fn blame(check: Check, current: Survey) -> Blame {
  claim every point: Text {
    is_suspect(point, check, current)
      == (result.points.has(point)
        or (current.own_shot(point) is not none
          and any end in result.chain_ends { current.rests_on(end, point) }))
  }

  if check.verdict is not :failed(_) { return Blame {} }
  if current.setup(check.point) == check.shot.setup() { return Blame { points: [check.point] } }
  named = [check.point] + check.shot.setup()
  if named.all(point => current.setup(point).is_empty()) {
    Blame { points: named }
  } else {
    Blame { chain_ends: named }
  }
}
