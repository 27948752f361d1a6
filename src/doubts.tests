import random
import ./books { Shot }
import ./samples { shelf_of }

const traverse = """
  known K 0 0
  known L 0 100
  shot T K L 100g 50
  shot P T K 100g 20
  shot Q T K 300g 20
  shot R K P 100g 7
  shot S L north 0g 5
  shot U P GONE 0g 1

  """

// Returns each point in doubt, followed by the index of its check.
fn doubted(lines: [Str]) -> Text {
  shelf = shelf_of([("book", traverse + lines.map(line => "check {line}\n").join(""))])
  current = Survey.of(shelf)
  marks = find(checks.judge_all(shelf, current, 10), current)
  marks.map((point, index) => "{point}{index}").sorted().join(" ")
}

test "a check from the point's own station and backsight only suspects that point" {
  expect doubted(["P T K 100g 21"]) == "P0 R0"
  expect doubted(["S L north 0g 6"]) == "S0"
}

test "any other check suspects the shot points of all three chains" {
  expect doubted(["P T north 0g 21"]) == "P0 Q0 R0 T0"
  expect doubted([each("S K L 0g 1", "K S L 0g 1", "K L S 0g 1")]) == "S0"
}

test "known points are only suspects if the check names no shot point" {
  expect doubted(["L K north 0g 99"]) == "K0 L0 P0 Q0 R0 S0 T0"
}

test "a point has its first check, and a later one still follows the chain above it" {
  expect doubted(["P T K 100g 21", "R K north 0g 1"]) == "P0 Q1 R0 T1"
}

test "a passing check clears nothing, and an unresolved one has no suspects" {
  expect doubted(["P T K 100g 20", "P T K 100g 21", "P T K 100g 20"]) == "P1 R1"
  expect doubted(["U T K 0g 1", "P T T 0g 1"]) == ""
}

// The model follows the rule's words, for one check and one point at a time. It takes each shot
// point's own shot.
fn with_chain(point: Text, shots: Map<Text, Shot>) -> List<Text> {
  shot = shots.get(point) else return [point]
  var chain = [point] + with_chain(shot.station, shots)
  if shot.backsight is some(name) { chain += with_chain(name, shots) }
  chain
}

fn model_suspects(check: Check, shots: Map<Text, Shot>) -> List<Text> {
  if check.verdict is not :failed(_) { return [] }
  if shots.get(check.point) is some(own)
      and own.station == check.shot.station
      and own.backsight == check.shot.backsight {
    return [check.point]
  }

  var named: List<Text> = [check.point, check.shot.station]
  if check.shot.backsight is some(name) { named.push(name) }
  shot_points = named.flat_map(point => with_chain(point, shots)).filter(point => shots.has(point))
  if shot_points.is_empty() { named } else { shot_points }
}

fn draw_shot(edit rng: random.Rng, reach: Int) -> Text {
  backsight = if rng.below(2) == 0 { "north" } else { "P{rng.below(reach)}" }
  "P{rng.below(reach)} {backsight} {rng.below(4) * 100}g {rng.below(2) + 1}"
}

// A few of its chains break or loop, and its lines are in any order.
fn draw_book(edit rng: random.Rng) -> Text {
  count = 10
  var lines = List.filled_by(count, index => {
    if index == 0 or rng.below(4) == 0 { return "known P{index} {index} 0\n" }
    reach = if rng.below(10) == 0 { count + 1 } else { index }
    "shot P{index} {draw_shot(edit rng, reach)}\n"
  })

  for _ in 0..rng.below(6) {
    point = rng.below(count)
    lines.push("check P{point} {draw_shot(edit rng, point + 2)}\n")
  }

  rng.shuffle(edit lines)
  lines.join("")
}

test "the points in doubt, and the first check of each, agree with a plain model" (seed: u64) {
  var rng = random.new(seed)
  for _ in 0..10 {
    shelf = shelf_of([("book", draw_book(edit rng))])
    current = Survey.of(shelf)
    judged = checks.judge_all(shelf, current, 10)

    var shots = Map<Text, Shot>(), expected = Marks()
    for entry in shelf["book"] {
      if entry.source is :shot(shot) { shots[entry.point] = shot }
    }

    for point in current.resolved_points() {
      chain = with_chain(point, shots)
      first = judged.find_where(check => model_suspects(check, shots).any(name => chain.has(name)))
      if first is some(index) { expected[point] = index }
    }

    expect find(judged, current) == expected
  }
}
