import ./samples { shelf_of }
import ./stakes

const monday = "known A 0 0\nshot B A north 100g 10\nshot C B A 100g 5\nshot D A north 0g 1\n"

fn site_of(book: Str, log: Str = "") -> Site {
  Site.new(shelf_of([("mon", book)]), stakes.parse(log).entries)
}

fn change_to(book: Str) -> Text { describe(site_of(monday), site_of(book)).join("; ") }

test "an appended reading moves nothing" {
  expect change_to("{monday}shot E D A 0g 1\nshot F X A 0g 1\n")
    == "mon: 2 appended (E F); points: 1 resolved (E), 1 unresolved (F)"
}

test "a correction moves just the points that depend on it" {
  expect change_to(monday.replace("g 10", "g 10.5") + "known E 0 0\n")
    == "mon: 1 appended (E), 1 corrected (B); points: 1 resolved (E), 2 moved (B C)"
}

test "a removed reading withdraws its point" {
  expect change_to(monday.replace("shot B A north 100g 10\n", ""))
    == "mon: 1 removed (B); points: 1 unresolved (C), 1 withdrawn (B)"
}

test "comments, spelling and order aren't corrections" {
  expect change_to("# Monday\n{monday.replace("100g 10", "90d 10,0")}end 4\n") == ""
  expect change_to(monday.lines().reversed().join("\n") + "\n") == "mon: reordered"
}

test "a long list of names is cut short" {
  added = List.filled_by(6, index => "known P{index} 0 0\n").join("")
  expect change_to(monday + added).starts_with("mon: 6 appended (P0 P1 P2 P3 P4 ...); ")
}

// Each is a point, and the distance of a check of it.
fn checked(checks: [(Str, Int)]) -> Site {
  site_of(monday + checks.map(((point, meters)) => "check {point} A north 0g {meters}\n").join(""))
}

test "checks are told of apart from points" {
  expect change_to("{monday}check B A north 0g 1\nknown E 0 0\n")
    == "mon: 1 appended (E); mon: checks: 1 appended (B); points: 1 resolved (E)"
}

test "each of a point's checks can be appended, corrected or removed" {
  before = checked([("B", 1), ("B", 1), ("C", 2), ("D", 3)])
  expect describe(before, checked([("B", 1), ("C", 7), ("C", 2), ("D", 4)]))
    == ["mon: checks: 1 appended (C), 1 corrected (D), 1 removed (B)"]
  expect describe(before, checked([("D", 3), ("B", 1), ("C", 2), ("B", 1)])) == ["mon: reordered"]
}

test "the stake log grows or is corrected" {
  before = site_of("", "placed A 0 0\n")
  expect describe(before, site_of("", "placed A 0 0\npulled A\n"))
    == ["stake log: grown, now 2 entries"]
  expect describe(before, site_of("", "placed A 0 1\n")) == ["stake log: corrected, now 1 entry"]
}
