import ./samples { gone, offer_of }

pub const monday = "known A 0 0\nshot B A north 100g 10\nshot C B A 100g 5\n"

pub fn after_monday() -> Site {
  var site = Site.new()
  expect site.offer_books([offer_of("mon", monday)]).is_empty()
  site
}

pub fn east_of(site: Site, point: Str) -> Int? { site.current.position(point)?.rounded().east }

test "a correction needs no end line, and moves what depends on it" {
  var site = after_monday()
  expect site.offer_books([offer_of("mon", monday.replace("g 10", "g 10.02"))]).is_empty()
  expect east_of(site, "A") == 0 and east_of(site, "B") == 10_020 and east_of(site, "C") == 10_020
}

test "only a closed book can withdraw a point" {
  var site = after_monday()
  expect site.offer_books([offer_of("mon", "known A 1 1\n")])["mon"] == :lacks("B")
  expect site.offer_books([gone("mon")])["mon"] == :gone
  expect east_of(site, "A") == 0 and east_of(site, "C") == 10_000
  expect site.offer_books([offer_of("mon", "known A 1 1\nend 1\n")]).is_empty()
  expect site.current.points() == ["A"]
}

test "only a closed book can break a chain, or make it loop" {
  var site = after_monday()
  broken = monday.replace("shot B A", each("shot B X", "shot B C"))
  expect site.offer_books([offer_of("mon", broken)])["mon"] is :unresolves("B", _)
  expect site.offer_books([offer_of("mon", "{broken}end 3\n")]).is_empty()
  expect east_of(site, "B") is none and east_of(site, "C") is none
}

test "a corrected book that's cut off at any byte withdraws nothing" {
  var site = after_monday()
  corrected = "{monday.replace("shot B A", "shot B X")}known X 0.25 0\nend 4\n"
  _ = site.offer_books([offer_of("mon", corrected.bytes[..each(0..=corrected.size)])])
  expect east_of(site, "C") == 10_000 or east_of(site, "C") == 10_250
}

test "a book that's held doesn't hold up the others" {
  var site = after_monday()
  held = site.offer_books([
    offer_of("tue", "shot D C north 100g 1\n"),
    offer_of("wed", "known B 7 7\n"),
    offer_of("thu", "shot E D north 100g 1\nend 1\n"),
  ])
  expect held.keys() == ["wed"] and east_of(site, "E") == 12_000
}

test "a book is tried again once another has made way for it" {
  var site = after_monday()
  held = site.offer_books([
    offer_of("mon", monday.replace("shot B A", "shot B X")),
    offer_of("tue", "known A 7 7\n"),
    offer_of("wed", "known X 1 0\nend 1\n"),
  ])
  expect held.keys() == ["tue"] and east_of(site, "C") == 11_000
}

test "a half-synced book can't break a chain by arriving with a closed one" {
  var site = after_monday()
  _ = site.offer_books([offer_of("tue", "known X 1 0\n")])

  // X is moving from one book to the other, and its line hasn't arrived.
  held = site.offer_books([
    offer_of("mon", monday.replace("shot B A", "shot B X")),
    offer_of("tue", "end 0\n"),
  ])
  expect held.keys() == ["mon"] and east_of(site, "C") == 10_000 and not site.current.has("X")
}

test "a benchmark that's corrected in a closed book and an open one lets no half-synced book in" {
  var site = after_monday()
  _ = site.offer_books([offer_of("tue", "known A 0 0\nknown X 0 0\nend 2\n")])
  name = each("a", "z")
  offered = [
    offer_of("mon", monday.replace("A 0 0", "A 1 0")),
    offer_of("tue", "known A 1 0\nend 1\n"),
    offer_of(name, each("known B 7 7\n", "known A 0 0\n")),
  ]
  expect site.offer_books(offered.sorted_by(offer => offer.name[..])).keys() == [name]
  expect east_of(site, "C") == 11_000 and not site.current.has("X")
}

test "a half-synced book can't make a loop while a closed one has its benchmark in doubt" {
  var site = Site.new()
  _ = site.offer_books([
    offer_of("a", "shot B A north 100g 10\n"),
    offer_of("b", "known A 0 0\nknown X 0 0\nend 2\n"),
    offer_of("c", "known A 0 0\nshot C B north 100g 5\n"),
  ])
  held = site.offer_books([
    offer_of("a", "shot B C north 100g 10\n"),
    offer_of("b", each("known A 1 0\nend 1\n", "known A 1 0\nknown X 0 0\nend 2\n")),
    offer_of("c", "known A 1 0\nshot C B north 100g 5\n"),
  ])
  expect held.keys() == ["a"] and east_of(site, "C") == 16_000
}

test "a book that's being written may grow, but its corrections wait" {
  var site = after_monday(), offered = offer_of("mon", "{monday}known D 7 0\n")
  offered.offer.arrival = :being_written
  expect site.offer_books([offered]).is_empty() and east_of(site, "D") == 7000
  offered.offer.entries = books.parse("{monday}known D 8 0\n").entries
  expect site.offer_books([offered])["mon"] == :being_written and east_of(site, "D") == 7000
}

test "a check can't take the place of a reading" {
  var site = after_monday()
  checked = monday.replace("shot C", "check C")
  expect site.offer_books([offer_of("mon", checked)])["mon"] == :lacks("C")
  expect screening.screen(site.shelf, [gone("mon"), offer_of("tue", checked)]).keys() == ["mon"]
}

test "a closed book doesn't wait for a check that disagrees with another book's shot" {
  var site = after_monday()
  held = site.offer_books([offer_of("tue", "check B A north 100g 11\nend 1\n")], ["unreadable"])
  expect held.is_empty() and east_of(site, "B") == 10_000
}

pub const check_b = "check B A north 100g 10\n"

pub fn after_checking() -> Site {
  var site = Site.new()
  expect site.offer_books([offer_of("mon", monday + check_b + check_b)]).is_empty()
  site
}

test "only a closed book may have fewer checks of a point, whatever else it has gained" {
  var site = after_checking()
  fewer = monday + check_b + each("", "shot B A north 100g 10\n", "check C B A 100g 5\n")
  expect site.offer_books([offer_of("mon", fewer)])["mon"] == :lacks_check("B")
  expect site.shelf == after_checking().shelf
  closed = offer_of("mon", "{fewer}end {fewer.lines().size}\n")
  expect site.offer_books([closed], ["unreadable"]).is_empty()
}

test "a lost reading is named before a lost check" {
  var site = Site.new()
  _ = site.offer_books([offer_of("mon", check_b + monday)])
  expect site.offer_books([offer_of("mon", "")])["mon"] == :lacks("A")
}

test "a check can be corrected without an end line, whatever its result" {
  var site = after_checking()
  corrected = each("check B A north 100g 99\n", "check B X Y 0g 1\n")
  expect site.offer_books([offer_of("mon", monday + check_b + corrected)]).is_empty()
}

test "a stake log can be corrected, but only shortened once it's closed" {
  var site = Site.new()
  entries = stakes.parse("placed A 0 0\nplaced B 1 1\n").entries
  corrected = stakes.parse("placed A 0 2\nplaced B 1 1\n").entries
  expect site.offer_stake_log(Offer { entries, arrival: :being_written }) is none
  expect site.offer_stake_log(Offer { entries: corrected, arrival: :being_written })
    == :being_written
  expect site.offer_stake_log(Offer { entries: corrected, arrival: :open }) is none
  expect site.offer_stake_log(Offer { entries: entries[..1], arrival: :open }) == :lacks("B")
  expect site.stake_log == corrected
  expect site.offer_stake_log(Offer { entries: entries[..1], arrival: :closed }) is none
}

test "a stake can be pulled while another is corrected, but not while it's corrected itself" {
  var site = Site.new(stake_log: stakes.parse("placed A 0 0\nplaced B 1 1\n").entries)
  other = stakes.parse("placed A 0 2\nplaced B 1 1\npulled B\n").entries
  same = stakes.parse("placed A 0 3\nplaced B 1 1\npulled B\npulled A\n").entries
  expect site.offer_stake_log(Offer { entries: other, arrival: :open }) is none
  expect site.offer_stake_log(Offer { entries: same, arrival: :open }) == :corrects_and_pulls("A")
  expect site.offer_stake_log(Offer { entries: same, arrival: :closed }) is none
}
