import random
import ./samples { gone, offer_of }
import ./syncs { draw_closed_sync, draw_sync, drawn_points, is_cut_short, survey_with }

pub const monday = "known A 0 0\nshot B A north 100g 10\nshot C B A 100g 5\n"

pub fn after_monday() -> Site {
  var site = Site.new()
  expect site.offer_books([offer_of("mon", monday)]).is_empty()
  site
}

fn Site.east(self, point: Str) -> Int? { @current.position(point)?.rounded().east }

test "a correction needs no end line, and moves what depends on it" {
  var site = after_monday()
  expect site.offer_books([offer_of("mon", monday.replace("g 10", "g 10.02"))]).is_empty()
  expect site.east("A") == 0 and site.east("B") == 10_020 and site.east("C") == 10_020
}

test "only a closed book can withdraw a point" {
  var site = after_monday()
  expect site.offer_books([offer_of("mon", "known A 1 1\n")])["mon"] == :lacks("B")
  expect site.offer_books([gone("mon")])["mon"] == :gone
  expect site.east("A") == 0 and site.east("C") == 10_000
  expect site.offer_books([offer_of("mon", "known A 1 1\nend 1\n")]).is_empty()
  expect site.current.points() == ["A"]
}

test "only a closed book can break a chain, or make it loop" {
  var site = after_monday()
  broken = monday.replace("shot B A", each("shot B X", "shot B C"))
  expect site.offer_books([offer_of("mon", broken)])["mon"] is :unresolves("B", _)
  expect site.offer_books([offer_of("mon", "{broken}end 3\n")]).is_empty()
  expect site.east("B") is none and site.east("C") is none
}

test "a corrected book that's cut off at any byte withdraws nothing" {
  var site = after_monday()
  corrected = "{monday.replace("shot B A", "shot B X")}known X 0.25 0\nend 4\n"
  _ = site.offer_books([offer_of("mon", corrected.bytes[..each(0..=corrected.size)])])
  expect site.east("C") == 10_000 or site.east("C") == 10_250
}

test "a book that's held doesn't hold up the others" {
  var site = after_monday()
  held = site.offer_books([
    offer_of("tue", "shot D C north 100g 1\n"),
    offer_of("wed", "known B 7 7\n"),
    offer_of("thu", "shot E D north 100g 1\nend 1\n"),
  ])
  expect held.keys() == ["wed"] and site.east("E") == 12_000
}

test "a book is tried again once another has made way for it" {
  var site = after_monday()
  held = site.offer_books([
    offer_of("mon", monday.replace("shot B A", "shot B X")),
    offer_of("tue", "known A 7 7\n"),
    offer_of("wed", "known X 1 0\nend 1\n"),
  ])
  expect held.keys() == ["tue"] and site.east("C") == 11_000
}

test "a half-synced book can't break a chain by arriving with a closed one" {
  var site = after_monday()
  _ = site.offer_books([offer_of("tue", "known X 1 0\n")])

  // X is moving from one book to the other, and its line hasn't arrived.
  held = site.offer_books([
    offer_of("mon", monday.replace("shot B A", "shot B X")),
    offer_of("tue", "end 0\n"),
  ])
  expect held.keys() == ["mon"] and site.east("C") == 10_000 and not site.current.has("X")
}

test "a benchmark that's corrected in a closed book and an open one lets no half-synced book in" {
  var site = after_monday()
  _ = site.offer_books([offer_of("tue", "known A 0 0\nknown X 0 0\nend 2\n")])
  name = each("a", "z")
  offered = [
    offer_of("mon", monday.replace("A 0 0", "A 1 0")),
    offer_of("tue", "known A 1 0\nend 1\n"),
    offer_of(name, each("known B 7 7\n", "known A 0 0\n")),
  ]
  expect site.offer_books(offered.sorted_by(offer => offer.name[..])).keys() == [name]
  expect site.east("C") == 11_000 and not site.current.has("X")
}

test "a half-synced book can't make a loop while a closed one has its benchmark in doubt" {
  var site = Site.new()
  _ = site.offer_books([
    offer_of("a", "shot B A north 100g 10\n"),
    offer_of("b", "known A 0 0\nknown X 0 0\nend 2\n"),
    offer_of("c", "known A 0 0\nshot C B north 100g 5\n"),
  ])
  held = site.offer_books([
    offer_of("a", "shot B C north 100g 10\n"),
    offer_of("b", each("known A 1 0\nend 1\n", "known A 1 0\nknown X 0 0\nend 2\n")),
    offer_of("c", "known A 1 0\nshot C B north 100g 5\n"),
  ])
  expect held.keys() == ["a"] and site.east("C") == 16_000
}

test "a book can be renamed, but the old name stays until the new one repeats every reading" {
  var site = after_monday()
  expect site.offer_books([gone("mon"), offer_of("day1", "known A 0 0\n")]).keys() == ["mon"]
  corrected = offer_of("day1", monday.replace("g 10", "g 11") + each("", "end 3\n"))
  expect site.offer_books([gone("mon"), corrected]).size == 2 and site.east("C") == 10_000
  expect site.offer_books([gone("mon"), offer_of("day1", monday)]).is_empty()
  expect site.shelf.keys() == ["day1"]
  expect site.offer_books([corrected]).is_empty() and site.east("C") == 11_000
}

test "a book can be renamed while another is held, and corrected too if the old name is closed" {
  var site = after_monday()
  _ = site.offer_books([offer_of("tue", "known D 0 0\n")])
  name = each("a", "e", "z")
  (old_name, distance) = each((offer_of("mon", "end 0\n"), 11), (gone("mon"), 10))
  renamed = offer_of("day1", monday.replace("g 10", "g {distance}"))
  offered = [old_name, renamed, offer_of(name, "known D 7 7\n")]
  expect site.offer_books(offered.sorted_by(offer => offer.name[..])).keys() == [name]
  expect site.entries("mon").is_empty() and site.east("C") == distance * 1000
}

test "a book that's being written may grow, but its corrections wait" {
  var site = after_monday(), offered = offer_of("mon", "{monday}known D 7 0\n")
  offered.offer.arrival = :being_written
  expect site.offer_books([offered]).is_empty() and site.east("D") == 7000
  offered.offer.entries = books.parse("{monday}known D 8 0\n").entries
  expect site.offer_books([offered])["mon"] == :being_written and site.east("D") == 7000
}

test "a check can't take the place of a reading" {
  var site = after_monday()
  checked = monday.replace("shot C", "check C")
  expect site.offer_books([offer_of("mon", checked)])["mon"] == :lacks("C")
  expect screening.screen(site.shelf, [gone("mon"), offer_of("tue", checked)]).keys() == ["mon"]
}

test "a closed book doesn't wait for a check that disagrees with another book's shot" {
  var site = after_monday()
  held = site.offer_books([offer_of("tue", "check B A north 100g 11\nend 1\n")], ["unreadable"])
  expect held.is_empty() and site.east("B") == 10_000
}

const check_b = "check B A north 100g 10\n"

fn after_checking() -> Site {
  var site = Site.new()
  expect site.offer_books([offer_of("mon", monday + check_b + check_b)]).is_empty()
  site
}

test "only a closed book may have fewer checks of a point, whatever else it has gained" {
  var site = after_checking()
  fewer = monday + check_b + each("", "shot B A north 100g 10\n", "check C B A 100g 5\n")
  expect site.offer_books([offer_of("mon", fewer)])["mon"] == :lacks_check("B")
  expect site.shelf == after_checking().shelf
  closed = offer_of("mon", "{fewer}end {fewer.lines().size}\n")
  expect site.offer_books([closed], ["unreadable"]).is_empty()
}

test "a lost reading is named before a lost check" {
  var site = Site.new()
  _ = site.offer_books([offer_of("mon", check_b + monday)])
  expect site.offer_books([offer_of("mon", "")])["mon"] == :lacks("A")
}

test "a check can be corrected without an end line, whatever its result" {
  var site = after_checking()
  corrected = each("check B A north 100g 99\n", "check B X Y 0g 1\n")
  expect site.offer_books([offer_of("mon", monday + check_b + corrected)]).is_empty()
}

test "a missing book looks half-synced unless another has an exact repeat of each check" {
  site = after_checking()
  other = each("", "check B A north 100g 10.001\n")
  expect screening.screen(site.shelf, [gone("mon"), offer_of("tue", monday + other)]).keys()
    == ["mon"]
  expect screening.screen(site.shelf, [
    gone("mon"),
    offer_of("tue", "{monday}check B A north 90d 10,0\n"),
  ]).is_empty()
}

test "a missing book is only forgotten once the repeats of its checks are in use" {
  var site = after_monday()
  _ = site.offer_books([
    offer_of("a", check_b),
    offer_of("b", check_b),
    offer_of("tue", "known X 0 0\n"),
  ])

  // Neither missing book stands in for the other, and the closed book doesn't wait for them.
  others: List<BookOffer> = [
    gone("a"),
    gone("b"),
    offer_of("tue", each("known X 0 0\n", "end 0\n")),
  ]
  held = site.offer_books(others + [offer_of("wed", "{check_b}known A 7 7\n")])
  expect held.keys() == ["a", "b", "wed"] and held["a"] == :gone
  expect site.offer_books(others + [offer_of("wed", check_b)]).is_empty()
}

test "a closed book can dispute a missing one whose repeats are in a held book" {
  var site = after_checking()
  renamed: List<BookOffer> = [
    offer_of("day1", monday.replace("g 10", "g 11") + "end 3\n"),
    gone("mon"),
  ]
  held = site.offer_books(renamed + [offer_of("tue", "{monday}{check_b}known A 7 7\n")])
  expect held.keys() == ["mon", "tue"] and site.east("B") is none
  expect site.offer_books(renamed + [offer_of("tue", check_b)]).keys() == ["mon"]
  expect site.east("B") is none
}

test "a book with a check can be split while another is held" {
  var site = after_checking()
  _ = site.offer_books([offer_of("tue", "known D 0 0\n")])
  name = each("a", "e", "z")
  offered = [
    gone("mon"),
    offer_of("day1", monday + each("", "end 3\n")),
    offer_of(each("checks", "other checks"), check_b),
    offer_of(name, "known D 7 7\n" + each("", check_b)),
  ]
  expect site.offer_books(offered.sorted_by(offer => offer.name[..])).keys() == [name]
  expect site.entries("mon").is_empty() and site.east("C") == 10_000
}

test "a missing book doesn't put the one that repeats it ahead of an earlier name" {
  var site = Site.new()
  _ = site.offer_books([offer_of("a", monday), offer_of("x", "known D 0 0\n")])
  held = site.offer_books([
    gone("a"),
    offer_of("x", "known D 1 0\n"),
    offer_of("z", "{monday}known D 0 0\n"),
  ])
  expect held.keys() == ["a", "z"] and site.east("D") == 1000
}

test "a stake log can be corrected, but only shortened once it's closed" {
  var site = Site.new()
  entries = stakes.parse("placed A 0 0\nplaced B 1 1\n").entries
  corrected = stakes.parse("placed A 0 2\nplaced B 1 1\n").entries
  expect site.offer_stake_log(Offer { entries, arrival: :being_written }) is none
  expect site.offer_stake_log(Offer { entries: corrected, arrival: :being_written })
    == :being_written
  expect site.offer_stake_log(Offer { entries: corrected, arrival: :open }) is none
  expect site.offer_stake_log(Offer { entries: entries[..1], arrival: :open }) == :lacks("B")
  expect site.stake_log == corrected
  expect site.offer_stake_log(Offer { entries: entries[..1], arrival: :closed }) is none
}

test "a stake can be pulled while another is corrected, but not while it's corrected itself" {
  var site = Site.new(stake_log: stakes.parse("placed A 0 0\nplaced B 1 1\n").entries)
  other = stakes.parse("placed A 0 2\nplaced B 1 1\npulled B\n").entries
  same = stakes.parse("placed A 0 3\nplaced B 1 1\npulled B\npulled A\n").entries
  expect site.offer_stake_log(Offer { entries: other, arrival: :open }) is none
  expect site.offer_stake_log(Offer { entries: same, arrival: :open }) == :corrects_and_pulls("A")
  expect site.offer_stake_log(Offer { entries: same, arrival: :closed }) is none
}

type Name = a | b | c | d
type Small = Int where 0 <= it <= 2
type Line = known(Name, Small) | shot(Name, Name, Small)
data Version { lines: List<Line>, is_closed: Bool }

fn Version.offer(self, name: Str) -> BookOffer {
  lines = @lines.map(line => match line {
    :known(point, east) => "known {point} {east} 0\n"
    :shot(point, station, distance) => "shot {point} {station} north 100g {distance}\n"
  })

  offer_of(name, lines.join("") + if @is_closed { "end {lines.size}\n" } else { "" })
}

test "each book is in use or held, and offering it again changes nothing" (
  syncs: List<[Version?; 3]>,
) {
  var site = Site.new()
  for versions in syncs {
    offered = List.filled_by(3, index => versions[index]?.offer("{index}") else gone("{index}"))
    before = copy site
    held = site.offer_books(offered)
    for each_book in offered {
      if held.has(each_book.name) {
        expect site.entries(each_book.name) == before.entries(each_book.name)
        if each_book.offer.arrival is :closed {
          :waits_for(awaited) = held[each_book.name] else panic("a closed book can only wait")
          expect held.get(awaited) is some(:lacks(_) | :gone)
        }
      } else {
        expect site.entries(each_book.name) == each_book.offer.entries
      }
    }

    settled = copy site.shelf
    expect site.offer_books(offered) == held and site.shelf == settled
  }
}

type Harm = withdrawn(Text) | no_position(Text)

fn harms(before: Survey, after: Survey) -> Set<Harm> {
  var found = Set<Harm>()
  for point in drawn_points {
    if before.has(point) and not after.has(point) { found.add(:withdrawn(point)) }
    if before.position(point) is not none and after.position(point) is none {
      found.add(:no_position(point))
    }
  }

  found
}

// Each entry of a missing book that's taken has to be in a file that's taken or had it already.
fn Site.has_repeats(self, taken: [BookOffer], offered: [BookOffer]) -> Bool {
  missing = taken.filter(each_book => each_book.offer.arrival is :gone)
  missing.all(each_book => @entries(each_book.name).all(entry => offered.any(other => {
    other.offer.entries.has(entry) and (taken.has(other) or @entries(other.name).has(entry))
  })))
}

fn nonempty_subsets(all: [BookOffer]) -> List<List<BookOffer>> {
  var subsets = List<List<BookOffer>>()
  for each_book in all {
    subsets += subsets.map(subset => subset + [each_book]) + [[each_book]]
  }

  subsets
}

test "the books that are taken are safe together, and no set of those that are held would be" (
  seed: u64,
) {
  set_time_limit(120s)
  var rng = random.new(seed)
  for _ in 0..40 {
    (before, offered) = draw_sync(edit rng)
    var site = copy before
    held = site.offer_books(offered)
    taken = offered.filter(each_book => not held.has(each_book.name))
    expect taken.all(each_book => site.entries(each_book.name) == each_book.offer.entries)
    expect not taken.any(each_book => is_cut_short(before, each_book, offered))
    expect harms(before.current, site.current).is_empty() and before.has_repeats(taken, offered)

    whole = offered.filter(each_book => {
      held.has(each_book.name) and not is_cut_short(before, each_book, offered)
    })

    for more in nonempty_subsets(whole) {
      expect not harms(before.current, survey_with(before, taken + more)).is_empty()
        or not before.has_repeats(taken + more, offered)
    }
  }
}

test "the books that arrive with a closed one lose no point that it would keep" (seed: u64) {
  set_time_limit(120s)
  var rng = random.new(seed)
  for _ in 0..40 {
    (before, drawn) = draw_closed_sync(edit rng)

    // A closed book could wait for one that's cut short, which the next test covers.
    var offered = copy drawn
    while offered.find_where(each_book => is_cut_short(before, each_book, offered)) is some(at) {
      _ = offered.remove(at)
    }

    var site = copy before
    held = site.offer_books(offered)
    closed = offered.filter(each_book => each_book.offer.arrival is :closed)
    expect closed.all(each_book => site.entries(each_book.name) == each_book.offer.entries)

    harmed = harms(before.current, site.current)
    expect harms(before.current, survey_with(before, closed)).has_all(harmed)

    open = offered.filter(each_book => each_book.offer.arrival is not :closed)

    // No other choice among the open books would avoid all the harm, or save a position for free.
    for others in nonempty_subsets(open) {
      instead = harms(before.current, survey_with(before, closed + others))
      if not harmed.has_all(instead) or not before.has_repeats(closed + others, offered) {
        continue
      }

      expect harmed.is_empty() or not instead.is_empty()
      expect harmed.difference(instead).all(harm => harm is :withdrawn(_))
    }

    for more in nonempty_subsets(open.filter(each_book => held.has(each_book.name))) {
      expect not harms(site.current, survey_with(site, more)).is_empty()
        or not site.has_repeats(more, offered)
    }
  }
}

test "while a book looks half-synced, all that's safe is taken and no more, closed books first" (
  seed: u64,
) {
  set_time_limit(120s)
  var rng = random.new(seed)
  for _ in 0..40 {
    (before, offered) = draw_closed_sync(edit rng)
    whole = offered.filter(each_book => not is_cut_short(before, each_book, offered))
    damaged: List<Text> = if whole == offered { ["unreadable"] } else { [] }

    var site = copy before
    held = site.offer_books(offered, damaged)
    taken = offered.filter(each_book => not held.has(each_book.name))
    expect harms(before.current, site.current).is_empty()
    expect taken.all(each_book => {
      whole.has(each_book) and site.entries(each_book.name) == each_book.offer.entries
    })

    closed = whole.filter(each_book => each_book.offer.arrival is :closed)
    for group in nonempty_subsets(whole) {
      if not harms(before.current, survey_with(before, group)).is_empty() { continue }
      if not before.has_repeats(group, offered) { continue }
      if taken.all(each_book => group.has(each_book)) { expect group == taken }
      if closed.all(each_book => group.has(each_book)) {
        expect closed.all(each_book => taken.has(each_book))
      }
    }
  }
}

fn draw_check(edit rng: random.Rng) -> Entry {
  point = drawn_points[rng.below(drawn_points.size)]
  books.parse("check {point} A north 100g {rng.below(3)}\n").entries[0]
}

test "new checks change no position, and no book is taken or held for them" (seed: u64) {
  var rng = random.new(seed)
  for _ in 0..10 {
    (before, offered) = draw_closed_sync(edit rng)
    var checked = copy offered
    for edit each_book in checked {
      if each_book.offer.arrival is :gone { continue }
      edit entries = each_book.offer.entries
      for _ in 0..rng.below(3) {
        entries.insert(rng.below(entries.size + 1), draw_check(edit rng))
      }
    }

    var plain = copy before, site = copy before
    expect site.offer_books(checked) == plain.offer_books(offered)
    expect site.current == plain.current
  }
}

// The same as `draw_closed_sync`, with checks that are kept, dropped, added and repeated.
fn draw_checked_sync(edit rng: random.Rng) -> (Site, List<BookOffer>) {
  var (site, offered) = draw_closed_sync(edit rng)
  var shelf = copy site.shelf
  checks = List.filled_by(2, _ => draw_check(edit rng))
  for edit each_book in offered {
    if rng.below(6) == 0 { each_book = gone(each_book.name) }
    for check in checks {
      had = rng.below(3) == 0
      has = if had { rng.below(8) > 0 } else { rng.below(3) == 0 }
      if had { shelf.get_or_insert(each_book.name, []).push(check) }
      if has and each_book.offer.arrival is not :gone { each_book.offer.entries.push(check) }
    }
  }

  (Site.new(shelf), offered)
}

fn Site.checks(self, book_name: Str) -> List<Entry> {
  @entries(book_name).filter(entry => entry.source is :check(_))
}

test "only a closed book withdraws a check, and no safe set of books is held for one" (seed: u64) {
  set_time_limit(120s)
  var rng = random.new(seed)
  for _ in 0..40 {
    (before, offered) = draw_checked_sync(edit rng)
    var site = copy before
    held = site.offer_books(offered)
    taken = offered.filter(each_book => site.entries(each_book.name) == each_book.offer.entries)
    expect before.has_repeats(taken, offered)
    for each_book in offered.filter(other => other.offer.arrival is :open) {
      (had, has) = (before.checks(each_book.name), site.checks(each_book.name))
      for point in drawn_points {
        expect had.count(check => check.point == point) <= has.count(check => check.point == point)
      }
    }

    half_synced = screening.screen(before.shelf, offered)
    whole = offered.filter(other => held.has(other.name) and not half_synced.has(other.name))
    for more in nonempty_subsets(whole) {
      expect not harms(site.current, survey_with(site, more)).is_empty()
        or not site.has_repeats(more, offered)
    }
  }
}

test "every point is just where it would be if the missing books were still there" (seed: u64) {
  set_time_limit(120s)
  var rng = random.new(seed)
  for _ in 0..40 {
    // A missing book can keep a closed one waiting, so then another does in both syncs.
    damaged: List<Text> = if rng.below(2) == 0 { ["unreadable"] } else { [] }
    (before, offered) = if damaged.is_empty() {
      draw_sync(edit rng)
    } else {
      draw_closed_sync(edit rng)
    }

    var present = copy offered
    for edit each_book in present {
      if each_book.offer.arrival is not :gone { continue }
      each_book.offer = Offer { entries: before.entries(each_book.name), arrival: :open }
    }

    var site = copy before, undisturbed = copy before
    _ = site.offer_books(offered, damaged)
    _ = undisturbed.offer_books(present, damaged)
    for point in drawn_points {
      expect site.current.has(point) == undisturbed.current.has(point)
      expect site.current.position(point) == undisturbed.current.position(point)
    }
  }
}
