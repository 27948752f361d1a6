// Offers drawn syncs to the site, and compares what it takes with every other choice of books.
import random
import ./samples { gone, offer_of }
import ./syncs { draw_closed_sync, draw_sync, drawn_points, is_cut_short, survey_with }

type Name = a | b | c | d
type Small = Int where 0 <= it <= 2
type Line = known(Name, Small) | shot(Name, Name, Small)
data Version { lines: List<Line>, is_closed: Bool }

fn Version.offer(self, name: Str) -> BookOffer {
  lines = @lines.map(line => match line {
    :known(point, east) => "known {point} {east} 0\n"
    :shot(point, station, distance) => "shot {point} {station} north 100g {distance}\n"
  })

  offer_of(name, lines.join("") + if @is_closed { "end {lines.size}\n" } else { "" })
}

test "each book is in use or held, and offering it again changes nothing" (
  syncs: List<[Version?; 3]>,
) {
  var site = Site.new()
  for versions in syncs {
    offered = List.filled_by(3, index => versions[index]?.offer("{index}") else gone("{index}"))
    before = copy site
    held = site.offer_books(offered)
    for each_book in offered {
      if held.has(each_book.name) {
        expect site.entries(each_book.name) == before.entries(each_book.name)
        if each_book.offer.arrival is :closed {
          :waits_for(awaited) = held[each_book.name] else panic("a closed book can only wait")
          expect held.get(awaited) is some(:lacks(_) | :gone)
        }
      } else {
        expect site.entries(each_book.name) == each_book.offer.entries
      }
    }

    settled = copy site.shelf
    expect site.offer_books(offered) == held and site.shelf == settled
  }
}

type Harm = withdrawn(Text) | no_position(Text)

fn harms(before: Survey, after: Survey) -> Set<Harm> {
  var found = Set<Harm>()
  for point in drawn_points {
    if before.has(point) and not after.has(point) { found.add(:withdrawn(point)) }
    if before.position(point) is not none and after.position(point) is none {
      found.add(:no_position(point))
    }
  }

  found
}

// Each entry of a missing book that's taken has to be in a file that's taken or had it already.
fn Site.has_repeats(self, taken: [BookOffer], offered: [BookOffer]) -> Bool {
  missing = taken.filter(each_book => each_book.offer.arrival is :gone)
  missing.all(each_book => @entries(each_book.name).all(entry => offered.any(other => {
    other.offer.entries.has(entry) and (taken.has(other) or @entries(other.name).has(entry))
  })))
}

fn nonempty_subsets(all: [BookOffer]) -> List<List<BookOffer>> {
  var subsets = List<List<BookOffer>>()
  for each_book in all {
    subsets += subsets.map(subset => subset + [each_book]) + [[each_book]]
  }

  subsets
}

test "the books that are taken are safe together, and no set of those that are held would be" (
  seed: u64,
) {
  set_time_limit(120s)
  var rng = random.new(seed)
  for _ in 0..40 {
    (before, offered) = draw_sync(edit rng)
    var site = copy before
    held = site.offer_books(offered)
    taken = offered.filter(each_book => not held.has(each_book.name))
    expect taken.all(each_book => site.entries(each_book.name) == each_book.offer.entries)
    expect not taken.any(each_book => is_cut_short(before, each_book, offered))
    expect harms(before.current, site.current).is_empty() and before.has_repeats(taken, offered)

    whole = offered.filter(each_book => {
      held.has(each_book.name) and not is_cut_short(before, each_book, offered)
    })

    for more in nonempty_subsets(whole) {
      expect not harms(before.current, survey_with(before, taken + more)).is_empty()
        or not before.has_repeats(taken + more, offered)
    }
  }
}

test "the books that arrive with a closed one lose no point that it would keep" (seed: u64) {
  set_time_limit(120s)
  var rng = random.new(seed)
  for _ in 0..40 {
    (before, drawn) = draw_closed_sync(edit rng)

    // A closed book could wait for one that's cut short, which the next test covers.
    var offered = copy drawn
    while offered.find_where(each_book => is_cut_short(before, each_book, offered)) is some(at) {
      _ = offered.remove(at)
    }

    var site = copy before
    held = site.offer_books(offered)
    closed = offered.filter(each_book => each_book.offer.arrival is :closed)
    expect closed.all(each_book => site.entries(each_book.name) == each_book.offer.entries)

    harmed = harms(before.current, site.current)
    expect harms(before.current, survey_with(before, closed)).has_all(harmed)

    open = offered.filter(each_book => each_book.offer.arrival is not :closed)

    // No other choice among the open books would avoid all the harm, or save a position for free.
    for others in nonempty_subsets(open) {
      instead = harms(before.current, survey_with(before, closed + others))
      if not harmed.has_all(instead) or not before.has_repeats(closed + others, offered) {
        continue
      }

      expect harmed.is_empty() or not instead.is_empty()
      expect harmed.difference(instead).all(harm => harm is :withdrawn(_))
    }

    for more in nonempty_subsets(open.filter(each_book => held.has(each_book.name))) {
      expect not harms(site.current, survey_with(site, more)).is_empty()
        or not site.has_repeats(more, offered)
    }
  }
}

test "while a book looks half-synced, all that's safe is taken and no more, closed books first" (
  seed: u64,
) {
  set_time_limit(120s)
  var rng = random.new(seed)
  for _ in 0..40 {
    (before, offered) = draw_closed_sync(edit rng)
    whole = offered.filter(each_book => not is_cut_short(before, each_book, offered))
    damaged: List<Text> = if whole == offered { ["unreadable"] } else { [] }

    var site = copy before
    held = site.offer_books(offered, damaged)
    taken = offered.filter(each_book => not held.has(each_book.name))
    expect harms(before.current, site.current).is_empty()
    expect taken.all(each_book => {
      whole.has(each_book) and site.entries(each_book.name) == each_book.offer.entries
    })

    closed = whole.filter(each_book => each_book.offer.arrival is :closed)
    for group in nonempty_subsets(whole) {
      if not harms(before.current, survey_with(before, group)).is_empty() { continue }
      if not before.has_repeats(group, offered) { continue }
      if taken.all(each_book => group.has(each_book)) { expect group == taken }
      if closed.all(each_book => group.has(each_book)) {
        expect closed.all(each_book => taken.has(each_book))
      }
    }
  }
}

fn draw_check(edit rng: random.Rng) -> Entry {
  point = drawn_points[rng.below(drawn_points.size)]
  books.parse("check {point} A north 100g {rng.below(3)}\n").entries[0]
}

test "new checks change no position, and no book is taken or held for them" (seed: u64) {
  var rng = random.new(seed)
  for _ in 0..10 {
    (before, offered) = draw_closed_sync(edit rng)
    var checked = copy offered
    for edit each_book in checked {
      if each_book.offer.arrival is :gone { continue }
      edit entries = each_book.offer.entries
      for _ in 0..rng.below(3) {
        entries.insert(rng.below(entries.size + 1), draw_check(edit rng))
      }
    }

    var plain = copy before, site = copy before
    expect site.offer_books(checked) == plain.offer_books(offered)
    expect site.current == plain.current
  }
}

// The same as `draw_closed_sync`, with checks that are kept, dropped, added and repeated.
fn draw_checked_sync(edit rng: random.Rng) -> (Site, List<BookOffer>) {
  var (site, offered) = draw_closed_sync(edit rng)
  var shelf = copy site.shelf
  checks = List.filled_by(2, _ => draw_check(edit rng))
  for edit each_book in offered {
    if rng.below(6) == 0 { each_book = gone(each_book.name) }
    for check in checks {
      had = rng.below(3) == 0
      has = if had { rng.below(8) > 0 } else { rng.below(3) == 0 }
      if had { shelf.get_or_insert(each_book.name, []).push(check) }
      if has and each_book.offer.arrival is not :gone { each_book.offer.entries.push(check) }
    }
  }

  (Site.new(shelf), offered)
}

fn Site.checks(self, book_name: Str) -> List<Entry> {
  @entries(book_name).filter(entry => entry.source is :check(_))
}

test "only a closed book withdraws a check, and no safe set of books is held for one" (seed: u64) {
  set_time_limit(120s)
  var rng = random.new(seed)
  for _ in 0..40 {
    (before, offered) = draw_checked_sync(edit rng)
    var site = copy before
    held = site.offer_books(offered)
    taken = offered.filter(each_book => site.entries(each_book.name) == each_book.offer.entries)
    expect before.has_repeats(taken, offered)
    for each_book in offered.filter(other => other.offer.arrival is :open) {
      (had, has) = (before.checks(each_book.name), site.checks(each_book.name))
      for point in drawn_points {
        expect had.count(check => check.point == point) <= has.count(check => check.point == point)
      }
    }

    half_synced = screening.screen(before.shelf, offered)
    whole = offered.filter(other => held.has(other.name) and not half_synced.has(other.name))
    for more in nonempty_subsets(whole) {
      expect not harms(site.current, survey_with(site, more)).is_empty()
        or not site.has_repeats(more, offered)
    }
  }
}

test "every point is just where it would be if the missing books were still there" (seed: u64) {
  set_time_limit(120s)
  var rng = random.new(seed)
  for _ in 0..40 {
    // A missing book can keep a closed one waiting, so then another does in both syncs.
    damaged: List<Text> = if rng.below(2) == 0 { ["unreadable"] } else { [] }
    (before, offered) = if damaged.is_empty() {
      draw_sync(edit rng)
    } else {
      draw_closed_sync(edit rng)
    }

    var present = copy offered
    for edit each_book in present {
      if each_book.offer.arrival is not :gone { continue }
      each_book.offer = Offer { entries: before.entries(each_book.name), arrival: :open }
    }

    var site = copy before, undisturbed = copy before
    _ = site.offer_books(offered, damaged)
    _ = undisturbed.offer_books(present, damaged)
    for point in drawn_points {
      expect site.current.has(point) == undisturbed.current.has(point)
      expect site.current.position(point) == undisturbed.current.position(point)
    }
  }
}
