import random
import ./samples { offer_of }
import ./site { after_monday, monday }
import ./syncs { draw_held_sync, drawn_points, first_lost, is_cut_short, survey_with }

test "a notice keeps its cause while that holds, though another book has the same fault" {
  var site = after_monday()
  held = site.offer_books([offer_of("tue", "known A 1 0\n"), offer_of("wed", "known A 2 0\n")])
  expect held["wed"] is :unresolves("A", Cause { fault: :conflict("mon", "wed"), .. })
}

test "a book with an unfinished line is told what it would do, but no other is blamed for it" {
  var site = after_monday()
  _ = site.offer_books([offer_of("tue", "known A 0 0\n")])
  offered = [
    offer_of("mon", monday.replace("A 0 0", "A 1 0")),
    offer_of("tue", "known A 1 0\nknown B 7 7\n"),
  ]
  held = site.offer_books(offered, damaged: ["tue"])
  expect held["mon"] is :unresolves("A", Cause { fault: :conflict("mon", "tue"), .. })
  expect held["tue"] is :unresolves("B", Cause { fault: :conflict("mon", "tue"), .. })
}

fn readings_of(point: Str, entries: [books.Entry]) -> Set<Source> {
  Set.of(entries.filter(entry => entry.point == point).map(entry => entry.source))
}

test "no notice says that two books disagree if their files agree and look whole" (seed: u64) {
  set_time_limit(120s)
  var rng = random.new(seed)
  for _ in 0..20 {
    (before, offered, damaged) = draw_held_sync(edit rng)
    whole = offered.filter(each_book => {
      not damaged.has(each_book.name) and not is_cut_short(before, each_book, offered)
    })

    var site = copy before
    for _, objection in site.offer_books(offered, damaged) {
      :unresolves(_, why) = objection else continue
      [point, "has", "different", "readings", "in", one, "and", other] =
        why.text().words().list() else continue
      named = whole.filter(each_book => each_book.name == one or each_book.name == other)
      [first, second] =
        named.map(each_book => readings_of(point, each_book.offer.entries)) else continue
      expect first != second and not first.is_empty() and not second.is_empty()
    }
  }
}

// Says whether that's so of these books, by looking at all their entries.
fn is_so(cause: Cause, shelf: Shelf) -> Bool {
  entries = shelf.values().flat_map(version => version)
  match cause.fault {
    :missing => readings_of(cause.point, entries).is_empty()
    :conflict(name, rival) => {
      (ours, theirs) = (shelf.get(name) else [], shelf.get(rival) else [])
      (first, second) = (readings_of(cause.point, ours), readings_of(cause.point, theirs))
      if name == rival { return first.size > 1 }
      first != second and not first.is_empty() and not second.is_empty()
    }
    :looped => {
      var reached: List<Text> = [cause.point]
      drawn_points.any(_ => {
        reached = reached.flat_map(point => {
          if readings_of(point, entries).keys() is [only] { only.relies_on() } else { [] }
        })

        reached.has(cause.point)
      })
    }
    :misfire(_) => {
      after = Survey.of(shelf)
      after.position(cause.point) is none and after.cause(cause.point) == cause
    }
  }
}

test "a notice has the first loss that its book alone would cause, unless the others would mend it" (
  seed: u64,
) {
  set_time_limit(120s)
  var rng = random.new(seed)
  for _ in 0..20 {
    (before, offered, damaged) = draw_held_sync(edit rng)
    var site = copy before
    held = site.offer_books(offered, damaged)
    candidates = offered.filter(each_book => not is_cut_short(before, each_book, offered))
    for own in candidates.filter(other => other.offer.arrival is :open and held.has(other.name)) {
      alone = survey_with(site, [own])
      point = first_lost(site, site.current.points(), alone) else panic("it's held for nothing")

      taken = candidates.filter(other => other == own or not damaged.has(other.name))
      shelf = versions.with_books(site.shelf, taken)
      together = Survey.of(shelf)
      if is_so(alone.cause(point), shelf) {
        expect held[own.name] == :unresolves(point, alone.cause(point))
      } else if first_lost(site, books.points_read(own.offer.entries), together) is some(first) {
        expect held[own.name] == :unresolves(first, together.cause(first))
      } else {
        expect held[own.name] == :waits_for_others and held.size > 1
      }
    }
  }
}
