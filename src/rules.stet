// The terms of the claims about which books are taken. None of this runs, and it's kept apart from
// the code that it judges.
import ./books { Entry, Shelf, points_of }
import ./offers { Objection }
import ./survey { Survey }
import ./versions { BookOffer, is_in_use, version, with_books }

// Judges a book by its own entries, without working out any positions.
pub spec fn looks_half_synced(book: BookOffer, offered: [BookOffer], shelf: Shelf) -> Bool {
  (had, has) = (version(shelf, book.name), book.offer.entries)
  match book.offer.arrival {
    :closed => false
    :being_written => not had.is_prefix_of(has)
    :open => not keeps_entries(had, has)
    :gone => any entry in had { not is_repeated(entry, offered) }
  }
}

// No point has fewer readings than it had, or fewer checks.
pub spec fn keeps_entries(had: [Entry], has: [Entry]) -> Bool {
  offers.loses_nothing(points_of(had, readings: true), points_of(has, readings: true))
    and offers.loses_nothing(points_of(had, readings: false), points_of(has, readings: false))
}

pub proof fn growing_keeps_entries(had: [Entry], has: [Entry]) {
  claim if had.is_prefix_of(has) { keeps_entries(had, has) }
}

pub spec fn is_repeated(entry: Entry, offered: [BookOffer]) -> Bool {
  any book in offered { book.offer.entries.has(entry) }
}

pub spec fn all_look_whole(offered: [BookOffer], damaged: [Text], shelf: Shelf) -> Bool {
  damaged.is_empty() and every book in offered { not looks_half_synced(book, offered, shelf) }
}

pub spec fn is_first_half_synced(
  name: Text,
  offered: [BookOffer],
  damaged: [Text],
  shelf: Shelf,
) -> Bool {
  (damaged.has(name) or any book in offered {
    book.name == name and looks_half_synced(book, offered, shelf)
  })
    and (every other in damaged { name <= other })
    and every book in offered {
      if looks_half_synced(book, offered, shelf) { name <= book.name }
    }
}

// No point has been withdrawn, or lost its position.
pub spec fn keeps_points(before: Survey, after: Survey) -> Bool {
  every point: Text {
    (not before.has(point) or after.has(point))
      and (before.position(point) is none or after.position(point) is not none)
  }
}

// Like `keeps_points`, for just the points and positions that `floor` has too.
pub spec fn keeps_shared_points(before: Survey, floor: Survey, after: Survey) -> Bool {
  every point: Text {
    (not before.has(point) or not floor.has(point) or after.has(point))
      and (before.position(point) is none
        or floor.position(point) is none
        or after.position(point) is not none)
  }
}

// Taking that book alone would withdraw a point or leave one unresolved.
pub spec fn loses_a_point(book: BookOffer, shelf: Shelf) -> Bool {
  if Survey.of(shelf) returns current
      and with_books(shelf, [book]) returns taken
      and Survey.of(taken) returns next {
    not keeps_points(current, next)
  }
}

pub spec fn has_repeat_in_use(entry: Entry, offered: [BookOffer], shelf: Shelf) -> Bool {
  any book in offered {
    book.offer.entries.has(entry) and version(shelf, book.name).has(entry)
  }
}

spec fn has_repeats_in_use(entries: [Entry], offered: [BookOffer], shelf: Shelf) -> Bool {
  every entry in entries { has_repeat_in_use(entry, offered, shelf) }
}

pub spec fn awaits_a_repeat(book: BookOffer, offered: [BookOffer], shelf: Shelf) -> Bool {
  book.offer.arrival is :gone and not has_repeats_in_use(version(shelf, book.name), offered, shelf)
}

// Each missing book is as it was, unless a repeat of each of its entries is in use.
pub spec fn keeps_missing_entries(offered: [BookOffer], before: Shelf, after: Shelf) -> Bool {
  every book in offered {
    book.offer.arrival is not :gone
      or version(after, book.name) == version(before, book.name)
      or has_repeats_in_use(version(before, book.name), offered, after)
  }
}

// These are the only reasons to hold a book that doesn't look half-synced.
pub spec fn would_be_held(book: BookOffer, offered: [BookOffer], shelf: Shelf) -> Bool {
  loses_a_point(book, shelf) or awaits_a_repeat(book, offered, shelf)
}

// There's an objection to just those of the group that aren't in use as they were offered.
pub spec fn objects_to_unused(
  held: Map<Text, Objection>,
  group: [BookOffer],
  shelf: Shelf,
) -> Bool {
  (every book in group { held.has(book.name) == not is_in_use(book, shelf) })
    and every name, _ in held {
      any book in group { book.name == name }
    }
}
