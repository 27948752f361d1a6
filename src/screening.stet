// Finds the books that look half-synced by their own entries, without working out any positions.
import ./books { Entry, Shelf }
import ./offers { Objection }
import ./rules { is_repeated, keeps_entries, looks_half_synced }
import ./versions { BookOffer, are_distinct, is_in_use, version }

// Returns the objection to each such book, by its name.
pub fn screen(shelf: Shelf, offered: [BookOffer]) -> Map<Text, Objection> {
  proved require are_distinct(offered)
  claim every name, _ in result {
    any book in offered {
      book.name == name and book.offer.arrival is not :closed and not is_in_use(book, shelf)
    }
  }

  claim every book in offered {
    result.has(book.name) == looks_half_synced(book, offered, shelf)
  }

  var held = Map<Text, Objection>()
  on_disk = if offered.any(book => book.is_gone()) {
    offered_entries(offered)
  } else {
    Set<Entry>()
  }

  for at, book in offered {
    invariant every name, _ in held {
      any earlier in offered[..at] {
        earlier.name == name and looks_half_synced(earlier, offered, shelf)
      }
    }

    invariant every earlier in offered[..at] {
      if looks_half_synced(earlier, offered, shelf) { held.has(earlier.name) }
    }

    if own_objection(book, shelf, on_disk) is some(objection) { held[book.name] = objection }
  }

  held
}

fn offered_entries(offered: [BookOffer]) -> Set<Entry> {
  claim every entry: Entry { result.has(entry) == is_repeated(entry, offered) }

  Set.of(offered.flat_map(book => book.offer.entries))
}

fn own_objection(book: BookOffer, shelf: Shelf, on_disk: Set<Entry>) -> Objection? {
  claim (result is none) == match book.offer.arrival {
    :closed => true
    :being_written => version(shelf, book.name).is_prefix_of(book.offer.entries)
    :open => keeps_entries(version(shelf, book.name), book.offer.entries)
    :gone => is_in_use(book, shelf)
      or every entry in version(shelf, book.name) { on_disk.has(entry) }
  }

  accepted = versions.accepted(shelf, book.name)
  if book.offer.arrival is :closed or book.offer.entries == accepted { return none }

  // A book may go if others repeat it exactly, as when it was renamed or was a spare copy.
  if book.is_gone() {
    return if accepted.all(entry => on_disk.has(entry)) { none } else { :gone }
  }

  objection = offers.objection(
    book.offer.arrival,
    offers.has_only_grown(accepted, book.offer.entries),
    books.points_read(accepted),
    books.points_read(book.offer.entries),
  )
  if objection is not none { return objection }
  (had, has) = (books.points_checked(accepted), books.points_checked(book.offer.entries))
  :lacks_check(try offers.first_lost(had, has))
}
