// A missing book is only forgotten once each of its entries has an exact repeat in use, as after a
// rename.
import ./books { Entry, Shelf }
import ./rules { awaits_a_repeat, has_repeat_in_use, keeps_missing_entries }
import ./versions { BookOffer, accepted }

// Returns the missing books in the group that have a repeat of every entry in use.
pub fn spares(group: [BookOffer], offered: [BookOffer], shelf: Shelf) -> List<BookOffer> {
  claim every book in result { group.has(book) }
  claim every book in group {
    if book.offer.arrival is :gone { result.has(book) or awaits_a_repeat(book, offered, shelf) }
  }

  if not group.any(book => book.is_gone()) { return [] }
  repeats = repeats_in_use(offered, shelf)
  group.filter(
    book => book.is_gone() and accepted(shelf, book.name).all(entry => repeats.has(entry))
  )
}

// Says whether a missing book has been forgotten before a repeat of each of its entries is in use.
pub fn forgets_an_entry(offered: [BookOffer], before: Shelf, after: Shelf) -> Bool {
  claim result == not keeps_missing_entries(offered, before, after)

  forgotten = offered.filter(book => {
    book.is_gone() and accepted(after, book.name) != accepted(before, book.name)
  })

  if forgotten.is_empty() { return false }

  repeats = repeats_in_use(offered, after)
  forgotten.any(book => accepted(before, book.name).any(entry => not repeats.has(entry)))
}

// Returns the entries that are both in a book's file and in the version of it that's in use. So
// taking more of the books never removes one.
fn repeats_in_use(offered: [BookOffer], shelf: Shelf) -> Set<Entry> {
  claim every entry: Entry {
    result.has(entry) == has_repeat_in_use(entry, offered, shelf)
  }

  Set.of(offered.flat_map(book => {
    on_disk = Set.of(book.offer.entries)
    accepted(shelf, book.name).filter(entry => on_disk.has(entry))
  }))
}
