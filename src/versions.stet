// A book has two versions: the one on the shelf, which is in use, and the one that its file offers.
import ./books { Entry, Shelf }
import ./offers { Offer }

pub data BookOffer { name: Text, offer: Offer<Entry> }

pub fn BookOffer.is_gone(self) -> Bool { @offer.arrival is :gone }

pub fn BookOffer.differs_from(self, shelf: Shelf) -> Bool {
  @offer.entries != accepted(shelf, @name)
}

pub fn accepted(shelf: Shelf, name: Str) -> [Entry] { shelf.get(name) else [] }

pub fn with_books(take shelf: Shelf, group: [BookOffer]) -> Shelf {
  claim takes_only(group, old shelf, result)
  claim if are_distinct(group) {
    every book in group { is_in_use(book, result) }
  }

  for book in group {
    invariant takes_only(group, old shelf, shelf)

    if book.offer.entries.is_empty() {
      _ = shelf.swap_remove(book.name)
    } else {
      shelf[book.name] = book.offer.entries
    }
  }

  shelf
}

// A book that has no entries is the same as one that isn't there.
pub spec fn version(shelf: Shelf, name: Text) -> [Entry] { shelf.get(name) else [] }

pub spec fn is_in_use(book: BookOffer, shelf: Shelf) -> Bool {
  version(shelf, book.name) == book.offer.entries
}

// No book is offered in two versions.
pub spec fn are_distinct(group: [BookOffer]) -> Bool {
  every book in group {
    every other in group { other.name != book.name or other == book }
  }
}

// Every book is as it was before, or as the group has it.
pub spec fn takes_only(group: [BookOffer], before: Shelf, after: Shelf) -> Bool {
  every name: Text {
    version(after, name) == version(before, name)
      or any book in group { book.name == name and is_in_use(book, after) }
  }
}
