// Chooses which changed books to take, when taking them all would lose a point.
//
// This module decides the order in which books are tried, and search.stet finds the others that
// each one needs. When closed books lose points, rescues.stet first takes the books that save some.
import ./books { Shelf }
import ./network { Book, Network }
import ./rescues
import ./search { Attempt, Outcome, Search, books_that_are }
import ./survey { Survey }
import ./versions { BookOffer }

// In general the search takes exponential time, so it gives up on a book after this many guesses.
const default_max_guesses = 100

// Returns books that are safe together, and all the closed ones unless those can wait. No set of
// the others could be added to them, unless finding it would take too many guesses. If two
// contradict each other, a closed one is taken before an open one, and otherwise the first is.
pub fn choose(
  shelf: Shelf,
  current: Survey,
  changed: [BookOffer],
  max_guesses: Int = default_max_guesses,
  closed_can_wait: Bool = false,
) -> List<BookOffer> {
  claim every book in result { changed.has(book) }

  var search = Search.new(Network.new(shelf, current, changed), max_guesses)
  closed =
    books_that_are(:undecided, search.choice).filter(book => changed[book].offer.arrival is :closed)
  if not closed.is_empty() and take_safely(edit search, closed, max_guesses) is not :safe(_) {
    if closed_can_wait {
      decide(edit search, closed, max_guesses)
    } else {
      search = rescues.take_despite_losses(search, closed)
    }
  }

  // Guessing comes last, so that none is wasted on a book that's held for a reason of its own.
  while decides_any(edit search, guesses: 0) or decides_any(edit search, max_guesses) {}

  books_that_are(:taken, search.choice).map(book => changed[book])
}

fn decides_any(edit search: Search, guesses: Int) -> Bool {
  undecided = books_that_are(:undecided, search.choice)
  decide(edit search, undecided, guesses)
  undecided.any(book => search.choice[book] != :undecided)
}

// Tries the books together, and splits them in half if that fails. So the positions are only worked
// out a few times for each book that's held.
fn decide(edit search: Search, candidates: [Book], guesses: Int) {
  group = candidates.filter(book => search.choice[book] == :undecided)
  if group.is_empty() { return }

  match take_safely(edit search, group, if group.size == 1 { guesses } else { 0 }) {
    :safe(_) => {}
    _ if group.size > 1 => {
      half = group.size / 2
      decide(edit search, group[..half], guesses)
      decide(edit search, group[half..], guesses)
    }
    :impossible => search.choice[group[0]] = :held
    :out_of_guesses => {}
  }
}

fn take_safely(edit search: Search, group: [Book], guesses: Int) -> Outcome {
  var attempt = Attempt { guesses_left: guesses }
  outcome = search.complete(search.choice, group, edit attempt)
  if outcome is :safe(choice) { search.choice = choice }
  outcome
}
