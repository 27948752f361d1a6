// Three ways to find a point that taking books would lose. `first_loss` always finds it, but needs
// a survey of the whole site for each book. The other two only save that time, and may miss a loss.
import ./books { Entry, Shelf }
import ./network { Network, Point, Status }
import ./offers { Objection }
import ./rules { keeps_shared_points, loses_a_point }
import ./survey { Survey }
import ./versions { BookOffer }

// Finds the first point that's withdrawn or loses its position. It passes over those that `floor`
// has lost too, so `floor` is `before` unless some losses are allowed.
pub fn first_loss(before: Survey, floor: Survey, after: Survey) -> Objection? {
  claim (result is none) == keeps_shared_points(before, floor, after)

  for point in before.points() {
    if not after.has(point) and floor.has(point) { return :lacks(point) }
    if after.position(point) is none
        and before.position(point) is not none
        and floor.position(point) is not none {
      return :unresolves(point, after.cause(point))
    }
  }

  none
}

// Finds a reading that another book contradicts. That's the quickest way, but its point may not be
// the first that the book would lose.
pub fn find_dispute(shelf: Shelf, current: Survey, book: BookOffer) -> Objection? {
  proved require identical(current, Survey.of(shelf))
  claim if result is not none { loses_a_point(book, shelf) }

  for entry in book.offer.entries {
    if current.dispute(book.name, entry) is some(cause) {
      prove loses_a_point(book, shelf) by {
        survey.dispute_unresolves(shelf, versions.with_books(shelf, [book]), book.name, entry)
      }

      return :unresolves(cause.point, cause)
    }
  }

  none
}

// Finds the first loss of each book that, taken alone, would break a chain, loop it or dispute a
// point. The network proposes the loss, and a proved check confirms it.
pub fn foresee(shelf: Shelf, current: Survey, group: [BookOffer]) -> Map<Text, Objection> {
  proved require identical(current, Survey.of(shelf))
  claim every name, _ in result {
    any book in group { book.name == name and loses_a_point(book, shelf) }
  }

  // One survey is quicker than making the network.
  var found = Map<Text, Objection>()
  if group.size <= 1 { return found }

  var trials = Network.new(shelf, current, group)
  resolved = current.points()
    .filter(name => current.position(name) is not none)
    .map(name => trials.point(name))
  for at, book in group {
    _ = trials.suppose(List.filled_by(group.size, other => if other == at {
      Status.taken
    } else {
      Status.held
    }))

    lost = resolved.first_where(point => not trials.is_resolved(point)) else continue

    // The end of the chain is enough to check, from its last point that had a position.
    last = trials.broken_chain(lost).last_where(point => trials.had_position(point)) else lost
    chain = Set.of(trials.broken_chain(last).map(point => copy trials.name(point)))
    if is_lost(trials.name(last), chain, book, shelf, current) {
      found[book.name] = :unresolves(trials.name(lost), trials.cause(lost))
    }
  }

  found
}

// Says whether the chain shows that taking the book would cost the point its position.
fn is_lost(point: Text, chain: Set<Text>, book: BookOffer, shelf: Shelf, current: Survey) -> Bool {
  proved require identical(current, Survey.of(shelf))
  claim if result { loses_a_point(book, shelf) }

  readings = readings_with(book, shelf, chain)
  is_cut_off = readings.all(entry => {
    survey.hangs_from(entry.source, chain)
      or readings.any(other => other.point == entry.point and other.source != entry.source)
  })

  if not is_cut_off or not chain.has(point) { return false }

  proof survey.cut_off_is_unresolved(versions.with_books(shelf, [book]), chain, point)
  current.position(point) is not none
}

// Returns the readings of these points that would be in use if the book were taken.
fn readings_with(book: BookOffer, shelf: Shelf, points: Set<Text>) -> List<Entry> {
  claim every entry: Entry {
    result.has(entry)
      == (entry.is_reading()
        and points.has(entry.point)
        and (book.offer.entries.has(entry)
          or any name, entries in shelf { name != book.name and entries.has(entry) }))
  }

  var readings = readings_in(book.offer.entries, points)
  for name, entries in shelf {
    if name != book.name { readings += readings_in(entries, points) }
  }

  readings
}

fn readings_in(entries: [Entry], points: Set<Text>) -> List<Entry> {
  entries.filter(entry => entry.is_reading() and points.has(entry.point))
}
