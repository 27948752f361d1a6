// Decides what a held book's notice blames. Nothing here changes which books are held.
import ./books { Shelf, Source }
import ./offers { Objection }
import ./survey { Cause, Survey }
import ./versions { BookOffer }

// A closed book is only ever held while another is awaited, so it's told that, whatever it would
// lose.
pub fn with_closed_waiting(
  take held: Map<Text, Objection>,
  offered: [BookOffer],
  awaited: Text,
) -> Map<Text, Objection> {
  claim every name: Text { result.has(name) == (old held).has(name) }
  claim every book in offered {
    if book.offer.arrival is :closed and result.has(book.name) {
      result[book.name] == :waits_for(awaited)
    }
  }

  for book in offered {
    if book.offer.arrival is :closed and held.has(book.name) {
      held[book.name] = :waits_for(awaited)
    }
  }

  held
}

// The books as they would be if some held ones were taken, and the positions that they would give.
type Outlook { shelf: Shelf, after: Survey }

// Each book was tried alone, against the old versions of the other held books. But the surveyor is
// looking at their files, where that fault may be mended. So this rewords each objection whose
// cause would go if the `whole` books were taken, which are the held ones that don't look
// half-synced.
pub fn reconsider(
  take held: Map<Text, Objection>,
  offered: [BookOffer],
  whole: [BookOffer],
  shelf: Shelf,
  current: Survey,
) -> Map<Text, Objection> {
  claim every name: Text {
    result.has(name) == (old held).has(name)
      and ((old held).get(name) is some(:unresolves(_, _))
        or result.get(name) == (old held).get(name))
  }

  if not held.any((_, objection) => objection is :unresolves(_, _)) { return held }
  common = Outlook.of(shelf, whole)
  for book in offered {
    some(:unresolves(_, cause)) = held.get(book.name) else continue

    // A notice says what its own book would do, so that's taken even if it looks half-synced.
    reworded = if whole.any(other => other.name == book.name) {
      common.reword(cause, book, current)
    } else {
      Outlook.of(common.shelf, [book]).reword(cause, book, current)
    }

    if reworded is some(objection) { held[book.name] = objection }
  }

  held
}

fn Outlook.of(in_use: Shelf, taken: [BookOffer]) -> Outlook {
  shelf = versions.with_books(in_use, taken)
  Outlook { after: Survey.of(shelf), shelf }
}

// Returns none if the cause still holds.
fn Outlook.reword(self, cause: Cause, book: BookOffer, current: Survey) -> Objection? {
  if @bears_out(cause) { return none }
  lost = books.points_read(book.offer.entries)
      .first_where(point => current.position(point) is not none and @after.position(point) is none)
    else return :waits_for_others
  :unresolves(lost, @after.cause(lost))
}

// A point can have several faults, and this needn't be the one that the survey gives.
fn Outlook.bears_out(self, cause: Cause) -> Bool {
  if @after.position(cause.point) is not none { return false }
  match cause.fault {
    :conflict(book, rival) => {
      (ours, theirs) = (@readings(cause.point, book), @readings(cause.point, rival))
      if book == rival { return ours.size > 1 }
      not ours.is_empty() and not theirs.is_empty() and ours != theirs
    }
    :looped => @is_on_loop(cause.point)
    :missing | :misfire(_) => @after.cause(cause.point) == cause
  }
}

fn Outlook.readings(self, point: Str, book: Str) -> Set<Source> {
  entries = versions.accepted(@shelf, book)
  Set.of(
    entries.filter(entry => entry.is_reading() and entry.point == point).map(entry => entry.source)
  )
}

// A chain ends at a point that's in dispute.
fn Outlook.is_on_loop(self, start: Str) -> Bool {
  var seen = Set<Text>(), due: List<Text> = [start]
  while due.pop() is some(point) {
    if seen.has(point) or @after.position(point) is not none { continue }
    seen.add(point)
    cause = @after.cause(point)
    if cause.point == point and cause.fault is :conflict(_, _) { continue }
    setup = @after.setup(point)
    if setup.has(start) { return true }
    due += setup
  }

  false
}
