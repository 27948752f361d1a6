// The versions of the books and the stake log that are in use, and when newer ones replace them.
import ./blame
import ./books { Entry, Shelf }
import ./choices
import ./losses
import ./offers { Objection, Offer }
import ./repeats
import ./rules {
  all_look_whole, growing_keeps_entries, is_first_half_synced, keeps_entries, keeps_missing_entries,
  keeps_points, keeps_shared_points, looks_half_synced, loses_a_point, objects_to_unused,
  would_be_held,
}
import ./screening
import ./stakes
import ./survey { Survey }
import ./versions { BookOffer, are_distinct, is_in_use, takes_only, version, with_books }

pub type Site {
  pub readonly shelf: Shelf,
  pub readonly stake_log: List<stakes.Entry>,
  pub readonly current: Survey,
}
  // The positions are never out of date.
  claim identical(@current, Survey.of(@shelf))

pub fn Site.new(take shelf: Shelf = Map(), take stake_log: List<stakes.Entry> = []) -> Site {
  Site { current: Survey.of(shelf), shelf, stake_log }
}

// Returns none if the log was accepted.
pub fn Site.offer_stake_log(edit self, offer: Offer<stakes.Entry>) -> Objection? {
  claim identical(@shelf, old @shelf)
  claim @stake_log == if result is none { offer.entries } else { old @stake_log }
  claim if offer.arrival is :closed {
    result is none
  } else {
    offers.loses_nothing(
      (old @stake_log).map(entry => entry.point),
      @stake_log.map(entry => entry.point),
    )
  }

  claim offer.arrival is :closed or stakes.forgets_none(old @stake_log, @stake_log)

  // Appended entries are always taken. So are corrections that lose nothing, once nothing is
  // writing the file.
  claim if (old @stake_log).is_prefix_of(offer.entries) {
    result is none
  } else {
    match offer.arrival {
      :closed => result is none
      :being_written => result is not none
      :open | :gone => (result is none)
        == (offers.loses_nothing(
          (old @stake_log).map(entry => entry.point),
          offer.entries.map(entry => entry.point),
        ) and stakes.forgets_none(old @stake_log, offer.entries))
    }
  }

  objection = offers.objection(
    offer.arrival,
    offers.has_only_grown(@stake_log, offer.entries),
    @stake_log.map(entry => entry.point),
    offer.entries.map(entry => entry.point),
  )
  if objection is not none { return objection }
  if offer.arrival is not :closed
      and stakes.first_forgotten(@stake_log, offer.entries) is some(point) {
    return :corrects_and_pulls(point)
  }

  @stake_log = offer.entries
  none
}

// Accepts all the books that it safely can, and returns what's wrong with each of the others.
// `damaged` names the files that can't be read, or have a bad line or an unfinished one.
pub fn Site.offer_books(
  edit self,
  offered: [BookOffer],
  damaged: [Text] = [],
) -> Map<Text, Objection> {
  proved require are_distinct(offered)

  // While any book looks half-synced, no point is lost. Otherwise a closed book is always accepted.
  claim if all_look_whole(offered, damaged, old @shelf) {
    every book in offered {
      if book.offer.arrival is :closed { is_in_use(book, @shelf) }
    }
  } else {
    keeps_points(old @current, @current)
  }

  // One that isn't accepted waits for the first by name of the books that look half-synced.
  claim every book in offered {
    if book.offer.arrival is :closed and result.get(book.name) is some(objection) {
      objection is :waits_for(name) and is_first_half_synced(name, offered, damaged, old @shelf)
    }
  }

  // There's an objection to exactly those books that aren't in use as they were offered.
  claim objects_to_unused(result, offered, @shelf)

  // A book whose entries look half-synced is held. Any other is only held if it would lose a point,
  // or is missing with an entry that has no repeat in use.
  claim every book in offered {
    if looks_half_synced(book, offered, old @shelf) {
      result.has(book.name)
    } else if result.has(book.name) {
      would_be_held(book, offered, @shelf)
    }
  }

  // Only a closed book loses an entry, or a missing one whose entries are all in use from others.
  claim keeps_missing_entries(offered, old @shelf, @shelf)
  claim every book in offered {
    if book.offer.arrival is :open | :being_written and not result.has(book.name) {
      keeps_entries(version(old @shelf, book.name), version(@shelf, book.name))
    }
  }

  // Nothing changes but the books that were offered, and each of those only as a whole.
  claim takes_only(offered, old @shelf, @shelf)
  claim @stake_log == old @stake_log

  // Only a change to a closed book can withdraw a point.
  claim keeps_points(old @current, @current) or any book in offered {
    book.offer.arrival is :closed and book.offer.entries != (old self).entries(book.name)
  }

  // And the books that arrive with it lose no point that it would have kept.
  claim keeps_shared_points(
    old @current,
    Survey.of(with_books(old @shelf, (old self).closed_changes(offered))),
    @current,
  )

  screened_out = screening.screen(@shelf, offered)
  prove every book in offered {
    if book.offer.arrival is :open | :being_written and not screened_out.has(book.name) {
      keeps_entries(version(@shelf, book.name), book.offer.entries)
    }
  } by {
    growing_keeps_entries(version(@shelf, book.name), book.offer.entries)
  }

  awaited = (damaged + screened_out.keys()).min()

  // What a closed book lacks may be in the part of another that hasn't arrived. So while any book
  // is awaited, a closed one is a candidate like the rest.
  forced = if awaited is none { @closed_changes(offered) } else { [] }
  candidates = offered.filter(
    book => (book.offer.arrival is not :closed or awaited is not none)
      and book.differs_from(@shelf)
      and not screened_out.has(book.name)
  )
  if not forced.is_empty() {
    @accept_closed(forced, candidates.filter(book => not book.is_gone()), offered)
  }

  held = @accept_safe(candidates, offered)
  prove every book in offered {
    candidates.has(book)
      or forced.has(book)
      or version(@shelf, book.name) == version(old @shelf, book.name)
  }

  prove every book in offered {
    if candidates.has(book) { held.has(book.name) == not is_in_use(book, @shelf) }
  }

  prove every book in offered {
    if not candidates.has(book) {
      not held.has(book.name) and screened_out.has(book.name) == not is_in_use(book, @shelf)
    }
  }

  whole = candidates.filter(book => held.has(book.name) and not damaged.has(book.name))
  var objections = merged(held, screened_out)
  if awaited is some(name) { objections = with_closed_waiting(objections, offered, name) }
  blame.reconsider(objections, offered, whole, @shelf, @current)
}

fn Site.closed_changes(self, offered: [BookOffer]) -> List<BookOffer> {
  claim every book in result { offered.has(book) and book.offer.arrival is :closed }
  claim every book in offered {
    result.has(book) == (book.offer.arrival is :closed and not is_in_use(book, @shelf))
  }

  offered.filter(book => book.offer.arrival is :closed and book.differs_from(@shelf))
}

pub fn Site.entries(self, book: Str) -> [Entry] { versions.accepted(@shelf, book) }

// Open books may be needed to make up for the closed ones, as when they repeat a benchmark. If the
// closed ones went first, its points would be unresolved for a moment, with nothing to protect
// them.
fn Site.accept_closed(edit self, closed: [BookOffer], open: [BookOffer], offered: [BookOffer]) {
  proved require are_distinct(closed + open) and are_distinct(offered)
  proved require every book in closed { offered.has(book) and book.offer.arrival is :closed }
  proved require every book in open { offered.has(book) and book.offer.arrival is not :gone }
  claim keeps_missing_entries(offered, old @shelf, @shelf)
  claim every book in closed { is_in_use(book, @shelf) }
  claim takes_only(closed + open, old @shelf, @shelf) and @stake_log == old @stake_log
  claim keeps_shared_points(old @current, Survey.of(with_books(old @shelf, closed)), @current)

  if not open.is_empty() and @accept_all(closed + open, offered) is none { return }
  closed_alone = Site.new(with_books(@shelf, closed), @stake_log)
  if open.is_empty() {
    self = closed_alone
    return
  }

  chosen = choices.choose(@shelf, @current, closed + open)
  next = Site.new(with_books(closed_alone.shelf, chosen), @stake_log)
  is_safe = first_loss(@current, closed_alone.current, next.current) is none
  self = if is_safe { next } else { closed_alone }
}

fn Site.accept_safe(
  edit self,
  candidates: [BookOffer],
  offered: [BookOffer],
) -> Map<Text, Objection> {
  proved require are_distinct(offered) and every book in candidates { offered.has(book) }
  claim objects_to_unused(result, candidates, @shelf)
  claim every book in candidates {
    if result.has(book.name) { would_be_held(book, offered, @shelf) }
  }

  claim takes_only(candidates, old @shelf, @shelf) and @stake_log == old @stake_log
  claim keeps_points(old @current, @current)
  claim keeps_missing_entries(offered, old @shelf, @shelf)

  waiting = candidates.filter(book => book.differs_from(@shelf))
  if waiting.size > 1 and @accept_all(waiting, offered) is not none {
    // Missing books come last, so that none has a say in which of the others are taken.
    present = waiting.filter(book => not book.is_gone())
    _ = @accept_all(choices.choose(@shelf, @current, present, closed_can_wait: true), offered)
    prove every book in offered {
      if book.offer.arrival is :gone {
        version(@shelf, book.name) == version(old @shelf, book.name)
      }
    }

    _ = @accept_all(repeats.spares(waiting, offered, @shelf), offered)
  }

  // Each book that's left is tried alone, so its notice says what it would do to those now in use.
  // Taking one changes those, so the rest are then tried again.
  loop {
    invariant takes_only(candidates, old @shelf, @shelf) and @stake_log == old @stake_log
    invariant keeps_points(old @current, @current)
    invariant keeps_missing_entries(offered, old @shelf, @shelf)

    foreseen = @foresee(candidates, offered)
    var held = Map<Text, Objection>(), took_any = false
    for at, book in candidates {
      invariant takes_only(candidates, old @shelf, @shelf) and @stake_log == old @stake_log
      invariant keeps_points(old @current, @current)
      invariant keeps_missing_entries(offered, old @shelf, @shelf)
      invariant took_any or every other in candidates {
        if foreseen.has(other.name) { would_be_held(other, offered, @shelf) }
      }

      invariant took_any or objects_to_unused(held, candidates[..at], @shelf)
      invariant took_any or every earlier in candidates[..at] {
        if held.has(earlier.name) { would_be_held(earlier, offered, @shelf) }
      }

      if not book.differs_from(@shelf) { continue }
      if (foreseen.get(book.name) else @accept_all([book], offered)) is some(objection) {
        held[book.name] = objection
      } else {
        took_any = true
      }
    }

    if not took_any { return held }
  }
}

// Hundreds of books may be held, so this finds what's wrong with most of them without a survey
// each.
fn Site.foresee(self, candidates: [BookOffer], offered: [BookOffer]) -> Map<Text, Objection> {
  claim every name, _ in result {
    any book in candidates { book.name == name and would_be_held(book, offered, @shelf) }
  }

  waiting = candidates.filter(book => book.differs_from(@shelf))
  spares = repeats.spares(waiting, offered, @shelf)
  var found = Map<Text, Objection>(), others = List<BookOffer>()
  for book in waiting {
    invariant every name, _ in found {
      any other in candidates { other.name == name and would_be_held(other, offered, @shelf) }
    }

    invariant every other in others { candidates.has(other) }

    if book.is_gone() {
      if not spares.has(book) { found[book.name] = :gone }
    } else if @evident_loss(book) is some(objection) {
      found[book.name] = objection
    } else {
      others.push(book)
    }
  }

  merged(found, losses.foresee(@shelf, @current, others))
}

// This spares a closed book working out any positions. An open book's notice needs those, to name
// the first point that it would lose.
fn Site.evident_loss(self, book: BookOffer) -> Objection? {
  claim if result is not none { loses_a_point(book, @shelf) }

  if book.offer.arrival is not :closed { return none }
  for entry in book.offer.entries {
    if @current.dispute(book.name, entry) is some(cause) {
      prove loses_a_point(book, @shelf) by {
        survey.dispute_unresolves(@shelf, with_books(@shelf, [book]), book.name, entry)
      }

      return :unresolves(cause.point, cause)
    }
  }

  none
}

fn Site.accept_all(edit self, group: [BookOffer], offered: [BookOffer]) -> Objection? {
  claim keeps_points(old @current, @current)
  claim keeps_missing_entries(offered, old @shelf, @shelf)
  claim if result is not none {
    identical(self, old self)
      and (not keeps_missing_entries(offered, @shelf, with_books(@shelf, group))
        or not keeps_points(@current, Survey.of(with_books(@shelf, group))))
  }

  claim takes_only(group, old @shelf, @shelf) and @stake_log == old @stake_log
  claim if result is none and are_distinct(group) {
    every book in group { is_in_use(book, @shelf) }
  }

  if group.is_empty() { return none }
  shelf = with_books(@shelf, group)
  if repeats.forgets_an_entry(offered, @shelf, shelf) { return :gone }
  next = Survey.of(shelf)
  if first_loss(@current, @current, next) is some(loss) { return loss }
  (@shelf, @current) = (shelf, next)
  none
}

fn merged(take first: Map<Text, Objection>, second: Map<Text, Objection>) -> Map<Text, Objection> {
  claim every name: Text {
    result.get(name) == (second.get(name) else (old first).get(name))
  }

  for name, objection in second { first[name] = objection }
  first
}

fn with_closed_waiting(
  take held: Map<Text, Objection>,
  offered: [BookOffer],
  awaited: Text,
) -> Map<Text, Objection> {
  claim every name: Text { result.has(name) == (old held).has(name) }
  claim every book in offered {
    if book.offer.arrival is :closed and result.has(book.name) {
      result[book.name] == :waits_for(awaited)
    }
  }

  for book in offered {
    if book.offer.arrival is :closed and held.has(book.name) {
      held[book.name] = :waits_for(awaited)
    }
  }

  held
}

fn first_loss(before: Survey, floor: Survey, after: Survey) -> Objection? {
  claim (result is none) == keeps_shared_points(before, floor, after)

  for point in before.points() {
    if not after.has(point) and floor.has(point) { return :lacks(point) }
    if after.position(point) is none
        and before.position(point) is not none
        and floor.position(point) is not none {
      return :unresolves(point, after.cause(point))
    }
  }

  none
}
