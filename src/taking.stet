// Takes the books that got past the screening. The search in choices.stet only proposes books, and
// each of its answers is checked here before it's used.
part of site

fn Site.closed_changes(self, offered: [BookOffer]) -> List<BookOffer> {
  claim every book in result { offered.has(book) and book.offer.arrival is :closed }
  claim every book in offered {
    result.has(book) == (book.offer.arrival is :closed and not is_in_use(book, @shelf))
  }

  offered.filter(book => book.offer.arrival is :closed and book.differs_from(@shelf))
}

// Takes the closed books, whatever they lose. Open books may be needed to make up for them, as when
// they repeat a benchmark. If the closed ones went first, its points would be unresolved for a
// moment, with nothing to protect them.
fn Site.accept_closed(edit self, closed: [BookOffer], open: [BookOffer], offered: [BookOffer]) {
  proved require are_distinct(closed + open) and are_distinct(offered)
  proved require every book in closed { offered.has(book) and book.offer.arrival is :closed }
  proved require every book in open { offered.has(book) and book.offer.arrival is not :gone }
  claim keeps_missing_entries(offered, old @shelf, @shelf)
  claim every book in closed { is_in_use(book, @shelf) }
  claim takes_only(closed + open, old @shelf, @shelf) and @stake_log == old @stake_log
  claim keeps_shared_points(old @current, Survey.of(with_books(old @shelf, closed)), @current)

  if not open.is_empty() and @accept_all(closed + open, offered) is none { return }
  closed_alone = Site.new(with_books(@shelf, closed), @stake_log)
  if open.is_empty() {
    self = closed_alone
    return
  }

  chosen = choices.choose(@shelf, @current, closed + open)
  next = Site.new(with_books(closed_alone.shelf, chosen), @stake_log)
  is_safe = losses.first_loss(@current, closed_alone.current, next.current) is none
  self = if is_safe { next } else { closed_alone }
}

// Takes the candidates that lose no point, and returns the objection to each of the others.
fn Site.accept_safe(
  edit self,
  candidates: [BookOffer],
  offered: [BookOffer],
) -> Map<Text, Objection> {
  proved require are_distinct(offered) and every book in candidates { offered.has(book) }
  claim objects_to_unused(result, candidates, @shelf)
  claim every book in candidates {
    if result.has(book.name) { would_be_held(book, offered, @shelf) }
  }

  claim takes_only(candidates, old @shelf, @shelf) and @stake_log == old @stake_log
  claim keeps_points(old @current, @current)
  claim keeps_missing_entries(offered, old @shelf, @shelf)

  waiting = candidates.filter(book => book.differs_from(@shelf))
  if waiting.size > 1 and @accept_all(waiting, offered) is not none {
    // Missing books come last, so that none has a say in which of the others are taken.
    present = waiting.filter(book => not book.is_gone())
    _ = @accept_all(choices.choose(@shelf, @current, present, closed_can_wait: true), offered)
    prove every book in offered {
      if book.offer.arrival is :gone {
        version(@shelf, book.name) == version(old @shelf, book.name)
      }
    }

    _ = @accept_all(repeats.spares(waiting, offered, @shelf), offered)
  }

  // Each book that's left is tried alone, so its notice says what it would do to those now in use.
  // Taking one changes those, so the rest are then tried again.
  loop {
    invariant takes_only(candidates, old @shelf, @shelf) and @stake_log == old @stake_log

    // Nothing is lost, however many books are taken one by one.
    invariant keeps_points(old @current, @current)
    invariant keeps_missing_entries(offered, old @shelf, @shelf)

    found = @quick_objections(candidates, offered)
    var held = Map<Text, Objection>(), took_any = false
    for at, book in candidates {
      invariant keeps_missing_entries(offered, old @shelf, @shelf)
      invariant took_any or every other in candidates {
        if found.has(other.name) { would_be_held(other, offered, @shelf) }
      }

      invariant took_any or objects_to_unused(held, candidates[..at], @shelf)
      invariant took_any or every earlier in candidates[..at] {
        if held.has(earlier.name) { would_be_held(earlier, offered, @shelf) }
      }

      if not book.differs_from(@shelf) { continue }
      if (found.get(book.name) else @accept_all([book], offered)) is some(objection) {
        held[book.name] = objection
      } else {
        took_any = true
      }
    }

    if not took_any { return held }
  }
}

// This only saves time. Hundreds of books may be held, and it finds what's wrong with most of them
// without the survey that `accept_all` makes for each.
fn Site.quick_objections(
  self,
  candidates: [BookOffer],
  offered: [BookOffer],
) -> Map<Text, Objection> {
  claim every name, _ in result {
    any book in candidates { book.name == name and would_be_held(book, offered, @shelf) }
  }

  waiting = candidates.filter(book => book.differs_from(@shelf))
  spares = repeats.spares(waiting, offered, @shelf)
  var found = Map<Text, Objection>(), others = List<BookOffer>()
  for book in waiting {
    invariant every name, _ in found {
      any other in candidates { other.name == name and would_be_held(other, offered, @shelf) }
    }

    invariant every other in others { candidates.has(other) }

    if book.is_gone() {
      if not spares.has(book) { found[book.name] = :gone }
    } else if book.offer.arrival is :closed
        and losses.find_dispute(@shelf, @current, book) is some(objection) {
      // Any loss will do, since a closed book's notice names no point. When 500 of them wait with
      // a corrected benchmark, the update takes almost twice as long without this.
      found[book.name] = objection
    } else {
      others.push(book)
    }
  }

  merged(found, losses.foresee(@shelf, @current, others))
}

// Takes the whole group if that's safe. Otherwise it takes none, and says why.
fn Site.accept_all(edit self, group: [BookOffer], offered: [BookOffer]) -> Objection? {
  claim keeps_points(old @current, @current)
  claim keeps_missing_entries(offered, old @shelf, @shelf)
  claim if result is not none {
    identical(self, old self)
      and (not keeps_missing_entries(offered, @shelf, with_books(@shelf, group))
        or not keeps_points(@current, Survey.of(with_books(@shelf, group))))
  }

  claim takes_only(group, old @shelf, @shelf) and @stake_log == old @stake_log
  claim if result is none and are_distinct(group) {
    every book in group { is_in_use(book, @shelf) }
  }

  if group.is_empty() { return none }
  shelf = with_books(@shelf, group)
  if repeats.forgets_an_entry(offered, @shelf, shelf) { return :gone }
  next = Survey.of(shelf)
  if losses.first_loss(@current, @current, next) is some(loss) { return loss }
  (@shelf, @current) = (shelf, next)
  none
}
