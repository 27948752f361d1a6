// The versions of the books and the stake log that are in use, and when newer ones replace them.
part taking

import ./blame
import ./books { Entry, Shelf }
import ./choices
import ./losses
import ./offers { Objection, Offer }
import ./repeats
import ./rules {
  all_look_whole, growing_keeps_entries, is_first_half_synced, keeps_entries, keeps_missing_entries,
  keeps_points, keeps_shared_points, looks_half_synced, objects_to_unused, would_be_held,
}
import ./screening
import ./stakes
import ./survey { Survey }
import ./versions { BookOffer, are_distinct, is_in_use, takes_only, version, with_books }

pub type Site {
  pub readonly shelf: Shelf,
  pub readonly stake_log: List<stakes.Entry>,
  pub readonly current: Survey,
}
  // The positions are never out of date.
  claim identical(@current, Survey.of(@shelf))

pub fn Site.new(take shelf: Shelf = Map(), take stake_log: List<stakes.Entry> = []) -> Site {
  Site { current: Survey.of(shelf), shelf, stake_log }
}

// Returns none if the log was accepted.
pub fn Site.offer_stake_log(edit self, offer: Offer<stakes.Entry>) -> Objection? {
  claim identical(@shelf, old @shelf)
  claim @stake_log == if result is none { offer.entries } else { old @stake_log }
  claim if offer.arrival is :closed {
    result is none
  } else {
    offers.loses_nothing(
      (old @stake_log).map(entry => entry.point),
      @stake_log.map(entry => entry.point),
    )
  }

  claim offer.arrival is :closed or stakes.forgets_none(old @stake_log, @stake_log)

  // Appended entries are always taken. So are corrections that lose nothing, once nothing is
  // writing the file.
  claim if (old @stake_log).is_prefix_of(offer.entries) {
    result is none
  } else {
    match offer.arrival {
      :closed => result is none
      :being_written => result is not none
      :open | :gone => (result is none)
        == (offers.loses_nothing(
          (old @stake_log).map(entry => entry.point),
          offer.entries.map(entry => entry.point),
        ) and stakes.forgets_none(old @stake_log, offer.entries))
    }
  }

  objection = offers.objection(
    offer.arrival,
    offers.has_only_grown(@stake_log, offer.entries),
    @stake_log.map(entry => entry.point),
    offer.entries.map(entry => entry.point),
  )
  if objection is not none { return objection }
  if offer.arrival is not :closed
      and stakes.first_forgotten(@stake_log, offer.entries) is some(point) {
    return :corrects_and_pulls(point)
  }

  @stake_log = offer.entries
  none
}

// Accepts all the books that it safely can, and returns what's wrong with each of the others.
// `damaged` names the files that can't be read, or have a bad line or an unfinished one.
//
// The steps come in this order:
// 1. `screening.screen` holds each book whose own entries look half-synced. That objection is
//    final.
// 2. If no book was held there or is damaged, `accept_closed` takes the closed ones.
// 3. `accept_safe` takes every other book that it safely can. The objection to each of the rest is
//    what it would lose if it alone were taken. That comes from `quick_objections` if it finds one,
//    and otherwise from `accept_all`.
// 4. `blame` rewords the objections from step 3. First `with_closed_waiting` tells each closed book
//    which book it waits for. Then `reconsider` looks again at the open ones' causes.
pub fn Site.offer_books(
  edit self,
  offered: [BookOffer],
  damaged: [Text] = [],
) -> Map<Text, Objection> {
  proved require are_distinct(offered)

  // While any book looks half-synced, no point is lost. Otherwise a closed book is always accepted.
  claim if all_look_whole(offered, damaged, old @shelf) {
    every book in offered {
      if book.offer.arrival is :closed { is_in_use(book, @shelf) }
    }
  } else {
    keeps_points(old @current, @current)
  }

  // One that isn't accepted waits for the first by name of the books that look half-synced.
  claim every book in offered {
    if book.offer.arrival is :closed and result.get(book.name) is some(objection) {
      objection is :waits_for(name) and is_first_half_synced(name, offered, damaged, old @shelf)
    }
  }

  // There's an objection to exactly those books that aren't in use as they were offered.
  claim objects_to_unused(result, offered, @shelf)

  // A book whose entries look half-synced is held. Any other is only held if it would lose a point,
  // or is missing with an entry that has no repeat in use.
  claim every book in offered {
    if looks_half_synced(book, offered, old @shelf) {
      result.has(book.name)
    } else if result.has(book.name) {
      would_be_held(book, offered, @shelf)
    }
  }

  // Only a closed book loses an entry, or a missing one whose entries are all in use from others.
  claim keeps_missing_entries(offered, old @shelf, @shelf)
  claim every book in offered {
    if book.offer.arrival is :open | :being_written and not result.has(book.name) {
      keeps_entries(version(old @shelf, book.name), version(@shelf, book.name))
    }
  }

  // Nothing changes but the books that were offered, and each of those only as a whole.
  claim takes_only(offered, old @shelf, @shelf)
  claim @stake_log == old @stake_log

  // Only a change to a closed book can withdraw a point.
  claim keeps_points(old @current, @current) or any book in offered {
    book.offer.arrival is :closed and book.offer.entries != (old self).entries(book.name)
  }

  // And the books that arrive with it lose no point that it would have kept.
  claim keeps_shared_points(
    old @current,
    Survey.of(with_books(old @shelf, (old self).closed_changes(offered))),
    @current,
  )

  screened_out = screening.screen(@shelf, offered)
  prove every book in offered {
    if book.offer.arrival is :open | :being_written and not screened_out.has(book.name) {
      keeps_entries(version(@shelf, book.name), book.offer.entries)
    }
  } by {
    growing_keeps_entries(version(@shelf, book.name), book.offer.entries)
  }

  awaited = (damaged + screened_out.keys()).min()

  // That's the book which closed ones are told to wait for.
  prove if awaited is some(name) { is_first_half_synced(name, offered, damaged, @shelf) }

  // What a closed book lacks may be in the part of another that hasn't arrived. So while any book
  // is awaited, a closed one is a candidate like the rest.
  forced = if awaited is none { @closed_changes(offered) } else { [] }

  // So if a point is withdrawn, a closed book has changed.
  prove forced.is_empty() or any book in offered {
    book.offer.arrival is :closed and book.offer.entries != @entries(book.name)
  }

  candidates = offered.filter(
    book => (book.offer.arrival is not :closed or awaited is not none)
      and book.differs_from(@shelf)
      and not screened_out.has(book.name)
  )
  if not forced.is_empty() {
    @accept_closed(forced, candidates.filter(book => not book.is_gone()), offered)
  }

  held = @accept_safe(candidates, offered)
  prove every book in offered {
    candidates.has(book)
      or forced.has(book)
      or version(@shelf, book.name) == version(old @shelf, book.name)
  }

  prove every book in offered {
    if candidates.has(book) { held.has(book.name) == not is_in_use(book, @shelf) }
  }

  prove every book in offered {
    if not candidates.has(book) {
      not held.has(book.name) and screened_out.has(book.name) == not is_in_use(book, @shelf)
    }
  }

  whole = candidates.filter(book => held.has(book.name) and not damaged.has(book.name))
  var objections = merged(held, screened_out)
  if awaited is some(name) {
    objections = blame.with_closed_waiting(objections, offered, name)
  }

  blame.reconsider(objections, offered, whole, @shelf, @current)
}

pub fn Site.entries(self, book: Str) -> [Entry] { versions.accepted(@shelf, book) }

fn merged(take first: Map<Text, Objection>, second: Map<Text, Objection>) -> Map<Text, Objection> {
  claim every name: Text {
    result.get(name) == (second.get(name) else (old first).get(name))
  }

  for name, objection in second { first[name] = objection }
  first
}
