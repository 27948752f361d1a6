// Saves what points it can from closed books that would lose them.
//
// This file decides the answer: each lost point is tried in turn, and is saved if some safe choice
// resolves it along with those that were saved before it. The calls into shortcuts.stet only save
// time.
part shortcuts

import ./network { Book, Choice, Point, Status }
import ./search { Attempt, Link, Search }

type Rescue {
  search: Search,

  // The points that have been saved by books that aren't in the search's choice yet. Books that
  // were guessed at are kept out of it, since they may be bad for a later point.
  saved_by_guess: List<Point> = [],

  ruled_out: RuledOut = RuledOut {},
}

// The points that open books can save are saved before anything else is decided, or a half-synced
// book could break their chains unnoticed.
pub fn take_despite_losses(take search: Search, closed: [Book]) -> Search {
  lost = search.force(closed)
  var best = copy search.choice
  var rescue = Rescue { search }
  for point in lost {
    if rescue.search.must_resolve[point] or rescue.skips(point) { continue }
    (saving, tried) = rescue.save(point)
    if saving is some(choice) {
      best = choice
      rescue.keep_resolved(lost)
      rescue.learn_from_success(tried)
    } else {
      rescue.learn_from_failure(point, tried)
    }
  }

  rescue.search.choice = best
  take rescue.search
}

// Returns a choice that saves this point along with those before it, if it finds one, and the books
// that it tried.
fn Rescue.save(edit self, point: Point) -> (Choice?, List<Book>) {
  @search.set_must_resolve(point, true)
  var attempt = Attempt { guesses_left: @search.max_guesses, wanted: @saved_by_guess + [point] }
  :safe(choice) = @search.complete(@search.choice, [], edit attempt) else {
    @search.set_must_resolve(point, false)
    return (none, attempt.tried.keys())
  }

  if attempt.guesses_left == @search.max_guesses {
    (@search.choice, @saved_by_guess) = (choice, [])
  } else {
    @saved_by_guess.push(point)
  }

  (choice, attempt.tried.keys())
}

// The books that save one point often save others, and those have to stay saved too.
fn Rescue.keep_resolved(edit self, lost: [Point]) {
  for point in lost {
    @search.set_must_resolve(point, @search.network.is_resolved(point))
  }
}
