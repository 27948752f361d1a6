// Spares the rescue a search for each of 100,000 lost points, by using what made one search fail to
// rule out others. There are four shortcuts, and each is for its own kind of sync:
// - `give_up` follows chains. It's for a long traverse that has lost its start.
// - `failed_setups` is for many shots from one station, as when it has landed on its backsight.
// - `rule_out_by_one_book` is for a book that has many of the points and can't be taken, such as an
//   old backup.
// - `rule_out_by_several_books` is for many points that need books which contradict each other.
//
// They rule out only points that can't be saved and books that can't be taken, except at the limit
// on guesses. A point whose search reaches that is ruled out too, along with those that hang from
// it or share its setup.
part of rescues

// A shot's station, and then its backsight.
type Setup = List<Point>

type RuledOut {
  points: Set<Point> = Set(),         // No safe trial resolves these,
  failed_setups: Set<Setup> = Set(),  // or a point whose only reading is from one of these.
  searched_books: Set<Book> = Set(),  // `search_points_of` has nothing more to find in these.
}

// Says whether the point can be given up without a search, and if so gives it up.
fn Rescue.skips(edit self, point: Point) -> Bool {
  if @ruled_out.points.has(point) { return true }
  has_failed_setup = @only_setup(point) is some(setup) and @ruled_out.failed_setups.has(setup)
  if not has_failed_setup and @has_usable_reading(point) { return false }
  @give_up([point])
  true
}

fn Rescue.learn_from_success(edit self, tried: [Book]) {
  // The books that saved it may be in the way of points that were searched before.
  @ruled_out.searched_books = Set()
  for book in reverse tried { @rule_out_by_one_book(book) }
}

fn Rescue.learn_from_failure(edit self, point: Point, tried: [Book]) {
  setup = @only_setup(point)
  for book in reverse tried { @rule_out_by_one_book(book) }
  if @ruled_out.points.has(point) { return }

  // No one book is to blame, so some that were tried are only unsafe together.
  @rule_out_by_several_books(point, tried)
  if setup is some(failed) { @ruled_out.failed_setups.add(failed) }
}

// Also gives up on every point that hangs from these.
fn Rescue.give_up(edit self, take due: List<Point>) {
  while due.pop() is some(point) {
    if @ruled_out.points.has(point) { continue }
    @ruled_out.points.add(point)
    due += @search.network.dependents[point].filter(other => not @has_usable_reading(other))
  }
}

fn Rescue.has_usable_reading(self, point: Point) -> Bool {
  @search.network.mentions[point].any(mention => {
    mention.is_possible(@search.choice)
      and not mention.setup.any(station => @ruled_out.points.has(station))
  })
}

// Returns none unless the point has the same reading whichever books are taken. Such a point is
// saved by saving its setup, so one search does for all the shots from there.
fn Rescue.only_setup(self, point: Point) -> Setup? {
  mentions = @search.network.mentions[point].filter(mention => mention.is_possible(@search.choice))
  first = try mentions.first()
  for mention in mentions {
    if mention.source != first.source { return none }
    if mention.undecided_book(@search.choice) is some(book)
        and @search.network.altered_points[book].has(point) {
      return none
    }
  }

  first.setup
}

// Holds the book if it can't be taken, or it would cost each of its points a guess. Then gives up
// on those of its points that are lost with it and without it.
fn Rescue.rule_out_by_one_book(edit self, book: Book) {
  if @search.choice[book] != :undecided { return }
  taken = with_status(@search.choice, book, :taken)
  is_unsafe = @search.needs(taken, [book], @saved_by_guess).any(need => need.is_empty())
  if is_unsafe { @search.choice[book] = :held }

  held = with_status(@search.choice, book, :held)
  lost = @points_without_helper(held, @search.network.altered_points[book].keys())
  @give_up(if is_unsafe { lost } else { @points_without_helper(taken, lost) })
}

// Gives up on the point, and on those that fail with it in the books that were tried for it.
fn Rescue.rule_out_by_several_books(edit self, point: Point, tried: [Book]) {
  helper = @first_helpers(@search.choice, [point])[point]
  @give_up([point])

  // Its chain may run through hundreds of books. The last of them whose own points fail too takes
  // all the earlier ones' with it, so this bisects to find that one.
  var low = 0, high = tried.size
  while low < high {
    middle = (low + high) / 2
    if @search_points_of(tried[middle]) { low = middle + 1 } else { high = middle }
  }

  if helper is some(book) { _ = @search_points_of(book) }
}

// Makes one search for all the lost points whose first helper is this book. It gives up on those
// that are beyond rescue, and says whether there were any.
fn Rescue.search_points_of(edit self, book: Book) -> Bool {
  if @ruled_out.searched_books.has(book) { return false }
  @ruled_out.searched_books.add(book)
  altered = @search.network.altered_points[book].keys()
  helpers = @first_helpers(@search.choice, altered)
  points = altered.filter(point => {
    not @search.must_resolve[point] and helpers.get(point) is some(some(first)) and first == book
  })

  var attempt = Attempt { guesses_left: @search.max_guesses, wanted: @saved_by_guess }
  lost = @beyond_rescue(@search.choice, @search.choice, points, edit attempt)
  @give_up(lost)
  not lost.is_empty()
}

// Returns points that no safe choice can save if it builds on this trial. They're sorted by a book
// that could help them, and each group is tried with its book and then without.
fn Rescue.beyond_rescue(
  edit self,
  take trial: Choice,
  parent: Choice,
  points: [Point],
  edit attempt: Attempt,
) -> List<Point> {
  if points.is_empty() { return [] }
  need = @search.settle(edit trial, parent, edit attempt)
  if need is some([]) { return copy points }

  helpers = @first_helpers(trial, points)
  groups = points
    .filter(point => need is not none or not @is_resolved(point))
    .group_by(point => if @is_resolved(point) { need?.first() } else { helpers[point] })

  var lost = List<Point>()
  for helper, group in groups {
    book = helper else {
      lost += group
      continue
    }

    failed = @beyond_rescue(with_status(trial, book, :taken), trial, group, edit attempt)
    if failed.is_empty() { continue }

    // It's only a guess if another book could help them.
    without = with_status(trial, book, :held)
    unhelped = @points_without_helper(without, failed)
    if unhelped.size == failed.size or attempt.guesses_left == 0 {
      lost += unhelped
    } else {
      attempt.guesses_left -= 1
      lost += @beyond_rescue(without, trial, failed, edit attempt)
    }
  }

  lost
}

// Returns the points that the trial leaves unresolved, and that no undecided book could help.
fn Rescue.points_without_helper(edit self, trial: Choice, points: [Point]) -> List<Point> {
  helpers = @first_helpers(trial, points)
  points.filter(point => not @is_resolved(point) and helpers[point] is none)
}

// A point's helper is an undecided book that changes a reading along its chain. For each point that
// the trial leaves unresolved, this finds the nearest, if any. No part of a chain is followed
// twice.
fn Rescue.first_helpers(edit self, trial: Choice, points: [Point]) -> Map<Point, Book?> {
  @search.suppose(trial)
  var helpers = Map<Point, Book?>()
  for start in points {
    var path: List<Point> = if @is_resolved(start) { [] } else { [start] }
    while path.last() is some(point) {
      is_known = @ruled_out.points.has(point) or helpers.get(point) is some(some(_))
      link = if is_known { Link {} } else { @search.link(trial, point) }
      if helpers.get_or_insert(point, link.books.first()) is some(book) {
        for above in path { helpers[above] = book }
        break
      }

      match link.blamed.first_where(other => helpers.get(other) is not some(none)) {
        some(next) => path.push(next)
        none => _ = path.pop()
      }
    }
  }

  helpers
}

// This is about the latest trial.
fn Rescue.is_resolved(self, point: Point) -> Bool { @search.network.is_resolved(point) }

fn with_status(trial: Choice, book: Book, status: Status) -> Choice {
  var next = copy trial
  next[book] = status
  next
}
