// Saves what points it can from closed books that would lose them.
//
// There may be 100,000 such points, and a trial takes as long as its books are large. So whatever
// makes one rescue fail is used to rule out the others that it would.
part of choices

// The points that open books can save are saved before anything else is decided, or a half-synced
// book could break their chains unnoticed.
fn Search.take_despite_losses(edit self, closed: [Book]) {
  for book in closed { @choice[book] = :taken }
  @suppose(@choice)
  forfeited = @unresolved.sorted()
  for point in forfeited { @must_resolve[point] = false }

  var best = copy @choice, failed_setups = Set<Setup>()
  for point in forfeited {
    if @must_resolve[point] or @given_up.has(point) { continue }
    setup = @only_setup(point)
    if (setup is some(shared) and failed_setups.has(shared)) or not @has_usable_reading(point) {
      @give_up([point])
      continue
    }

    rescued = @rescue(point)
    if rescued is some(choice) {
      for other in forfeited { @must_resolve[other] = @network.is_resolved(other) }
      (best, @sifted) = (choice, Set())  // Its books may be in the way of points that were sifted.
    }

    tried = @tried.keys()
    for book in reverse tried { @examine(book) }
    if rescued is none and not @given_up.has(point) {
      @give_up_with_peers(point, tried)
      if setup is some(failed) { failed_setups.add(failed) }
    }
  }

  (@choice, @rescuing) = (best, [])
}

// Also gives up on every point that hangs from these, which saves a trial for each.
fn Search.give_up(edit self, take due: List<Point>) {
  while due.pop() is some(point) {
    if @given_up.has(point) { continue }
    @given_up.add(point)
    due += @network.dependents[point].filter(other => not @has_usable_reading(other))
  }
}

fn Search.has_usable_reading(self, point: Point) -> Bool {
  @network.mentions[point].any(mention => {
    mention.is_possible(@choice) and not mention.setup.any(station => @given_up.has(station))
  })
}

// Returns books that save this point along with those before it. The ones that were guessed at
// aren't kept for the next rescue, since they may be bad for its point.
fn Search.rescue(edit self, point: Point) -> Choice? {
  @tried = Set()
  @must_resolve[point] = true
  @rescuing.push(point)
  @unresolved.push(point)
  var guesses_left = @max_guesses
  :safe(choice) = @complete(@choice, [], edit guesses_left) else {
    @must_resolve[point] = false
    _ = @rescuing.pop()
    return none
  }

  if guesses_left == @max_guesses { (@choice, @rescuing) = (choice, []) }
  choice
}

// Holds a book that can't be taken, such as an old backup that would cost every point a guess. Then
// gives up on those of its points that are lost with it and without it.
fn Search.examine(edit self, book: Book) {
  if @choice[book] != :undecided { return }
  taken = with_status(@choice, book, :taken)
  is_unsafe = @needs(taken, copy @choice).any(need => need.is_empty())
  if is_unsafe { @choice[book] = :held }

  lost = @helpless(with_status(@choice, book, :held), @network.altered_points[book].keys())
  @give_up(if is_unsafe { lost } else { @helpless(taken, lost) })
}

// No one book is to blame for this point, so some that were tried are only unsafe together.
fn Search.give_up_with_peers(edit self, point: Point, tried: [Book]) {
  helper = @first_helpers(@choice, [point])[point]
  @give_up([point])

  // Its chain may run through hundreds of books. The last of them whose own points fail too takes
  // all the earlier ones' with it, so this bisects to find that one.
  var low = 0, high = tried.size
  while low < high {
    middle = (low + high) / 2
    if @sift(tried[middle]) { low = middle + 1 } else { high = middle }
  }

  if helper is some(book) { _ = @sift(book) }
}

// Gives up on those of the book's own points that are beyond rescue, and says if there were any.
fn Search.sift(edit self, book: Book) -> Bool {
  if @sifted.has(book) { return false }
  @sifted.add(book)
  points = @network.altered_points[book].keys()
  helpers = @first_helpers(@choice, points)
  peers = points.filter(
    point => not @must_resolve[point] and helpers.get(point) is some(some(first)) and first == book
  )
  var guesses_left = @max_guesses
  lost = @beyond_rescue(@choice, @choice, peers, edit guesses_left)
  @give_up(lost)
  not lost.is_empty()
}

// Returns points that no safe choice can save if it builds on this trial. They're sorted by a book
// that could help them, and each group is tried with its book and then without.
fn Search.beyond_rescue(
  edit self,
  take trial: Choice,
  parent: Choice,
  points: [Point],
  edit guesses_left: Int,
) -> List<Point> {
  if points.is_empty() { return [] }
  need = @settle(edit trial, parent)
  if need is some([]) { return copy points }

  helpers = @first_helpers(trial, points)
  groups = points
    .filter(point => need is not none or not @network.is_resolved(point))
    .group_by(point => if @network.is_resolved(point) { need?.first() } else { helpers[point] })

  var lost = List<Point>()
  for helper, group in groups {
    book = helper else {
      lost += group
      continue
    }

    failed = @beyond_rescue(with_status(trial, book, :taken), trial, group, edit guesses_left)
    if failed.is_empty() { continue }

    // It's only a guess if another book could help them.
    without = with_status(trial, book, :held)
    helpless = @helpless(without, failed)
    if helpless.size == failed.size or guesses_left == 0 {
      lost += helpless
    } else {
      guesses_left -= 1
      lost += @beyond_rescue(without, trial, failed, edit guesses_left)
    }
  }

  lost
}

fn with_status(trial: Choice, book: Book, status: Status) -> Choice {
  var next = copy trial
  next[book] = status
  next
}

// Returns the points that the trial leaves unresolved, and that no undecided book could help.
fn Search.helpless(edit self, trial: Choice, points: [Point]) -> List<Point> {
  helpers = @first_helpers(trial, points)
  points.filter(point => not @network.is_resolved(point) and helpers[point] is none)
}

// For each unresolved point, finds the nearest book along its chain that could help it, if there is
// one. No part of a chain is followed twice.
fn Search.first_helpers(edit self, trial: Choice, points: [Point]) -> Map<Point, Book?> {
  @suppose(trial)
  var helpers = Map<Point, Book?>()
  for start in points {
    var path: List<Point> = if @network.is_resolved(start) { [] } else { [start] }
    while path.last() is some(point) {
      is_known = @given_up.has(point) or helpers.get(point) is some(some(_))
      link = if is_known { Link {} } else { @link(trial, point) }
      if helpers.get_or_insert(point, link.books.first()) is some(book) {
        for above in path { helpers[above] = book }
        break
      }

      match link.blamed.first_where(other => helpers.get(other) is not some(none)) {
        some(next) => path.push(next)
        none => _ = path.pop()
      }
    }
  }

  helpers
}

// A shot's station, and then its backsight.
type Setup = List<Point>

// Returns none unless the point has the same reading whichever books are taken. Such a point is
// saved by saving its setup, so one search does for all the shots from there.
fn Search.only_setup(self, point: Point) -> Setup? {
  mentions = @network.mentions[point].filter(mention => mention.is_possible(@choice))
  first = try mentions.first()
  for mention in mentions {
    if mention.source != first.source { return none }
    if mention.undecided_book(@choice) is some(book) and @network.altered_points[book].has(point) {
      return none
    }
  }

  first.setup
}
