// Chooses which changed books to take, when taking them all would lose a point.
//
// Some changes are only safe together, such as those to each copy of a benchmark. So a book is
// tried along with the others that it turns out to need. A book that it doesn't need is left out of
// the trial, and so can't hold it up.
import ./network { Book, Choice, Network, Point, Status, Version }
import ./site { BookOffer, Shelf }
import ./survey { Survey }

// In general the search takes exponential time, so it gives up on a book after this many guesses.
const default_max_guesses = 100

// A trial is only safe if one of these undecided books is taken too. If there's none, it can't be.
type Need = List<Book>

type Search {
  changed: [BookOffer],
  max_guesses: Int,
  network: Network,
  old_count: Int,                // How many of the network's points are there now.
  choice: Choice,                // The books that are taken so far are safe together.
  must_resolve: List<Bool>,      // Says which points a safe trial gives a position.
  rescuing: List<Point> = [],    // Those of them that closed books lose, but a trial has to save.
  unresolved: List<Point> = [],  // Those of them that have none in the latest trial.
}

// Returns books that are safe together, and all the closed ones unless those can wait. No set of
// the others could be added to them, unless finding it would take too many guesses. If two
// contradict each other, a closed one is taken before an open one, and otherwise the earlier one
// is.
pub fn choose(
  shelf: Shelf,
  current: Survey,
  changed: [BookOffer],
  max_guesses: Int = default_max_guesses,
  closed_can_wait: Bool = false,
) -> List<BookOffer> {
  claim every book in result { changed.has(book) }

  network = Network.new(shelf, current, changed)
  resolved_count = current.resolved_points().size
  var search = Search {
    changed,
    max_guesses,
    old_count: current.points().size,
    choice: List.filled(changed.size, Status.undecided),
    must_resolve: List.filled_by(network.mentions.size, point => point < resolved_count),
    network,
  }

  search.take_closed(closed_can_wait)

  // Guessing comes last, so that none is wasted on a book that's held for a reason of its own.
  while search.decides_any(guesses: 0) or search.decides_any(max_guesses) {}

  search.taken_books(search.choice)
}

fn books_that_are(status: Status, choice: Choice) -> List<Book> {
  List.filled_by(choice.size, book => book).filter(book => choice[book] == status)
}

fn Search.taken_books(self, choice: Choice) -> List<BookOffer> {
  claim every book in result { @changed.has(book) }

  books_that_are(:taken, choice).map(book => @changed[book])
}

fn Search.suppose(edit self, trial: Choice) {
  @unresolved += @network.suppose(trial)
  @unresolved.retain(point => @must_resolve[point] and not @network.is_resolved(point))
}

fn Search.take_closed(edit self, can_wait: Bool) {
  closed =
    books_that_are(:undecided, @choice).filter(book => @changed[book].offer.arrival is :closed)
  if closed.is_empty() or @take_safely(closed, @max_guesses) is :safe(_) { return }
  if can_wait { @decide(closed, @max_guesses) } else { @take_despite_losses(closed) }
}

// The points that open books can save are saved before anything else is decided, or a half-synced
// book could break their chains unnoticed.
fn Search.take_despite_losses(edit self, closed: [Book]) {
  for book in closed { @choice[book] = :taken }
  @suppose(@choice)
  forfeited = @unresolved.sorted()
  for point in forfeited { @must_resolve[point] = false }

  // Each rescue starts afresh, since the books that saved one point may be bad for the next.
  var best = copy @choice, beyond_rescue = Set<Point>(), failed_setups = Set<Setup>()
  for point in forfeited {
    if @must_resolve[point] { continue }
    @rescuing.push(point)
    @unresolved.push(point)
    @must_resolve[point] = true
    setup = @only_setup(point)
    var guesses_left = @max_guesses
    if not (setup is some(shared) and failed_setups.has(shared))
        and @has_usable_reading(point, beyond_rescue)
        and @complete(@choice, [], edit guesses_left) is :safe(choice) {
      best = choice
      for other in forfeited { @must_resolve[other] = @network.is_resolved(other) }
    } else {
      _ = @rescuing.pop()
      @must_resolve[point] = false
      beyond_rescue.add(point)
      if setup is some(failed) { failed_setups.add(failed) }
    }
  }

  (@choice, @rescuing) = (best, [])
}

// This saves a trial for each point that hangs from one that's lost for good.
fn Search.has_usable_reading(self, point: Point, lost: Set<Point>) -> Bool {
  @network.mentions[point].any(mention => {
    mention.is_possible(@choice) and not mention.setup.any(station => lost.has(station))
  })
}

// A shot's station, and then its backsight.
type Setup = List<Point>

// Returns none unless the point has the same reading whichever books are taken. Such a point is
// saved by saving its setup, so one search does for all the shots from there.
fn Search.only_setup(self, point: Point) -> Setup? {
  mentions = @network.mentions[point].filter(mention => mention.is_possible(@choice))
  first = try mentions.first()
  for mention in mentions {
    if mention.source != first.source { return none }
    if mention.undecided_book(@choice) is some(book) and @network.altered_points[book].has(point) {
      return none
    }
  }

  first.setup
}

fn Search.decides_any(edit self, guesses: Int) -> Bool {
  undecided = books_that_are(:undecided, @choice)
  @decide(undecided, guesses)
  undecided.any(book => @choice[book] != :undecided)
}

// Tries the books together, and splits them in half if that fails. So the positions are only worked
// out a few times for each book that's held.
fn Search.decide(edit self, candidates: [Book], guesses: Int) {
  group = candidates.filter(book => @choice[book] == :undecided)
  if group.is_empty() { return }

  match @take_safely(group, if group.size == 1 { guesses } else { 0 }) {
    :safe(_) => {}
    _ if group.size > 1 => {
      half = group.size / 2
      @decide(group[..half], guesses)
      @decide(group[half..], guesses)
    }
    :impossible => @choice[group[0]] = :held
    :out_of_guesses => {}
  }
}

type Outcome = safe(Choice) | impossible | out_of_guesses

fn Search.take_safely(edit self, group: [Book], guesses: Int) -> Outcome {
  var guesses_left = guesses
  outcome = @complete(@choice, group, edit guesses_left)
  if outcome is :safe(choice) { @choice = choice }
  outcome
}

// Adds the group to the trial, and then whichever books it takes to make that safe.
fn Search.complete(
  edit self,
  take trial: Choice,
  group: [Book],
  edit guesses_left: Int,
) -> Outcome {
  for book in group { trial[book] = :taken }

  loop {
    needs = @needs(trial)
    narrowest = needs.min_by(need => need.size) else return :safe(trial)
    if narrowest.size != 1 { return @guess(trial, narrowest, edit guesses_left) }
    for need in needs {
      if need is [book] { trial[book] = :taken }
    }
  }
}

fn Search.guess(edit self, take trial: Choice, need: Need, edit guesses_left: Int) -> Outcome {
  for book in need {
    if guesses_left == 0 { return :out_of_guesses }
    guesses_left -= 1
    outcome = @complete(trial, [book], edit guesses_left)
    if outcome is not :impossible { return outcome }
    trial[book] = :held
  }

  :impossible
}

// Returns some of what the trial needs, and nothing only if it's safe.
fn Search.needs(edit self, trial: Choice) -> List<Need> {
  var points = Set.of(@rescuing)
  for book in books_that_are(:taken, trial) {
    if @choice[book] != :taken { points.add_all(@network.altered_points[book]) }
  }

  evident = @evident_needs(trial, points.keys())
  if not evident.is_empty() { return evident }

  @suppose(trial)
  lost = @unresolved.min() else return []
  root = @network.broken_chain(lost).last() else lost
  [@chain_need(trial, if @must_resolve[root] { root } else { lost })]
}

// Finds the missing and conflicting readings of these points, and of the new stations that they
// rely on. That takes no positions, so it's quick even if hundreds of books each need the next.
fn Search.evident_needs(self, trial: Choice, points: [Point]) -> List<Need> {
  var needs = List<Need>(), new_stations = Set<Point>()
  var due = points.filter(point => point < @old_count)
  while due.pop() is some(point) {
    mentions = @network.mentions[point]
    in_use = mentions.filter(mention => mention.is_in_use(trial))
    if in_use.is_empty() {
      needs.push(Set.of(mentions.filter_map(mention => mention.undecided_book(trial))).keys())
    }

    if not @must_resolve[point] and not new_stations.has(point) { continue }
    settled = in_use.first_where(mention => mention.undecided_book(trial) is none) else continue
    for rival in in_use {
      if rival.source == settled.source { continue }
      needs.push([rival.undecided_book(trial) else return [[]]])
    }

    for station in settled.setup {
      if not @must_resolve[station] and not new_stations.has(station) {
        new_stations.add(station)
        due.push(station)
      }
    }
  }

  needs
}

// A lost point stays lost until a reading changes on the way to where its chain goes wrong. If
// that's a shot that gives no position, then any reading that it rests on could be to blame, unless
// its station is its own backsight.
fn Search.chain_need(self, trial: Choice, lost: Point) -> Need {
  var need = Set<Book>(), chain = Set<Point>(), due: List<Point> = [lost]
  while due.pop() is some(point) {
    if chain.has(point) { continue }
    chain.add(point)
    mentions = @network.mentions[point]
    stations = mentions.first_where(mention => mention.is_in_use(trial))?.setup else []

    // It's no help to take a book that measures the point from the same unresolved station.
    var no_help = Set<Version>()
    if stations.first_where(station => not @network.is_resolved(station)) is some(unresolved) {
      due.push(unresolved)
      for mention in mentions {
        if mention.setup.has(unresolved) { no_help.add(mention.version) }
      }
    } else if not (stations is [station, backsight] and station == backsight) {
      due.extend(stations)
    }

    for mention in mentions {
      book = mention.undecided_book(trial) else continue
      if @network.altered_points[book].has(point) and not no_help.has(:offered(book)) {
        need.add(book)
      }
    }
  }

  need.keys().sorted()
}
