// Chooses which changed books to take, when taking them all would lose a point.
//
// Some changes are only safe together, such as those to each copy of a benchmark. So a book is
// tried along with the others that it turns out to need. A book that it doesn't need is left out of
// the trial, and so can't hold it up.
part rescues

import ./books { Shelf }
import ./network { Book, Choice, Network, Point, Status, Version }
import ./survey { Survey }
import ./versions { BookOffer }

// In general the search takes exponential time, so it gives up on a book after this many guesses.
const default_max_guesses = 100

// A trial is only safe if one of these undecided books is taken too. If there's none, it can't be.
type Need = List<Book>

type Search {
  changed: [BookOffer],
  max_guesses: Int,
  network: Network,
  choice: Choice,                // The books that are taken so far are safe together.
  must_resolve: List<Bool>,      // Says which points a safe trial gives a position.
  rescuing: List<Point> = [],    // Those of them that closed books lose, but a trial has to save.
  unresolved: List<Point> = [],  // Those of them that have none in the latest trial.
  given_up: Set<Point> = Set(),  // The points that no safe trial resolves.
  tried: Set<Book> = Set(),      // The books that the latest rescue has tried, in that order.
  sifted: Set<Book> = Set(),     // Those whose points have been sifted since a rescue succeeded.
}

// Returns books that are safe together, and all the closed ones unless those can wait. No set of
// the others could be added to them, unless finding it would take too many guesses. If two
// contradict each other, a closed one is taken before an open one, and otherwise the first is.
pub fn choose(
  shelf: Shelf,
  current: Survey,
  changed: [BookOffer],
  max_guesses: Int = default_max_guesses,
  closed_can_wait: Bool = false,
) -> List<BookOffer> {
  claim every book in result { changed.has(book) }

  network = Network.new(shelf, current, changed)
  var search = Search {
    changed,
    max_guesses,
    choice: List.filled(changed.size, Status.undecided),
    must_resolve: List.filled_by(network.mentions.size, point => network.had_position(point)),
    network,
  }

  search.take_closed(closed_can_wait)

  // Guessing comes last, so that none is wasted on a book that's held for a reason of its own.
  while search.decides_any(guesses: 0) or search.decides_any(max_guesses) {}

  search.taken_books(search.choice)
}

fn books_that_are(status: Status, choice: Choice) -> List<Book> {
  List.filled_by(choice.size, book => book).filter(book => choice[book] == status)
}

fn Search.taken_books(self, choice: Choice) -> List<BookOffer> {
  claim every book in result { @changed.has(book) }

  books_that_are(:taken, choice).map(book => @changed[book])
}

fn Search.suppose(edit self, trial: Choice) {
  @unresolved += @network.suppose(trial)
  @unresolved.retain(point => @must_resolve[point] and not @network.is_resolved(point))
}

fn Search.take_closed(edit self, can_wait: Bool) {
  closed =
    books_that_are(:undecided, @choice).filter(book => @changed[book].offer.arrival is :closed)
  if closed.is_empty() or @take_safely(closed, @max_guesses) is :safe(_) { return }
  if can_wait { @decide(closed, @max_guesses) } else { @take_despite_losses(closed) }
}

fn Search.decides_any(edit self, guesses: Int) -> Bool {
  undecided = books_that_are(:undecided, @choice)
  @decide(undecided, guesses)
  undecided.any(book => @choice[book] != :undecided)
}

// Tries the books together, and splits them in half if that fails. So the positions are only worked
// out a few times for each book that's held.
fn Search.decide(edit self, candidates: [Book], guesses: Int) {
  group = candidates.filter(book => @choice[book] == :undecided)
  if group.is_empty() { return }

  match @take_safely(group, if group.size == 1 { guesses } else { 0 }) {
    :safe(_) => {}
    _ if group.size > 1 => {
      half = group.size / 2
      @decide(group[..half], guesses)
      @decide(group[half..], guesses)
    }
    :impossible => @choice[group[0]] = :held
    :out_of_guesses => {}
  }
}

type Outcome = safe(Choice) | impossible | out_of_guesses

fn Search.take_safely(edit self, group: [Book], guesses: Int) -> Outcome {
  var guesses_left = guesses
  outcome = @complete(@choice, group, edit guesses_left)
  if outcome is :safe(choice) { @choice = choice }
  outcome
}

// Adds the group to the trial, and then whichever books it takes to make that safe.
fn Search.complete(
  edit self,
  take trial: Choice,
  group: [Book],
  edit guesses_left: Int,
) -> Outcome {
  for book in group { trial[book] = :taken }

  need = @settle(edit trial, @choice) else return :safe(trial)
  @guess(trial, need, edit guesses_left)
}

// Adds the books that the trial can't do without. Returns none if it's then safe, and otherwise the
// need that leaves the fewest to guess from.
fn Search.settle(edit self, edit trial: Choice, parent: Choice) -> Need? {
  loop {
    needs = @needs(trial, parent)
    narrowest = try needs.min_by(need => need.size)
    if narrowest.size != 1 { return narrowest }
    for need in needs {
      if need is [book] { trial[book] = :taken }
    }
  }
}

fn Search.guess(edit self, take trial: Choice, need: Need, edit guesses_left: Int) -> Outcome {
  for book in need {
    if guesses_left == 0 { return :out_of_guesses }
    guesses_left -= 1
    outcome = @complete(trial, [book], edit guesses_left)
    if outcome is not :impossible { return outcome }
    trial[book] = :held
  }

  :impossible
}

// Returns some of what the trial needs, and nothing only if it's safe. The books that its parent
// takes have been looked through already.
fn Search.needs(edit self, trial: Choice, parent: Choice) -> List<Need> {
  var points = Set.of(@rescuing)
  for book in books_that_are(:taken, trial) {
    if parent[book] == :taken { continue }
    @tried.add(book)
    points.add_all(@network.altered_points[book])
  }

  evident = @evident_needs(trial, points.keys())
  if not evident.is_empty() { return evident }

  @suppose(trial)
  lost = @unresolved.min() else return []
  root = @network.root(lost)
  [@chain_need(trial, if @must_resolve[root] { root } else { lost })]
}

// Finds the missing and conflicting readings of these points, and of the new stations that they
// rely on. That takes no positions, so it's quick even if hundreds of books each need the next.
fn Search.evident_needs(self, trial: Choice, points: [Point]) -> List<Need> {
  var needs = List<Need>(), new_stations = Set<Point>()
  var due = points.filter(point => @network.had_reading(point))
  while due.pop() is some(point) {
    mentions = @network.mentions[point]
    in_use = mentions.filter(mention => mention.is_in_use(trial))
    if in_use.is_empty() {
      needs.push(Set.of(mentions.filter_map(mention => mention.undecided_book(trial))).keys())
    }

    if not @must_resolve[point] and not new_stations.has(point) { continue }
    settled = in_use.first_where(mention => mention.undecided_book(trial) is none) else continue
    for rival in in_use {
      if rival.source == settled.source { continue }
      needs.push([rival.undecided_book(trial) else return [[]]])
    }

    for station in settled.setup {
      if not @must_resolve[station] and not new_stations.has(station) {
        new_stations.add(station)
        due.push(station)
      }
    }
  }

  needs
}

// A lost point stays lost until a reading changes on the way to where its chain goes wrong.
fn Search.chain_need(self, trial: Choice, lost: Point) -> Need {
  var need = Set<Book>(), chain = Set<Point>(), due: List<Point> = [lost]
  while due.pop() is some(point) {
    if chain.has(point) { continue }
    chain.add(point)
    link = @link(trial, point)
    need.extend(link.books)
    due.extend(link.blamed)
  }

  need.keys().sorted()
}

// The books that could mend a point's own reading, and the points that could be to blame instead.
data Link { books: List<Book> = [], blamed: List<Point> = [] }

// If a shot gives no position, then any reading that it rests on could be to blame, unless its
// station is its own backsight.
fn Search.link(self, trial: Choice, point: Point) -> Link {
  mentions = @network.mentions[point]
  setup = @network.reading(point)?.setup else []
  var link = Link {}

  // It's no help to take a book that measures the point from the same unresolved station.
  var no_help = Set<Version>()
  if @network.weak_link(point) is some(unresolved) {
    link.blamed.push(unresolved)
    for mention in mentions {
      if mention.setup.has(unresolved) { no_help.add(mention.version) }
    }
  } else if not (setup is [station, backsight] and station == backsight) {
    link.blamed.extend(setup)
  }

  for mention in mentions {
    book = mention.undecided_book(trial) else continue
    if @network.altered_points[book].has(point) and not no_help.has(:offered(book)) {
      link.books.push(book)
    }
  }

  link
}
