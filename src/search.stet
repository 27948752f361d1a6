// Looks for the other books that a trial needs, if it's to lose no point.
//
// Some changes are only safe together, such as those to each copy of a benchmark. So a book is
// tried along with the others that it turns out to need. A book that it doesn't need is left out of
// the trial, and so can't hold it up.
import ./network { Book, Choice, Network, Point, Status, Version }

pub type Search {
  pub readonly network: Network,
  pub readonly max_guesses: Int,
  pub choice: Choice,                     // The books that are taken so far are safe together.
  pub readonly must_resolve: List<Bool>,  // Says which points a safe trial gives a position.
  unresolved: List<Point> = [],           // Those of them that have none in the latest trial.
}

// One attempt to make a trial safe, through all of its guesses.
pub data Attempt {
  guesses_left: Int,
  // Points that must be resolved, and that the choice so far leaves lost.
  wanted: List<Point> = [],
  tried: Set<Book> = Set(),  // The books that it has added to a trial, in that order.
}

pub type Outcome = safe(Choice) | impossible | out_of_guesses

// A trial is only safe if one of these undecided books is taken too. If there's none, it can't be.
pub type Need = List<Book>

pub fn Search.new(take network: Network, max_guesses: Int) -> Search {
  Search {
    max_guesses,
    choice: List.filled(network.altered_points.size, Status.undecided),
    must_resolve: List.filled_by(network.mentions.size, point => network.had_position(point)),
    network,
  }
}

pub fn books_that_are(status: Status, choice: Choice) -> List<Book> {
  List.filled_by(choice.size, book => book).filter(book => choice[book] == status)
}

pub fn Search.suppose(edit self, trial: Choice) {
  @unresolved += @network.suppose(trial)
  @unresolved.retain(point => @must_resolve[point] and not @network.is_resolved(point))
}

// Takes the books even if that's unsafe. Returns the points that lose their positions, each after
// its old setup. A safe trial no longer has to resolve those.
pub fn Search.force(edit self, group: [Book]) -> List<Point> {
  for book in group { @choice[book] = :taken }
  @suppose(@choice)
  lost = @unresolved.sorted()
  for point in lost { @must_resolve[point] = false }
  lost
}

pub fn Search.set_must_resolve(edit self, point: Point, must_resolve: Bool) {
  @must_resolve[point] = must_resolve
  if must_resolve and not @network.is_resolved(point) { @unresolved.push(point) }
}

// Adds the group to the trial, and then whichever books it takes to make that safe.
pub fn Search.complete(
  edit self,
  take trial: Choice,
  group: [Book],
  edit attempt: Attempt,
) -> Outcome {
  for book in group { trial[book] = :taken }

  need = @settle(edit trial, @choice, edit attempt) else return :safe(trial)
  @guess(trial, need, edit attempt)
}

// Adds the books that the trial can't do without. Returns none if it's then safe, and otherwise the
// need that leaves the fewest to guess from. The books that its parent takes have been looked
// through already.
pub fn Search.settle(
  edit self,
  edit trial: Choice,
  parent: Choice,
  edit attempt: Attempt,
) -> Need? {
  loop {
    added = books_that_are(:taken, trial).filter(book => parent[book] != :taken)
    attempt.tried.extend(added)
    needs = @needs(trial, added, attempt.wanted)
    narrowest = try needs.min_by(need => need.size)
    if narrowest.size != 1 { return narrowest }
    for need in needs {
      if need is [book] { trial[book] = :taken }
    }
  }
}

fn Search.guess(edit self, take trial: Choice, need: Need, edit attempt: Attempt) -> Outcome {
  for book in need {
    if attempt.guesses_left == 0 { return :out_of_guesses }
    attempt.guesses_left -= 1
    outcome = @complete(trial, [book], edit attempt)
    if outcome is not :impossible { return outcome }
    trial[book] = :held
  }

  :impossible
}

// Returns some of what a trial needs now that it has the added books, and nothing only if it's
// safe.
pub fn Search.needs(edit self, trial: Choice, added: [Book], wanted: [Point]) -> List<Need> {
  var points = Set.of(wanted)
  for book in added { points.add_all(@network.altered_points[book]) }

  evident = @evident_needs(trial, points.keys())
  if not evident.is_empty() { return evident }

  @suppose(trial)
  lost = @unresolved.min() else return []
  root = @network.root(lost)
  [@chain_need(trial, if @must_resolve[root] { root } else { lost })]
}

// Finds the missing and conflicting readings of these points, and of the new stations that they
// rely on. That takes no positions, so it's quick even if hundreds of books each need the next. It
// can't be left out, since nothing else sees an unresolved point being withdrawn.
fn Search.evident_needs(self, trial: Choice, points: [Point]) -> List<Need> {
  var needs = List<Need>(), new_stations = Set<Point>()
  var due = points.filter(point => @network.had_reading(point))
  while due.pop() is some(point) {
    mentions = @network.mentions[point]
    in_use = mentions.filter(mention => mention.is_in_use(trial))
    if in_use.is_empty() {
      needs.push(Set.of(mentions.filter_map(mention => mention.undecided_book(trial))).keys())
    }

    if not @must_resolve[point] and not new_stations.has(point) { continue }
    settled = in_use.first_where(mention => mention.undecided_book(trial) is none) else continue
    for rival in in_use {
      if rival.source == settled.source { continue }
      needs.push([rival.undecided_book(trial) else return [[]]])
    }

    for station in settled.setup {
      if not @must_resolve[station] and not new_stations.has(station) {
        new_stations.add(station)
        due.push(station)
      }
    }
  }

  needs
}

// A lost point stays lost until a reading changes on the way to where its chain goes wrong.
fn Search.chain_need(self, trial: Choice, lost: Point) -> Need {
  var need = Set<Book>(), chain = Set<Point>(), due: List<Point> = [lost]
  while due.pop() is some(point) {
    if chain.has(point) { continue }
    chain.add(point)
    link = @link(trial, point)
    need.extend(link.books)
    due.extend(link.blamed)
  }

  need.keys().sorted()
}

// The books that could mend a point's own reading, and the points that could be to blame instead.
pub data Link { books: List<Book> = [], blamed: List<Point> = [] }

// If a shot gives no position, then any reading that it rests on could be to blame, unless its
// station is its own backsight.
pub fn Search.link(self, trial: Choice, point: Point) -> Link {
  mentions = @network.mentions[point]
  setup = @network.reading(point)?.setup else []
  var link = Link {}

  // It's no help to take a book that measures the point from the same unresolved station.
  var no_help = Set<Version>()
  if @network.weak_link(point) is some(unresolved) {
    link.blamed.push(unresolved)
    for mention in mentions {
      if mention.setup.has(unresolved) { no_help.add(mention.version) }
    }
  } else if not (setup is [station, backsight] and station == backsight) {
    link.blamed.extend(setup)
  }

  for mention in mentions {
    book = mention.undecided_book(trial) else continue
    if @network.altered_points[book].has(point) and not no_help.has(:offered(book)) {
      link.books.push(book)
    }
  }

  link
}
