// Chooses which changed books to take, when taking them all would lose a point.
//
// Some changes are only safe together, such as those to each copy of a benchmark. So a book is
// tried along with the others that it turns out to need. A book that it doesn't need is left out of
// the trial, and so can't hold it up.
import ./books { Entry, Source }
import ./site { BookOffer, Shelf }
import ./survey { Survey }

// In general the search takes exponential time, so it gives up on a book after this many guesses.
const default_max_guesses = 100

// A changed book's index.
type Book = Int

type Status = undecided | taken | held
type Choice = List<Status>

// A trial is only safe if one of these undecided books is taken too. If there's none, it can't be.
type Need = List<Book>

type Version = unchanged | accepted(Book) | offered(Book)
data Mention { version: Version, source: read Source }

type Search {
  shelf: read Shelf,
  current: read Survey,
  changed: [BookOffer],
  max_guesses: Int,
  mentions: Map<Text, List<Mention>>,  // Each point's readings, in every version of every book.
  altered_points: List<Set<Text>>,     // The points whose readings each changed book would alter.
  choice: Choice,                      // The books that are taken so far are safe together.
  forfeited: Set<Text> = Set(),        // The points that closed books leave without a position.
  rescuing: Set<Text> = Set(),         // Those of them that a trial has to resolve after all.
}

// Returns books that are safe together, and all the closed ones unless those can wait. No set of
// the others could be added to them, unless finding it would take too many guesses. If two
// contradict each other, a closed one is taken before an open one, and otherwise the earlier one
// is.
pub fn choose(
  shelf: Shelf,
  current: Survey,
  changed: [BookOffer],
  max_guesses: Int = default_max_guesses,
  closed_can_wait: Bool = false,
) -> List<BookOffer> {
  claim every book in result { changed.has(book) }

  var search = Search {
    shelf,
    current,
    changed,
    max_guesses,
    mentions: index_mentions(shelf, changed),
    altered_points: changed.map(book => {
      altered_points(shelf.get(book.name) else [], book.offer.entries)
    }),
    choice: List.filled(changed.size, Status.undecided),
  }

  search.take_closed(closed_can_wait)

  // Guessing comes last, so that none is wasted on a book that's held for a reason of its own.
  while search.decides_any(guesses: 0) or search.decides_any(max_guesses) {}

  search.taken_books(search.choice)
}

fn index_mentions(shelf: Shelf, changed: [BookOffer]) -> Map<Text, List<Mention>> {
  var mentions = Map<Text, List<Mention>>(), versions = Map<Text, Version>()
  for book, each_book in changed {
    versions[each_book.name] = :accepted(book)
    for entry in each_book.offer.entries {
      if not entry.is_reading() { continue }
      mention = Mention { version: :offered(book), source: entry.source }
      mentions.get_or_insert(entry.point, []).push(mention)
    }
  }

  for name, entries in shelf {
    version = versions.get(name) else Version.unchanged
    for entry in entries {
      if not entry.is_reading() { continue }
      mentions.get_or_insert(entry.point, []).push(Mention { version, source: entry.source })
    }
  }

  mentions
}

fn altered_points(accepted: [Entry], offered: [Entry]) -> Set<Text> {
  (had, has) = (Set.of(accepted), Set.of(offered))
  Set.of(books.points_read(had.difference(has).union(has.difference(had)).keys()))
}

fn books_that_are(status: Status, choice: Choice) -> List<Book> {
  List.filled_by(choice.size, book => book).filter(book => choice[book] == status)
}

fn Search.taken_books(self, choice: Choice) -> List<BookOffer> {
  claim every book in result { @changed.has(book) }

  books_that_are(:taken, choice).map(book => @changed[book])
}

fn Search.survey(self, trial: Choice) -> Survey {
  Survey.of(site.with_books(@shelf, @taken_books(trial)))
}

fn Search.take_closed(edit self, can_wait: Bool) {
  closed =
    books_that_are(:undecided, @choice).filter(book => @changed[book].offer.arrival is :closed)
  if closed.is_empty() or @take_safely(closed, @max_guesses) is :safe(_) { return }
  if can_wait { @decide(closed, @max_guesses) } else { @take_despite_losses(closed) }
}

// The points that open books can save are saved before anything else is decided, or a half-synced
// book could break their chains unnoticed.
fn Search.take_despite_losses(edit self, closed: [Book]) {
  for book in closed { @choice[book] = :taken }
  @forfeited = @lost_positions(@choice)

  // Each rescue starts afresh, since the books that saved one point may be bad for the next.
  var best = copy @choice, beyond_rescue = Set<Text>(), failed_setups = Set<Setup>()
  for point in @current.resolved_points() {
    if not @forfeited.has(point) { continue }
    @rescuing.add(point)
    setup = @only_setup(point)
    var guesses_left = @max_guesses
    if not (setup is some(shared) and failed_setups.has(shared))
        and @has_usable_reading(point, beyond_rescue)
        and @complete(@choice, [], edit guesses_left) is :safe(choice) {
      (best, @forfeited) = (choice, @lost_positions(choice))
    } else {
      _ = @rescuing.swap_remove(point)
      beyond_rescue.add(point)
      if setup is some(failed) { failed_setups.add(failed) }
    }
  }

  (@choice, @rescuing) = (best, Set())
}

fn Search.lost_positions(self, trial: Choice) -> Set<Text> {
  after = @survey(trial)
  Set.of(@current.resolved_points().filter(point => after.position(point) is none))
}

// This saves a trial for each point that hangs from one that's lost for good.
fn Search.has_usable_reading(self, point: Str, lost: Set<Text>) -> Bool {
  @mentions[point].any(mention => {
    mention.is_possible(@choice)
      and not mention.source.relies_on().any(station => lost.has(station))
  })
}

// A shot's station, and then its backsight.
type Setup = List<Text>

// Returns none unless the point has the same reading whichever books are taken. Such a point is
// saved by saving its setup, so one search does for all the shots from there.
fn Search.only_setup(self, point: Str) -> Setup? {
  mentions = @mentions[point].filter(mention => mention.is_possible(@choice))
  source = (try mentions.first()).source
  for mention in mentions {
    if mention.source != source { return none }
    if mention.undecided_book(@choice) is some(book) and @altered_points[book].has(point) {
      return none
    }
  }

  source.relies_on()
}

fn Search.decides_any(edit self, guesses: Int) -> Bool {
  undecided = books_that_are(:undecided, @choice)
  @decide(undecided, guesses)
  undecided.any(book => @choice[book] != :undecided)
}

// Tries the books together, and splits them in half if that fails. So the positions are only worked
// out a few times for each book that's held.
fn Search.decide(edit self, candidates: [Book], guesses: Int) {
  group = candidates.filter(book => @choice[book] == :undecided)
  if group.is_empty() { return }

  match @take_safely(group, if group.size == 1 { guesses } else { 0 }) {
    :safe(_) => {}
    _ if group.size > 1 => {
      half = group.size / 2
      @decide(group[..half], guesses)
      @decide(group[half..], guesses)
    }
    :impossible => @choice[group[0]] = :held
    :out_of_guesses => {}
  }
}

type Outcome = safe(Choice) | impossible | out_of_guesses

fn Search.take_safely(edit self, group: [Book], guesses: Int) -> Outcome {
  var guesses_left = guesses
  outcome = @complete(@choice, group, edit guesses_left)
  if outcome is :safe(choice) { @choice = choice }
  outcome
}

// Adds the group to the trial, and then whichever books it takes to make that safe.
fn Search.complete(self, take trial: Choice, group: [Book], edit guesses_left: Int) -> Outcome {
  for book in group { trial[book] = :taken }

  loop {
    needs = @needs(trial)
    narrowest = needs.min_by(need => need.size) else return :safe(trial)
    if narrowest.size != 1 { return @guess(trial, narrowest, edit guesses_left) }
    for need in needs {
      if need is [book] { trial[book] = :taken }
    }
  }
}

fn Search.guess(self, take trial: Choice, need: Need, edit guesses_left: Int) -> Outcome {
  for book in need {
    if guesses_left == 0 { return :out_of_guesses }
    guesses_left -= 1
    outcome = @complete(trial, [book], edit guesses_left)
    if outcome is not :impossible { return outcome }
    trial[book] = :held
  }

  :impossible
}

// Returns some of what the trial needs, and nothing only if it's safe.
fn Search.needs(self, trial: Choice) -> List<Need> {
  var points = copy @rescuing
  for book in books_that_are(:taken, trial) {
    if @choice[book] != :taken { points.add_all(@altered_points[book]) }
  }

  evident = @evident_needs(trial, points.keys())
  if not evident.is_empty() { return evident }

  after = @survey(trial)
  lost = @current.resolved_points()
      .first_where(point => after.position(point) is none and @must_resolve(point))
    else return []
  root = after.cause(lost).point
  [@chain_need(trial, after, if @must_resolve(root) { root } else { lost })]
}

fn Search.must_resolve(self, point: Str) -> Bool {
  @current.position(point) is not none and (not @forfeited.has(point) or @rescuing.has(point))
}

// Finds the missing and conflicting readings of these points, and of the new stations that they
// rely on. That takes no positions, so it's quick even if hundreds of books each need the next.
fn Search.evident_needs(self, trial: Choice, points: [Text]) -> List<Need> {
  var needs = List<Need>(), new_stations = Set<Text>()
  var due = points.filter(point => @current.has(point))
  while due.pop() is some(point) {
    mentions = @mentions.get(point) else []
    in_use = mentions.filter(mention => mention.is_in_use(trial))
    if in_use.is_empty() {
      needs.push(Set.of(mentions.filter_map(mention => mention.undecided_book(trial))).keys())
    }

    if not @must_resolve(point) and not new_stations.has(point) { continue }
    settled = in_use.first_where(mention => mention.undecided_book(trial) is none) else continue
    for rival in in_use {
      if rival.source == settled.source { continue }
      needs.push([rival.undecided_book(trial) else return [[]]])
    }

    for station in settled.source.relies_on() {
      if not @must_resolve(station) and not new_stations.has(station) {
        new_stations.add(station)
        due.push(station)
      }
    }
  }

  needs
}

// A lost point stays lost until a reading changes on the way to where its chain goes wrong. If
// that's a shot that gives no position, then any reading that it rests on could be to blame, unless
// its station is its own backsight.
fn Search.chain_need(self, trial: Choice, after: Survey, lost: Str) -> Need {
  var need = Set<Book>(), chain = Set<Text>(), due: List<Text> = [lost]
  while due.pop() is some(point) {
    if chain.has(point) { continue }
    chain.add(point)
    mentions = @mentions.get(point) else []
    stations = mentions.first_where(mention => mention.is_in_use(trial))?.source.relies_on() else []

    // It's no help to take a book that measures the point from the same unresolved station.
    var no_help = Set<Version>()
    if stations.first_where(station => after.position(station) is none) is some(unresolved) {
      due.push(unresolved)
      for mention in mentions {
        if mention.source.relies_on().has(unresolved) { no_help.add(mention.version) }
      }
    } else if not (stations is [station, backsight] and station == backsight) {
      due.extend(stations)
    }

    for mention in mentions {
      book = mention.undecided_book(trial) else continue
      if @altered_points[book].has(point) and not no_help.has(:offered(book)) { need.add(book) }
    }
  }

  need.keys().sorted()
}

fn Mention.is_in_use(self, trial: Choice) -> Bool {
  match @version {
    :unchanged => true
    :accepted(book) => trial[book] != :taken
    :offered(book) => trial[book] == :taken
  }
}

fn Mention.is_possible(self, trial: Choice) -> Bool {
  @is_in_use(trial) or @undecided_book(trial) is not none
}

// Returns the book that could still be taken, to add this reading or to replace it.
fn Mention.undecided_book(self, trial: Choice) -> Book? {
  match @version {
    :accepted(book) | :offered(book) if trial[book] == :undecided => book
    else => none
  }
}
