// The readings in every version of every book, and the positions that any choice of versions gives.
//
// A search tries many choices that differ by a book or two. So points go by number, and only those
// that rest on a changed reading are worked out again.
import ./books { Entry, Shelf, Source }
import ./grid { Position }
import ./survey { Cause, Survey }
import ./versions { BookOffer }

// A changed book's index.
pub type Book = Int

// The points that had a position before the sync come first, each after its setup. Then come the
// others that had a reading, and the new ones come last.
pub type Point = Int

pub type Status = undecided | taken | held
pub type Choice = List<Status>

pub type Version = unchanged | accepted(Book) | offered(Book)

// A reading in one version of a book. `line` is its place among that version's entries, and `setup`
// is its station and then its backsight.
pub data Mention { version: Version, book: Str, line: Int, source: read Source, setup: List<Point> }

pub type Network {
  names: List<Text> = [],
  numbers: Map<Text, Point> = Map(),
  first_unresolved: Point = 0,
  first_new: Point = 0,
  pub readonly mentions: List<List<Mention>> = [],  // Each point's readings.
  pub readonly dependents: List<List<Point>> = [],  // The points that any version shoots from each.
  pub readonly altered_points: List<Set<Point>> = [],  // Those whose readings each book alters.

  supposed: Choice,         // The choice that the next two are for.
  agreed: List<Int?> = [],  // Each point's first mention in use, if the others agree.
  positions: List<Position?> = [],
}

pub fn Network.new(shelf: Shelf, current: Survey, changed: [BookOffer]) -> Network {
  var network = Network { supposed: List.filled(changed.size, Status.undecided) }
  for name in current.resolved_points() {
    point = network.number(name)
    network.positions[point] = current.position(name)
  }

  network.first_unresolved = network.names.size
  for name in current.points() { _ = network.number(name) }
  network.first_new = network.names.size

  var changed_books = Map<Text, Version>()
  for book, each_book in changed {
    changed_books[each_book.name] = :accepted(book)
    network.add(:offered(book), each_book.name, each_book.offer.entries)
  }

  for name, entries in shelf {
    network.add(changed_books.get(name) else Version.unchanged, name, entries)
  }

  for book in changed {
    altered = altered_points(versions.accepted(shelf, book.name), book.offer.entries)
    network.altered_points.push(Set.of(altered.map(name => network.numbers[name])))
  }

  network.agreed = List.filled_by(network.mentions.size, point => network.find_agreed(point))
  network
}

fn Network.number(edit self, name: Str) -> Point {
  if @numbers.get(name) is some(point) { return point }
  @numbers[name] = @mentions.size
  @names.push(name)
  @mentions.push([])
  @dependents.push([])
  @positions.push(none)
  @mentions.size - 1
}

pub fn Network.name(self, point: Point) -> Str { @names[point] }

pub fn Network.point(self, name: Str) -> Point { @numbers[name] }

// These two are about the books that are in use, whatever has been supposed since.
pub fn Network.had_position(self, point: Point) -> Bool { point < @first_unresolved }

pub fn Network.had_reading(self, point: Point) -> Bool { point < @first_new }

fn Network.add(edit self, version: Version, book: Str, entries: [Entry]) {
  from book, entries

  for line, entry in entries {
    if not entry.is_reading() { continue }
    point = @number(entry.point)
    setup = entry.source.relies_on().map(name => @number(name))
    for station in setup { @dependents[station].push(point) }
    @mentions[point].push(Mention { version, book, line, source: entry.source, setup })
  }
}

fn altered_points(accepted: [Entry], offered: [Entry]) -> List<Text> {
  (had, has) = (Set.of(accepted), Set.of(offered))
  books.points_read(had.difference(has).union(has.difference(had)).keys())
}

// Works out the positions with the books that the trial takes. Returns the points that have lost
// theirs since the last call.
pub fn Network.suppose(edit self, trial: Choice) -> List<Point> {
  before = replace(edit @supposed, copy trial)
  var stale = List<Point>()
  for book, status in trial {
    if (status == :taken) == (before[book] == :taken) { continue }
    for point in @altered_points[book] {
      agreed = @find_agreed(point)
      if not @are_same(point, agreed, @agreed[point]) { stale.push(point) }
      @agreed[point] = agreed
    }
  }

  cleared = @clear(stale)
  @locate_all(stale + cleared)
  cleared.filter(point => @positions[point] is none)
}

fn Network.find_agreed(self, point: Point) -> Int? {
  mentions = @mentions[point]
  first = try mentions.find_where(mention => mention.is_in_use(@supposed))
  is_disputed = mentions[first + 1..].any(mention => {
    mention.is_in_use(@supposed) and mention.source != mentions[first].source
  })

  if is_disputed { none } else { first }
}

fn Network.are_same(self, point: Point, one: Int?, other: Int?) -> Bool {
  (some(first), some(second)) = (one, other) else return one == other
  @mentions[point][first].source == @mentions[point][second].source
}

// Takes away the positions of these points and all that rest on them, and returns those that had
// one.
fn Network.clear(edit self, take due: List<Point>) -> List<Point> {
  var cleared = List<Point>()
  while due.pop() is some(point) {
    if @positions[point].take() is none { continue }
    cleared.push(point)
    for other in @dependents[point] {
      if @reading(other) is some(reading) and reading.setup.has(point) { due.push(other) }
    }
  }

  cleared
}

// A point that can't be located yet is tried again once its station or its backsight has been.
fn Network.locate_all(edit self, take due: List<Point>) {
  while due.pop() is some(point) {
    if @is_resolved(point) { continue }
    @positions[point] = (@locate(point) catch _ { none }) else continue
    due.extend(@dependents[point])
  }
}

fn Network.locate(self, point: Point) -> Position? {
  reading = try @reading(point)
  match reading.source {
    :known(position) => position
    :shot(shot) => {
      station = try @positions[reading.setup[0]]
      backsight: Position? = if reading.setup is [_, name] { try @positions[name] } else { none }
      grid.shoot(station, backsight, shot.angle, shot.distance)
    }
    :check(_) => panic("a check defines no point")
  }
}

// Returns none if the point has no reading in use, or is in dispute.
pub fn Network.reading(self, point: Point) -> read Mention? { @mentions[point][try @agreed[point]] }

pub fn Network.is_resolved(self, point: Point) -> Bool { @positions[point] is not none }

// Returns the station or the backsight that keeps the point from having a position, if either does.
pub fn Network.weak_link(self, point: Point) -> Point? {
  (try @reading(point)).setup.first_where(station => not @is_resolved(station))
}

// Follows an unresolved point's chain. The last point is where it goes wrong, or closes a loop.
pub fn Network.broken_chain(self, lost: Point) -> List<Point> {
  var chain = Set<Point>(), next: Point? = lost
  while next is some(point) and not chain.has(point) {
    chain.add(point)
    next = @weak_link(point)
  }

  chain.keys()
}

// Says why a point has no position, just as a survey would.
pub fn Network.cause(self, lost: Point) -> Cause {
  root = @root(lost)
  point = @names[root]
  if @weak_link(root) is not none {
    return Cause { point: @names[@loop_entry(root)], fault: :looped }
  }

  in_use = @readings_in_use(root)
  first = in_use.first() else return Cause { point, fault: :missing }
  if in_use.first_where(mention => mention.source != first.source) is some(rival) {
    return Cause { point, fault: :conflict(first.book, rival.book) }
  }

  _ = @locate(root) catch misfire { return Cause { point, fault: :misfire(misfire) } }
  panic("every point that can be located has been")
}

pub fn Network.root(self, lost: Point) -> Point { @broken_chain(lost).last() else lost }

// They're in the order of their books' names, and then of their lines.
fn Network.readings_in_use(self, point: Point) -> List<Mention> {
  @mentions[point]
    .filter(mention => mention.is_in_use(@supposed))
    .sorted_by(mention => (mention.book, mention.line))
}

// A survey names a loop after the point where it's reached from the first line that leads there.
fn Network.loop_entry(self, on_loop: Point) -> Point {
  var leading = Set<Point>(), due: List<Point> = [on_loop]
  while due.pop() is some(point) {
    if leading.has(point) { continue }
    leading.add(point)
    due += @dependents[point].filter(other => @weak_link(other) == point)
  }

  first = leading.keys().min_by(point => {
    mention = @readings_in_use(point)[0]
    (mention.book, mention.line)
  }) else on_loop

  @weak_link(@root(first)) else panic("it leads to the loop")
}

pub fn Mention.is_in_use(self, trial: Choice) -> Bool {
  match @version {
    :unchanged => true
    :accepted(book) => trial[book] != :taken
    :offered(book) => trial[book] == :taken
  }
}

pub fn Mention.is_possible(self, trial: Choice) -> Bool {
  @is_in_use(trial) or @undecided_book(trial) is not none
}

// Returns the book that could still be taken, to add this reading or to replace it.
pub fn Mention.undecided_book(self, trial: Choice) -> Book? {
  match @version {
    :accepted(book) | :offered(book) if trial[book] == :undecided => book
    else => none
  }
}
