// Works out every point's position from the readings of all the books. Checks take no part.
import ./books { Entry, Shelf, Shot, Source }
import ./grid { Position }

// A point's reading, and the book that it's in. `rival` is a book, perhaps the same one, that has a
// different reading of the point.
data Definition { source: Source, book: Text, rival: Text? = none }

// `legs` is the number of shots in the longest chain from a known point.
data Fix { position: Position, legs: Int }

pub type Fault = missing | conflict(book: Text, rival: Text) | looped | misfire(grid.Misfire)

// What went wrong, and at which point of the chain.
pub data Cause { point: Text, fault: Fault }

pub type Survey {
  definitions: Map<Text, Definition>,
  fixes: Map<Text, Fix>,
  causes: Map<Text, Cause>,
}
  claim is_sound(@definitions, @fixes)
  claim is_in_order(@definitions, @fixes.keys())

// Every position follows from the point's only reading. A shot's station and backsight have
// positions too, with fewer legs, so the chain ends at known points and has no loop.
spec fn is_sound(definitions: Map<Text, Definition>, fixes: Map<Text, Fix>) -> Bool {
  every point, fix in fixes {
    definitions.get(point) is some(definition)
      and definition.rival is none
      and follows_from(fix, definition.source, fixes)
  }
}

spec fn follows_from(fix: Fix, source: Source, fixes: Map<Text, Fix>) -> Bool {
  match source {
    :known(position) => fix.position == position and fix.legs == 0
    :shot(shot) => {
      station = fixes.get(shot.station) else return false
      if not (0 <= station.legs < fix.legs) { return false }
      name = shot.backsight else return aim(shot, station.position, none) == :hit(fix.position)
      backsight = fixes.get(name) else return false
      backsight.legs < fix.legs
        and aim(shot, station.position, backsight.position) == :hit(fix.position)
    }
    :check(_) => false
  }
}

// No point comes before its station or its backsight.
spec fn is_in_order(definitions: Map<Text, Definition>, points: [Text]) -> Bool {
  every at in 0..points.size {
    every later in at..points.size { not is_shot_from(definitions, points[at], points[later]) }
  }
}

spec fn is_shot_from(definitions: Map<Text, Definition>, point: Text, base: Text) -> Bool {
  definitions.get(point)?.source is some(:shot(shot))
    and (shot.station == base or shot.backsight == base)
}

spec fn is_disputed(entry: Entry, shelf: Shelf) -> Bool {
  any _, book in shelf {
    any other in book {
      other.is_reading() and other.point == entry.point and other.source != entry.source
    }
  }
}

// Where a reading puts its point, given the positions of its station and its backsight.
spec fn worked_out(source: Source, fixes: Map<Text, Fix>) -> Position? {
  match source {
    :known(position) => position
    :shot(shot) => {
      station = fixes.get(shot.station)?.position else return none
      name = shot.backsight else return hit(aim(shot, station, none))
      backsight = fixes.get(name)?.position else return none
      hit(aim(shot, station, backsight))
    }
    :check(_) => none
  }
}

spec fn hit(outcome: Aim) -> Position? {
  if outcome is :hit(position) { position } else { none }
}

pub fn Survey.of(shelf: Shelf) -> Survey {
  // A point's position is never worked out from one reading while another says something else.
  claim every _, book in shelf {
    every entry in book { is_heeded(entry, result.definitions) }
  }

  claim comes_from(result.definitions, shelf)

  // The points are those that have a reading, and each one that can be resolved is.
  claim every point: Text {
    result.has(point) == (any _, book in shelf {
      any entry in book { entry.is_reading() and entry.point == point }
    }) and (result.has(point) or result.position(point) is none)
  }

  claim every _, book in shelf {
    every entry in book {
      if entry.is_reading() {
        result.position(entry.point)
          == if is_disputed(entry, shelf) { none } else { worked_out(entry.source, result.fixes) }
      }
    }
  }

  definitions = define_points(shelf)
  fixes = locate_all(definitions)
  prove every _, book in shelf {
    every entry in book {
      if entry.is_reading() {
        is_disputed(entry, shelf) == (definitions[entry.point].rival is not none)
      }
    }
  }

  causes = explain_all(definitions, fixes)
  Survey { definitions, fixes, causes }
}

// Returns the name of each point that has a reading, whether or not it's resolved.
pub fn Survey.points(self) -> List<Text> { @definitions.keys() }

// Each comes after its station and its backsight.
pub fn Survey.resolved_points(self) -> List<Text> {
  claim every point: Text { result.has(point) == (@position(point) is not none) }
  claim every at in 0..result.size {
    every later in at..result.size { not @is_shot_from(result[at], result[later]) }
  }

  @fixes.keys()
}

pub fn Survey.has(self, point: Str) -> Bool { @definitions.has(point) }

pub fn Survey.position(self, point: Str) -> Position? { @fixes.get(point)?.position }

// Returns a shot point's station, and then its backsight. A known point has neither.
pub fn Survey.setup(self, point: Str) -> List<Text> {
  claim every base: Text { result.has(base) == @is_shot_from(point, base) }

  @definitions.get(point)?.source.relies_on() else []
}

pub spec fn Survey.own_shot(self, point: Text) -> Shot? {
  if @definitions.get(point)?.source is some(:shot(shot)) { shot } else { none }
}

// `base` is the point's station or its backsight.
pub spec fn Survey.is_shot_from(self, point: Text, base: Text) -> Bool {
  is_shot_from(@definitions, point, base)
}

// The point is resolved, and is the other one or has a chain that passes through it.
pub spec fn Survey.rests_on(self, point: Text, other: Text) -> Bool {
  decreases @legs(point)
  claim if result {
    @position(point) is not none and @position(other) is not none
  }

  if @position(point) is none { return false }
  if point == other { return true }
  shot = @own_shot(point) else return false
  @rests_on(shot.station, other) or (shot.backsight is some(name) and @rests_on(name, other))
}

pub spec fn Survey.legs(self, point: Text) -> Int { @fixes.get(point)?.legs else 0 }

// Says why a point has no position.
pub fn Survey.cause(self, point: Str) -> Cause {
  require @position(point) is none

  if not @has(point) { return Cause { point, fault: :missing } }
  @causes.get(point) else panic("every unresolved point was given a cause")
}

// Says why a resolved point would lose its position to this entry, if another book disagrees.
pub fn Survey.dispute(self, book: Text, entry: Entry) -> Cause? {
  if not entry.is_reading() { return none }
  definition = try @definitions.get(entry.point)
  if not @fixes.has(entry.point) or definition.book == book or definition.source == entry.source {
    return none
  }

  Cause { point: entry.point, fault: :conflict(definition.book, book) }
}

// A disputed point does lose its position, once that book has the reading and the others are as
// they were.
pub proof fn dispute_unresolves(before: Shelf, after: Shelf, book: Text, entry: Entry) {
  claim if Survey.of(before) returns was
      and Survey.of(after) returns now
      and was.dispute(book, entry) is not none
      and (after.get(book) else []).has(entry)
      and every name: Text {
        name == book or (after.get(name) else []) == (before.get(name) else [])
      } {
    was.position(entry.point) is not none and now.position(entry.point) is none
  }
}

// The shot starts from one of these points or sights on one, or has its station as its backsight.
pub fn hangs_from(source: Source, points: Set<Text>) -> Bool {
  :shot(shot) = source else return false
  points.has(shot.station)
    or (shot.backsight is some(name) and (points.has(name) or name == shot.station))
}

// No reading of these points leads away from them, unless it's in dispute.
pub spec fn are_cut_off(points: Set<Text>, shelf: Shelf) -> Bool {
  every _, book in shelf {
    every entry in book {
      if entry.is_reading() and points.has(entry.point) {
        hangs_from(entry.source, points) or is_disputed(entry, shelf)
      }
    }
  }
}

pub proof fn cut_off_is_unresolved(shelf: Shelf, points: Set<Text>, point: Text) {
  require are_cut_off(points, shelf), points.has(point)
  claim if Survey.of(shelf) returns survey { survey.position(point) is none }

  if Survey.of(shelf) returns survey { has_no_start(survey, points, point) }
}

// A chain that stayed among these points would have no known point to start from.
proof fn has_no_start(survey: Survey, points: Set<Text>, point: Text) {
  require every other in points {
    survey.position(other) is none or hangs_from(survey.definitions[other].source, points)
  }

  decreases survey.legs(point)
  claim if points.has(point) { survey.position(point) is none }

  if survey.position(point) is not none and survey.own_shot(point) is some(shot) {
    has_no_start(survey, points, shot.station)
    if shot.backsight is some(name) { has_no_start(survey, points, name) }
  }
}

spec fn is_heeded(entry: Entry, definitions: Map<Text, Definition>) -> Bool {
  if not entry.is_reading() { return true }
  definitions.get(entry.point) is some(definition)
    and (definition.source == entry.source or definition.rival is not none)
}

spec fn comes_from(definitions: Map<Text, Definition>, shelf: Shelf) -> Bool {
  every point, definition in definitions {
    shelf.get(definition.book) is some(book) and any entry in book {
      entry.is_reading() and entry.point == point and entry.source == definition.source
    }
  }
}

// A point only has a rival if that book really has a different reading of it.
spec fn has_real_rivals(definitions: Map<Text, Definition>, shelf: Shelf) -> Bool {
  every point, definition in definitions {
    if definition.rival is some(rival) {
      shelf.get(rival) is some(book) and any entry in book {
        entry.is_reading() and entry.point == point and entry.source != definition.source
      }
    }
  }
}

fn define_points(shelf: Shelf) -> Map<Text, Definition> {
  claim every _, book in shelf {
    every entry in book { is_heeded(entry, result) }
  }

  claim comes_from(result, shelf) and has_real_rivals(result, shelf)

  var definitions = Map<Text, Definition>()
  names = shelf.keys().sorted()
  for done, book in names {
    invariant every name in names[..done] {
      every entry in shelf[name] { is_heeded(entry, definitions) }
    }

    for at, entry in shelf[book] {
      invariant comes_from(definitions, shelf) and has_real_rivals(definitions, shelf)
      invariant every name in names[..done] {
        every earlier in shelf[name] { is_heeded(earlier, definitions) }
      }

      invariant every earlier in shelf[book][..at] { is_heeded(earlier, definitions) }

      if not entry.is_reading() { continue }
      edit first = definitions.get_or_insert(entry.point, Definition { source: entry.source, book })
      if first.source != entry.source and first.rival is none { first.rival = book }
    }
  }

  definitions
}

// A point that can't be located yet is set aside until the one that it needs has been. So each is
// tried at most three times, however long the chains are and in whatever order they were written.
fn locate_all(definitions: Map<Text, Definition>) -> Map<Text, Fix> {
  claim is_sound(definitions, result) and is_in_order(definitions, result.keys())
  claim every point, definition in definitions {
    result.get(point)?.position
      == if definition.rival is none { worked_out(definition.source, result) } else { none }
  }

  var fixes = Map<Text, Fix>(), waiting = Map<Text, List<Text>>()
  var ready = definitions.keys().reversed()
  while ready.pop() is some(point) {
    invariant is_sound(definitions, fixes)
    invariant is_in_order(definitions, fixes.keys())
    invariant every name, definition in definitions {
      fixes.has(name) or ready.has(name) or is_set_aside(name, definition, fixes, waiting)
    }

    if fixes.has(point) { continue }
    match locate(definitions[point], fixes) {
      :located(fix) => {
        ready.append(waiting.swap_remove(point) else [])
        fixes[point] = fix
      }
      :needs(other) => waiting.get_or_insert(other, []).push(point)
      :failed(_) => {}
    }
  }

  fixes
}

// The point is waiting for one that it needs, or nothing could give it a position.
spec fn is_set_aside(
  point: Text,
  definition: Definition,
  fixes: Map<Text, Fix>,
  waiting: Map<Text, List<Text>>,
) -> Bool {
  if definition.rival is not none { return true }
  :shot(shot) = definition.source else return false
  if not fixes.has(shot.station) { return waits_for(shot.station, point, waiting) }
  if shot.backsight is some(name) and not fixes.has(name) { return waits_for(name, point, waiting) }
  worked_out(definition.source, fixes) is none
}

spec fn waits_for(needed: Text, point: Text, waiting: Map<Text, List<Text>>) -> Bool {
  waiting.get(needed) is some(points) and points.has(point)
}

type Attempt = located(Fix) | needs(Text) | failed(Fault)

fn locate(definition: Definition, fixes: Map<Text, Fix>) -> Attempt {
  if definition.rival is some(rival) { return :failed(:conflict(definition.book, rival)) }
  shot = match definition.source {
    :known(position) => return :located(Fix { position, legs: 0 })
    :shot(measured) => measured
    :check(_) => panic("a check defines no point")
  }

  station = fixes.get(shot.station) else return :needs(shot.station)
  var backsight: Position? = none, legs = station.legs
  if shot.backsight is some(name) {
    fix = fixes.get(name) else return :needs(name)
    (backsight, legs) = (fix.position, max(legs, fix.legs))
  }

  match aim(shot, station.position, backsight) {
    :hit(position) => :located(Fix { position, legs: legs + 1 })
    :missed(misfire) => :failed(:misfire(misfire))
  }
}

type Aim = hit(Position) | missed(grid.Misfire)

fn aim(shot: Shot, station: Position, backsight: Position?) -> Aim {
  claim match result {
    :hit(position) => grid.shoot(station, backsight, shot.angle, shot.distance) returns position
    :missed(_) => grid.shoot(station, backsight, shot.angle, shot.distance) fails
  }

  :hit(grid.shoot(station, backsight, shot.angle, shot.distance) catch e { return :missed(e) })
}

// Follows each unresolved point's chain to where it goes wrong, and gives that cause to every point
// on the way, so that no part of a chain is followed twice.
fn explain_all(definitions: Map<Text, Definition>, fixes: Map<Text, Fix>) -> Map<Text, Cause> {
  var causes = Map<Text, Cause>()
  for start, _ in definitions {
    if fixes.has(start) { continue }
    var chain = Set<Text>()
    cause = follow_chain(start, definitions, fixes, causes, edit chain)
    for point in chain { causes[point] = cause }
  }

  causes
}

fn follow_chain(
  start: Str,
  definitions: Map<Text, Definition>,
  fixes: Map<Text, Fix>,
  causes: Map<Text, Cause>,
  edit chain: Set<Text>,
) -> Cause {
  var point: Text = start
  loop {
    if causes.get(point) is some(cause) { return cause }
    if chain.has(point) { return Cause { point, fault: :looped } }
    definition = definitions.get(point) else return Cause { point, fault: :missing }
    chain.add(point)
    match locate(definition, fixes) {
      :needs(other) => point = other
      :failed(fault) => return Cause { point, fault }
      :located(_) => panic("every point that can be located has been")
    }
  }
}

pub fn Cause.text(self) -> Text {
  match @fault {
    :missing => "{@point} is in no field book"
    :conflict(book, rival) if book == rival => "{@point} has different readings in {book}"
    :conflict(book, rival) => "{@point} has different readings in {book} and {rival}"
    :looped => "the chain loops through {@point}"
    :misfire(:no_direction) => "the station of {@point} is within 1 mm of its backsight"
    :misfire(:off_grid) => "{@point} would be over 100,000 km from the grid's origin"
  }
}
