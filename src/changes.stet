// Describes what a sync changed, for the log.
import ./books { Entry }
import ./offers
import ./site { Site }
import ./survey { Survey }

const max_names_shown = 5

// Returns a line for each book's changed readings and one for its changed checks, and then one for
// what that did to the points.
pub fn describe(before: Site, after: Site) -> List<Text> {
  var lines = List<Text>()
  for book in Set.of(before.shelf.keys() + after.shelf.keys()).keys().sorted() {
    (had, has) = (before.entries(book), after.entries(book))
    if had == has { continue }
    (readings, checks) = (describe_readings(had, has), describe_checks(had, has))
    if readings is some(summary) { lines.push("{book}: {summary}") }
    if checks is some(summary) { lines.push("{book}: checks: {summary}") }
    if readings is none and checks is none { lines.push("{book}: reordered") }
  }

  if describe_points(before.current, after.current) is some(summary) {
    lines.push("points: {summary}")
  }

  if before.stake_log != after.stake_log {
    how = if offers.has_only_grown(before.stake_log, after.stake_log) {
      "grown"
    } else {
      "corrected"
    }

    lines.push("stake log: {how}, now {after.stake_log.size.with_noun("entry", "entries")}")
  }

  lines
}

// Readings are matched by their point and not their line, so that inserting one doesn't make those
// below it look corrected.
fn describe_readings(before: [Entry], after: [Entry]) -> Text? {
  (had, has) = (by_point(before), by_point(after))
  var appended = List<Text>(), corrected = List<Text>()
  for point, sources in has {
    match had.get(point) {
      none => appended.push(point)
      some(earlier) if earlier == sources => {}
      some(earlier) if offers.has_only_grown(earlier, sources) => appended.push(point)
      some(_) => corrected.push(point)
    }
  }

  removed = had.keys().filter(point => not has.has(point))
  summarize([("appended", appended), ("corrected", corrected), ("removed", removed)])
}

fn by_point(entries: [Entry]) -> Map<Text, List<books.Source>> {
  var sources = Map<Text, List<books.Source>>()
  for entry in entries {
    if entry.is_reading() { sources.get_or_insert(entry.point, []).push(entry.source) }
  }

  sources
}

// A point often has several checks, so each is counted. One that takes the place of another check
// of its point is a correction.
fn describe_checks(before: [Entry], after: [Entry]) -> Text? {
  (gained, lost) = (checks_only_in(after, before), checks_only_in(before, after))
  appended = without(gained, lost)
  summarize([
    ("appended", appended),
    ("corrected", without(gained, appended)),
    ("removed", without(lost, gained)),
  ])
}

// Returns the point of each such check.
fn checks_only_in(entries: [Entry], others: [Entry]) -> List<Text> {
  without(books.checks(entries), books.checks(others)).map(check => check.point)
}

// Leaves out one equal item for each of the others.
fn without<T: Key + Copy + Owned>(items: [T], others: [T]) -> List<T> {
  var unmatched = Map<T, Int>(), rest = List<T>()
  for other in others { unmatched.increment(other) }
  for item in items {
    if (unmatched.get(item) else 0) > 0 { unmatched[item] -= 1 } else { rest.push(item) }
  }

  rest
}

fn describe_points(before: Survey, after: Survey) -> Text? {
  var resolved = List<Text>(), moved = List<Text>(), unresolved = List<Text>()
  for point in after.points() {
    match (before.position(point)?.rounded(), after.position(point)?.rounded()) {
      (some(was), some(now)) => if was != now { moved.push(point) }
      (none, some(_)) => resolved.push(point)
      (some(_), none) => unresolved.push(point)
      (none, none) => if not before.has(point) { unresolved.push(point) }
    }
  }

  withdrawn = before.points().filter(point => not after.has(point))
  summarize([
    ("resolved", resolved),
    ("moved", moved),
    ("unresolved", unresolved),
    ("withdrawn", withdrawn),
  ])
}

// Returns none if every group is empty.
fn summarize(groups: [(Str, List<Text>)]) -> Text? {
  var parts = List<Text>()
  for (label, points) in groups {
    if points.is_empty() { continue }
    more = if points.size > max_names_shown { " ..." } else { "" }
    parts.push("{points.size} {label} ({points.first_items(max_names_shown).join(" ")}{more})")
  }

  if parts.is_empty() { none } else { parts.join(", ") }
}
