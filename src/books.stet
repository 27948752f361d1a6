// A field book's entries.
import ./grid { Angle, Distance, Position }
import ./sheets { BadEntry, Sheet }

// Without a backsight, the angle is an azimuth from grid north.
pub data Shot { station: Text, backsight: Text?, angle: Angle, distance: Distance }

pub type Source = known(Position) | shot(Shot) | check(Shot)
pub data Entry { point: Text, source: Source }

// Each book's entries, by its file's name.
pub type Shelf = Map<Text, List<Entry>>

// A reading defines its point. The other entries are checks, which are only compared with it.
pub fn Entry.is_reading(self) -> Bool { @source is not :check(_) }

// The point of each reading, or else of each check.
pub spec fn points_of(entries: [Entry], readings: Bool) -> [Text] {
  entries.filter(entry => entry.is_reading() == readings).map(entry => entry.point)
}

pub fn points_read(entries: [Entry]) -> List<Text> {
  claim result == points_of(entries, readings: true)

  entries.filter(entry => entry.is_reading()).map(entry => entry.point)
}

pub fn checks(entries: [Entry]) -> List<Entry> { entries.filter(entry => not entry.is_reading()) }

pub fn points_checked(entries: [Entry]) -> List<Text> {
  claim result == points_of(entries, readings: false)

  checks(entries).map(entry => entry.point)
}

// Returns the station, and then the backsight.
pub fn Shot.setup(self) -> List<Text> {
  if @backsight is some(backsight) { [@station, backsight] } else { [@station] }
}

pub fn Source.relies_on(self) -> List<Text> {
  if self is :shot(shot) { shot.setup() } else { [] }
}

pub fn parse(contents: [u8]) -> Sheet<Entry> { sheets.parse(contents, parse_entry) }

fn parse_entry(words: [Str]) -> Entry {
  match words {
    ["known", point, east, north] => Entry {
      point: parse_point(point),
      source: :known(parse_position(east, north)),
    }
    ["shot", point, station, backsight, angle, distance] => {
      shot = parse_shot(station, backsight, angle, distance)
      Entry { point: parse_point(point), source: :shot(shot) }
    }
    ["check", point, station, backsight, angle, distance] => {
      shot = parse_shot(station, backsight, angle, distance)
      Entry { point: parse_point(point), source: :check(shot) }
    }
    ["check", ..] => fail BadEntry {
      message: "expected `check POINT STATION BACKSIGHT ANGLE DISTANCE`",
    }
    else => fail BadEntry {
      message: "expected `known POINT EAST NORTH` or `shot POINT STATION BACKSIGHT ANGLE DISTANCE`",
    }
  }
}

fn parse_shot(station: Str, backsight: Str, angle: Str, distance: Str) -> Shot {
  Shot {
    station: parse_point(station),
    backsight: if backsight == "north" { none } else { parse_point(backsight) },
    angle: grid.parse_angle(angle)
      else fail BadEntry { message: "{angle} isn't an angle such as 50.25g, 45.225d or 45-13-30" },
    distance: grid.parse_distance(distance)
      else fail BadEntry { message: "{distance} isn't a distance in meters" },
  }
}

fn parse_point(name: Str) -> Text {
  if name == "north" { fail BadEntry { message: "a point can't be named north" } }
  name
}

pub fn parse_position(east: Str, north: Str) -> Position {
  Position { east: parse_coordinate(east), north: parse_coordinate(north) }
}

fn parse_coordinate(text: Str) -> grid.Nanometers {
  grid.parse_coordinate(text) else fail BadEntry { message: "{text} isn't a coordinate in meters" }
}
