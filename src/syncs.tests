// Draws small random syncs, and has the plain models that several tests judge them by.
import random
import ./books { Shelf }
import ./samples { gone, offer_of }
import ./site { Site }
import ./survey { Survey }
import ./versions { BookOffer }

// Books that are drawn line by line seldom agree, so these are mostly copied from one set of
// readings, and then from a corrected set.
pub const drawn_points = ["A", "B", "C", "D", "E", "F"]

// A shot usually starts from an earlier point, but it may break, loop or have no direction.
fn draw_line(edit rng: random.Rng, index: Int) -> Text {
  point = drawn_points[index]
  if index == 0 or rng.below(4) == 0 { return "known {point} {rng.below(3)} 0\n" }
  reach = if rng.below(4) == 0 { drawn_points.size } else { index }
  station = drawn_points[rng.below(reach)]
  backsight = if rng.below(3) == 0 { drawn_points[rng.below(reach)] } else { "north" }
  "shot {point} {station} {backsight} 100g {rng.below(3)}\n"
}

// Returns a site, and its books after a sync that corrects, extends, cuts, adds and removes some.
pub fn draw_sync(edit rng: random.Rng) -> (Site, List<BookOffer>) {
  first = List.filled_by(drawn_points.size, index => draw_line(edit rng, index))
  corrected = List.filled_by(drawn_points.size, index => {
    if rng.below(2) == 0 { draw_line(edit rng, index) } else { first[index] }
  })

  var shelf = Shelf(), offered = List<BookOffer>()
  for number in 0..6 {
    var had = "", has = ""
    is_new = rng.below(3) == 0
    for index in 0..drawn_points.size {
      if rng.below(3) > 0 { continue }
      if not is_new and rng.below(5) > 0 { had += first[index] }
      match rng.below(16) {
        0 => {}
        1 => has += first[index]
        2 | 3 => has += draw_line(edit rng, index)
        else => has += corrected[index]
      }
    }

    if not had.is_empty() { shelf["{number}"] = books.parse(had).entries }
    offered.push(if rng.below(6) == 0 { gone("{number}") } else { offer_of("{number}", has) })
  }

  (Site.new(shelf), offered)
}

// The same, with some of the books closed.
pub fn draw_closed_sync(edit rng: random.Rng) -> (Site, List<BookOffer>) {
  var (site, offered) = draw_sync(edit rng)
  for edit each_book in offered {
    if rng.below(3) == 0 { each_book.offer.arrival = :closed }
  }

  (site, offered)
}

// Most books repeat a benchmark that's being corrected, so that several are held together.
pub fn draw_held_sync(edit rng: random.Rng) -> (Site, List<BookOffer>, List<Text>) {
  var (site, offered) = if rng.below(2) == 0 {
    draw_sync(edit rng)
  } else {
    draw_closed_sync(edit rng)
  }

  var shelf = copy site.shelf
  for edit each_book in offered {
    if each_book.offer.arrival is :gone or rng.below(2) == 0 { continue }
    shelf.get_or_insert(each_book.name, []).extend(books.parse("known BM 0 0\n").entries)
    each_book.offer.entries += books.parse("known BM {min(rng.below(8), 1)} 0\n").entries
  }

  // A book with an unfinished last line is damaged, though its other lines are offered.
  damaged = offered.filter(each_book => each_book.offer.arrival is :open and rng.below(12) == 0)
  (Site.new(shelf), offered, damaged.map(each_book => each_book.name))
}

pub fn survey_with(site: Site, taken: [BookOffer]) -> Survey {
  var shelf = copy site.shelf
  for each_book in taken { shelf[each_book.name] = each_book.offer.entries }
  Survey.of(shelf)
}

// A book is held, whatever else changes, if it's open and has lost an entry, or is missing with one
// that no other repeats.
pub fn is_cut_short(site: Site, each_book: BookOffer, offered: [BookOffer]) -> Bool {
  site.entries(each_book.name).any(had => match each_book.offer.arrival {
    :closed => false
    :gone => not offered.any(other => other.offer.entries.has(had))
    else => not each_book.offer.entries.any(has => has.point == had.point)
  })
}

pub fn first_lost(site: Site, points: [Text], after: Survey) -> Text? {
  points.first_where(
    point => site.current.position(point) is not none and after.position(point) is none
  )
}
