import ./samples { gone, offer_of }
import ./screening
import ./site { Site, after_checking, after_monday, check_b, east_of, monday }

test "a book can be renamed, but the old name stays until the new one repeats every reading" {
  var site = after_monday()
  expect site.offer_books([gone("mon"), offer_of("day1", "known A 0 0\n")]).keys() == ["mon"]
  corrected = offer_of("day1", monday.replace("g 10", "g 11") + each("", "end 3\n"))
  expect site.offer_books([gone("mon"), corrected]).size == 2 and east_of(site, "C") == 10_000
  expect site.offer_books([gone("mon"), offer_of("day1", monday)]).is_empty()
  expect site.shelf.keys() == ["day1"]
  expect site.offer_books([corrected]).is_empty() and east_of(site, "C") == 11_000
}

test "a book can be renamed while another is held, and corrected too if the old name is closed" {
  var site = after_monday()
  _ = site.offer_books([offer_of("tue", "known D 0 0\n")])
  name = each("a", "e", "z")
  (old_name, distance) = each((offer_of("mon", "end 0\n"), 11), (gone("mon"), 10))
  renamed = offer_of("day1", monday.replace("g 10", "g {distance}"))
  offered = [old_name, renamed, offer_of(name, "known D 7 7\n")]
  expect site.offer_books(offered.sorted_by(offer => offer.name[..])).keys() == [name]
  expect site.entries("mon").is_empty() and east_of(site, "C") == distance * 1000
}

test "a missing book looks half-synced unless another has an exact repeat of each check" {
  site = after_checking()
  other = each("", "check B A north 100g 10.001\n")
  expect screening.screen(site.shelf, [gone("mon"), offer_of("tue", monday + other)]).keys()
    == ["mon"]
  expect screening.screen(site.shelf, [
    gone("mon"),
    offer_of("tue", "{monday}check B A north 90d 10,0\n"),
  ]).is_empty()
}

test "a missing book is only forgotten once the repeats of its checks are in use" {
  var site = after_monday()
  _ = site.offer_books([
    offer_of("a", check_b),
    offer_of("b", check_b),
    offer_of("tue", "known X 0 0\n"),
  ])

  // Neither missing book stands in for the other, and the closed book doesn't wait for them.
  others: List<BookOffer> = [
    gone("a"),
    gone("b"),
    offer_of("tue", each("known X 0 0\n", "end 0\n")),
  ]
  held = site.offer_books(others + [offer_of("wed", "{check_b}known A 7 7\n")])
  expect held.keys() == ["a", "b", "wed"] and held["a"] == :gone
  expect site.offer_books(others + [offer_of("wed", check_b)]).is_empty()
}

test "a closed book can dispute a missing one whose repeats are in a held book" {
  var site = after_checking()
  renamed: List<BookOffer> = [
    offer_of("day1", monday.replace("g 10", "g 11") + "end 3\n"),
    gone("mon"),
  ]
  held = site.offer_books(renamed + [offer_of("tue", "{monday}{check_b}known A 7 7\n")])
  expect held.keys() == ["mon", "tue"] and east_of(site, "B") is none
  expect site.offer_books(renamed + [offer_of("tue", check_b)]).keys() == ["mon"]
  expect east_of(site, "B") is none
}

test "a book with a check can be split while another is held" {
  var site = after_checking()
  _ = site.offer_books([offer_of("tue", "known D 0 0\n")])
  name = each("a", "e", "z")
  offered = [
    gone("mon"),
    offer_of("day1", monday + each("", "end 3\n")),
    offer_of(each("checks", "other checks"), check_b),
    offer_of(name, "known D 7 7\n" + each("", check_b)),
  ]
  expect site.offer_books(offered.sorted_by(offer => offer.name[..])).keys() == [name]
  expect site.entries("mon").is_empty() and east_of(site, "C") == 10_000
}

test "a missing book doesn't put the one that repeats it ahead of an earlier name" {
  var site = Site.new()
  _ = site.offer_books([offer_of("a", monday), offer_of("x", "known D 0 0\n")])
  held = site.offer_books([
    gone("a"),
    offer_of("x", "known D 1 0\n"),
    offer_of("z", "{monday}known D 0 0\n"),
  ])
  expect held.keys() == ["a", "z"] and east_of(site, "D") == 1000
}
