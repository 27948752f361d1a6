// Makes the tests' shelves, surveys and offers from the text of books.
import ./books { Shelf }
import ./offers { Arrival, Offer }
import ./survey { Survey }
import ./versions { BookOffer }

// Takes each book's name and contents.
pub fn shelf_of(files: [(Str, Str)]) -> Shelf {
  Map.of(files, ((name, contents)) => (copy name, books.parse(contents).entries))
}

// The books are named book1, book2 and so on.
pub fn survey_of(texts: [Str]) -> Survey {
  var shelf = Shelf()
  for index, text in texts { shelf["book{index + 1}"] = books.parse(text).entries }
  Survey.of(shelf)
}

pub fn offer_of(name: Str, contents: [u8]) -> BookOffer {
  sheet = books.parse(contents)
  arrival: Arrival = if sheet.is_closed() { :closed } else { :open }
  BookOffer { name, offer: Offer { entries: sheet.entries, arrival } }
}

pub fn gone(name: Str) -> BookOffer {
  BookOffer { name, offer: Offer { entries: [], arrival: :gone } }
}
