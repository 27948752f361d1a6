// Reads the site's folder, and offers its files to the Site.
import io
import ./books
import ./offers { Objection, Offer }
import ./reports { Notice }
import ./sheets { BadLine, Sheet }
import ./site { BookOffer, Site }
import ./stakes

const stake_log_name = "stakes.txt"

// Sync programs give a file a hidden name or another ending until it has arrived.
fn is_book(name: [u8]) -> Bool {
  name.lower_ascii().ends_with(".book") and not name.starts_with(".")
}

pub fn is_input(name: [u8]) -> Bool { is_book(name) or name == stake_log_name }

// Brings the site up to date, and returns a notice for each file that isn't used as it stands.
pub fn read_into(edit state: Site, path: Path) -> List<Notice> {
  folder = io.Folder.open_to_read(path)
  var notices = List<Notice>()
  read_books(edit state, folder, edit notices)
  read_stake_log(edit state, folder, edit notices)
  notices.sorted_by(notice => notice.file[..])
}

fn read_books(edit state: Site, folder: io.Folder, edit notices: List<Notice>) {
  var names = Set.of(folder.list_names().filter(name => is_book(name)))
  names.extend(state.shelf.keys())

  var offered = List<BookOffer>()
  sorted_names = names.keys().sorted()
  proof permutation_distinct(sorted_names, names.keys(), name => name)
  prove sorted_names.all_distinct(name => name)
  for at, name in sorted_names {
    invariant site.are_distinct(offered)
    invariant every book in offered { sorted_names[..at].has(book.name) }

    prove not sorted_names[..at].has(name)

    offer = read_offer(folder, name, edit notices, contents => books.parse(contents)) else continue
    offered.push(BookOffer { name, offer })
  }

  held = state.offer_books(offered)
  for book in offered {
    objection = held.get(book.name) else continue
    notices.push(Notice { file: book.name, problem: explain(objection, book.offer.entries.size) })
  }
}

fn read_stake_log(edit state: Site, folder: io.Folder, edit notices: List<Notice>) {
  offer =
    read_offer(folder, stake_log_name, edit notices, contents => stakes.parse(contents)) else return
  if state.offer_stake_log(offer) is some(objection) {
    notices.push(Notice { file: stake_log_name, problem: explain(objection, offer.entries.size) })
  } else if offer.arrival is :gone {
    // A log with the wrong name would otherwise look like good news.
    notices.push(Notice { file: stake_log_name, problem: "it's missing, so no stakes are known" })
  }
}

// Returns none, and adds a notice, if the file can't be read or has a bad line.
fn read_offer<T: Owned>(
  folder: io.Folder,
  name: Str,
  edit notices: List<Notice>,
  parse: fn([u8]) -> Sheet<T> fails BadLine,
) -> Offer<T>? {
  (contents, is_at_rest) = read_file(folder, name) catch e {
    if e.reason is :missing { return Offer<T> { entries: [], arrival: :gone } }
    notices.push(Notice { file: name, problem: "it can't be read: {e.reason}" })
    return none
  }

  sheet = parse(contents) catch BadLine { line_number, message } {
    problem = "line {line_number}: {message}. No change to the file is used until that's mended"
    notices.push(Notice { file: name, problem })
    return none
  }

  if sheet.unfinished_line is some(number) {
    notices.push(Notice {
      file: name,
      problem: "line {number} isn't used until it has a line break",
    })
  }

  arrival: offers.Arrival = if not is_at_rest {
    :being_written
  } else if sheet.is_closed {
    :closed
  } else {
    :open
  }

  Offer<T> { entries: sheet.entries, arrival }
}

// Also says whether the file was left alone during the read. One that's overwritten in place can
// have new lines above old ones, and even its old `end` line.
fn read_file(folder: io.Folder, name: Str) -> (List<u8>, Bool) {
  before = folder.stat(name)
  had_writer = folder.is_open_for_writing(name) == true
  contents = folder.read(name)
  has_writer = folder.is_open_for_writing(name) == true
  (contents, not had_writer and not has_writer and folder.stat(name) == before)
}

fn explain(objection: Objection, entry_count: Int) -> Text {
  advice = "so it may be half-synced. If it's complete, add the last line `end {entry_count}`"
  match objection {
    :being_written => "its corrections wait until the program that's writing it closes it"
    :gone => "it's missing, so its last version is used. To withdraw that, save it as just `end 0`"
    :lacks(point) => "it has lost an entry for {point}, {advice}"
    :unresolves(point, why) => "it would leave {point} unresolved ({why}), {advice}"
  }
}
