// Offers the site's files to the Site, as they were found on the disk, and says which of them
// aren't used as they stand.
import ./books { Entry, Shelf }
import ./conditions { Condition, Found, examine }
import ./offers { Objection }
import ./reports { Notice }
import ./rules
import ./site { Site }
import ./stakes
import ./versions { BookOffer, version }
import ./wording

pub const stake_log_name = "stakes.txt"

// This is true of the stake log's own name, and of those that a sync gives to its copies.
pub fn is_like_stake_log(name: [u8]) -> Bool {
  lower = name.lower_ascii()
  lower.starts_with("stakes") and lower.ends_with(".txt")
}

pub data File { name: Text, found: Found }
pub data Snapshot { book_files: List<File>, stake_log: Found, log_copies: List<Text> = [] }

// Brings the site up to date, and returns a notice for each file that isn't used as it stands.
pub fn Snapshot.offer_to(self, edit state: Site) -> List<Notice> {
  proved require @book_files.all_distinct(file => file.name)

  claim every file in @book_files {
    has_notice(result, file.name) or is_book_in_use(file, state.shelf)
  }

  claim has_notice(result, stake_log_name) or is_log_in_use(@stake_log, state.stake_log)
  claim every name in @log_copies { has_notice(result, name) }

  // There are no false alarms.
  claim every notice in result {
    (notice.file == stake_log_name and not is_log_in_use(@stake_log, state.stake_log))
      or @log_copies.has(notice.file)
      or any file in @book_files {
        file.name == notice.file and not is_book_in_use(file, state.shelf)
      }
  }

  // Only a changed file that ends with `end N`, and that nothing is writing, takes anything away.
  claim rules.keeps_points(old state.current, state.current) or any file in @book_files {
    is_closed_book(file) and not is_book_in_use(file, old state.shelf)
  }

  claim keeps_entries(@book_files, old state.shelf, state.shelf)
  claim is_closed_log(@stake_log) or keeps_stakes(old state.stake_log, state.stake_log)

  // No book does while any looks half-synced. Otherwise such a file is always used.
  claim if all_look_whole(@book_files, old state.shelf) {
    every file in @book_files {
      if is_closed_book(file) { is_book_in_use(file, state.shelf) }
    }
  } else {
    rules.keeps_points(old state.current, state.current)
  }

  claim if is_closed_log(@stake_log) { is_log_in_use(@stake_log, state.stake_log) }

  notices = offer_books(edit state, @book_files)
    + offer_stake_log(edit state, @stake_log)
    + @log_copies.map(name => Notice { file: name, problem: wording.copy_of(stake_log_name) })
  notices.sorted_by(notice => notice.file[..])
}

pub spec fn has_notice(notices: [Notice], file: Text) -> Bool {
  any notice in notices { notice.file == file }
}

// The entries in use are those of every line of the file.
pub spec fn is_book_in_use(file: File, shelf: Shelf) -> Bool {
  match file.found {
    :missing => version(shelf, file.name).is_empty()
    :unreadable(_) => false
    :contents(contents, _) => books.parse(contents) returns sheet
      and sheet.ending is not :unfinished_entry(_)
      and sheet.entries == version(shelf, file.name)
  }
}

pub spec fn is_log_in_use(found: Found, stake_log: [stakes.Entry]) -> Bool {
  found is :contents(contents, _)
    and stakes.parse(contents) returns sheet
    and sheet.ending is not :unfinished_entry(_)
    and sheet.entries == stake_log
}

spec fn is_closed_book(file: File) -> Bool {
  file.found is :contents(contents, true)
    and books.parse(contents) returns sheet
    and sheet.is_closed()
}

spec fn all_look_whole(book_files: [File], shelf: Shelf) -> Bool {
  every file in book_files { not looks_half_synced(file, book_files, shelf) }
}

spec fn looks_half_synced(file: File, book_files: [File], shelf: Shelf) -> Bool {
  had = version(shelf, file.name)
  match file.found {
    :missing => any entry in had { not is_repeated(entry, book_files) }
    :unreadable(_) => true
    :contents(contents, is_at_rest) => is_damaged(file)
      or (books.parse(contents) returns sheet
        and if is_at_rest {
          not sheet.is_closed() and not rules.keeps_entries(had, sheet.entries)
        } else {
          not had.is_prefix_of(sheet.entries)
        })
  }
}

// It can't be read, or has a bad line or an unfinished last line, even one that's just a comment.
spec fn is_damaged(file: File) -> Bool {
  not is_fully_read(file)
    or (file.found is :contents(contents, _)
      and books.parse(contents) returns sheet
      and not sheet.is_closed()
      and not contents.is_empty()
      and contents != "\u{feff}"
      and not contents.ends_with("\n"))
}

spec fn is_repeated(entry: Entry, book_files: [File]) -> Bool {
  any file in book_files { has_entry(file, entry) }
}

spec fn has_entry(file: File, entry: Entry) -> Bool {
  file.found is :contents(contents, _)
    and books.parse(contents) returns sheet
    and sheet.entries.has(entry)
}

// Only a closed book loses an entry, or a missing one whose entries are all in use from others.
spec fn keeps_entries(book_files: [File], before: Shelf, after: Shelf) -> Bool {
  every file in book_files {
    (had, has) = (version(before, file.name), version(after, file.name))
    has == had
      or if file.found is :missing {
        every entry in had { has_repeat_in_use(entry, book_files, after) }
      } else {
        is_closed_book(file) or rules.keeps_entries(had, has)
      }
  }
}

spec fn has_repeat_in_use(entry: Entry, book_files: [File], shelf: Shelf) -> Bool {
  any file in book_files {
    has_entry(file, entry) and version(shelf, file.name).has(entry)
  }
}

spec fn is_closed_log(found: Found) -> Bool {
  found is :contents(contents, true) and stakes.parse(contents) returns sheet and sheet.is_closed()
}

spec fn keeps_stakes(before: [stakes.Entry], after: [stakes.Entry]) -> Bool {
  offers.loses_nothing(before.map(entry => entry.point), after.map(entry => entry.point))
    and stakes.forgets_none(before, after)
}

fn offer_books(edit state: Site, book_files: [File]) -> List<Notice> {
  proved require book_files.all_distinct(file => file.name)
  claim every file in book_files {
    has_notice(result, file.name) or is_book_in_use(file, state.shelf)
  }

  claim every notice in result {
    any file in book_files {
      file.name == notice.file and not is_book_in_use(file, state.shelf)
    }
  }

  claim rules.keeps_points(old state.current, state.current) or any file in book_files {
    is_closed_book(file) and not is_book_in_use(file, old state.shelf)
  }

  claim if all_look_whole(book_files, old state.shelf) {
    every file in book_files {
      if is_closed_book(file) { is_book_in_use(file, state.shelf) }
    }
  } else {
    rules.keeps_points(old state.current, state.current)
  }

  claim keeps_entries(book_files, old state.shelf, state.shelf)
  claim state.stake_log == old state.stake_log

  var book_conditions = List<BookCondition>(), offered = List<BookOffer>()
  for at, file in book_files {
    invariant versions.are_distinct(offered)
    invariant every book in offered {
      any earlier in book_files[..at] { is_offer_of(book, earlier) }
    }

    invariant every earlier in book_files[..at] {
      if is_fully_read(earlier) {
        any book in offered { is_offer_of(book, earlier) }
      }
    }

    invariant every book in book_conditions {
      any earlier in book_files[..at] { is_condition_of(book, earlier) }
    }

    invariant every earlier in book_files[..at] {
      any book in book_conditions { is_condition_of(book, earlier) }
    }

    examined = examine(file.found, contents => books.parse(contents))
    book_conditions.push(BookCondition { name: file.name, condition: examined.condition })
    if examined.into_offer() is some(offer) { offered.push(BookOffer { name: file.name, offer }) }
  }

  damaged = book_conditions.filter(book => book.condition.is_damaged()).map(book => book.name)
  prove damaged.is_empty() == every file in book_files { not is_damaged(file) }

  // With no file damaged, each has an offer, which looks half-synced just when the file does.
  prove if damaged.is_empty() {
    every entry: Entry {
      rules.is_repeated(entry, offered) == is_repeated(entry, book_files)
    }
  }

  prove if damaged.is_empty() {
    every book in offered {
      every file in book_files {
        if is_offer_of(book, file) {
          rules.looks_half_synced(book, offered, state.shelf)
            == looks_half_synced(file, book_files, state.shelf)
        }
      }
    }
  }

  // So a closed book waits for the offers just when it should wait for the files.
  prove rules.all_look_whole(offered, damaged, state.shelf)
    == all_look_whole(book_files, state.shelf)
  held = state.offer_books(offered, damaged)

  // What's known of the offers carries over to the files.
  prove every entry: Entry {
    if rules.has_repeat_in_use(entry, offered, state.shelf) {
      has_repeat_in_use(entry, book_files, state.shelf)
    }
  }

  // A file that makes no offer is left as it was.
  prove every file in book_files {
    version(state.shelf, file.name) == version(old state.shelf, file.name)
      or any book in offered { is_offer_of(book, file) }
  }

  book_notices(book_conditions, held)
}

data BookCondition { name: Text, condition: Condition }

fn book_notices(book_conditions: [BookCondition], held: Map<Text, Objection>) -> List<Notice> {
  claim every book in book_conditions {
    if held.has(book.name) or hides_entries(book.condition) { has_notice(result, book.name) }
  }

  claim every notice in result {
    any book in book_conditions {
      book.name == notice.file and (held.has(book.name) or hides_entries(book.condition))
    }
  }

  book_conditions.flat_map(book => notices_about(book.name, book.condition, held.get(book.name)))
}

fn notices_about(file: Text, condition: Condition, objection: Objection?) -> List<Notice> {
  claim result.is_empty() == (objection is none and not hides_entries(condition))
  claim every notice in result { notice.file == file }

  wording.problems(condition, objection).map(problem => Notice { file, problem })
}

spec fn hides_entries(condition: Condition) -> Bool {
  condition is :unreadable(_) | :bad_line(_) | :parsed(:unfinished_entry(_), _)
}

spec fn is_condition_of(book: BookCondition, file: File) -> Bool {
  book.name == file.name
    and hides_entries(book.condition) == not is_fully_read(file)
    and book.condition.is_damaged() == is_damaged(file)
}

// Every entry of the file could be read, though it may stop partway through a comment.
spec fn is_fully_read(file: File) -> Bool {
  file.found is :missing
    or (file.found is :contents(contents, _)
      and books.parse(contents) returns sheet
      and sheet.ending is not :unfinished_entry(_))
}

spec fn is_offer_of(book: BookOffer, file: File) -> Bool {
  book.name == file.name and match file.found {
    :missing => book.offer.entries.is_empty() and book.offer.arrival is :gone
    :unreadable(_) => false
    :contents(contents, is_at_rest) => books.parse(contents) returns sheet
      and book.offer.entries == sheet.entries
      and (book.offer.arrival is :closed) == (is_at_rest and sheet.is_closed())
      and (book.offer.arrival is :open) == (is_at_rest and not sheet.is_closed())
      and (book.offer.arrival is :being_written) == not is_at_rest
  }
}

fn offer_stake_log(edit state: Site, found: Found) -> List<Notice> {
  claim identical(state.shelf, old state.shelf)
  claim if is_closed_log(found) {
    result.is_empty()
  } else {
    keeps_stakes(old state.stake_log, state.stake_log)
  }

  claim result.is_empty() == is_log_in_use(found, state.stake_log)
  claim result.is_empty() or has_notice(result, stake_log_name)
  claim every notice in result { notice.file == stake_log_name }

  examined = examine(found, contents => stakes.parse(contents))
  condition = copy examined.condition
  objection: Objection? = if examined.into_offer() is some(offer) {
    state.offer_stake_log(offer)
  } else {
    none
  }

  if condition is :missing and objection is none {
    return [Notice { file: stake_log_name, problem: wording.no_stake_log }]
  }

  notices_about(stake_log_name, condition, objection)
}
