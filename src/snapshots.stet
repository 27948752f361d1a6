// Offers the site's files to the Site, as they were found on the disk, and says which of them
// aren't used as they stand.
import system { FsError }
import ./books { Entry, Shelf }
import ./offers { Objection, Offer }
import ./reports { Notice }
import ./rules
import ./sheets { BadLine, Sheet }
import ./site { Site }
import ./stakes
import ./versions { BookOffer, version }

pub const stake_log_name = "stakes.txt"

// This is true of the stake log's own name, and of those that a sync gives to its copies.
pub fn is_like_stake_log(name: [u8]) -> Bool {
  lower = name.lower_ascii()
  lower.starts_with("stakes") and lower.ends_with(".txt")
}

const copy_problem = "it may be a copy of the stake log, and isn't used. "
  + "Add what {stake_log_name} lacks, and move it away"

// A file is at rest if no program was writing it while it was read.
pub type Found = missing | unreadable(FsError) | contents(List<u8>, is_at_rest: Bool)

pub data File { name: Text, found: Found }
pub data Snapshot { book_files: List<File>, stake_log: Found, log_copies: List<Text> = [] }

// Brings the site up to date, and returns a notice for each file that isn't used as it stands.
pub fn Snapshot.offer_to(self, edit state: Site) -> List<Notice> {
  proved require @book_files.all_distinct(file => file.name)

  claim every file in @book_files {
    has_notice(result, file.name) or is_book_in_use(file, state.shelf)
  }

  claim has_notice(result, stake_log_name) or is_log_in_use(@stake_log, state.stake_log)
  claim every name in @log_copies { has_notice(result, name) }

  // There are no false alarms.
  claim every notice in result {
    (notice.file == stake_log_name and not is_log_in_use(@stake_log, state.stake_log))
      or @log_copies.has(notice.file)
      or any file in @book_files {
        file.name == notice.file and not is_book_in_use(file, state.shelf)
      }
  }

  // Only a changed file that ends with `end N`, and that nothing is writing, takes anything away.
  claim rules.keeps_points(old state.current, state.current) or any file in @book_files {
    is_closed_book(file) and not is_book_in_use(file, old state.shelf)
  }

  claim keeps_entries(@book_files, old state.shelf, state.shelf)
  claim is_closed_log(@stake_log) or keeps_stakes(old state.stake_log, state.stake_log)

  // No book does while any looks half-synced. Otherwise such a file is always used.
  claim if all_look_whole(@book_files, old state.shelf) {
    every file in @book_files {
      if is_closed_book(file) { is_book_in_use(file, state.shelf) }
    }
  } else {
    rules.keeps_points(old state.current, state.current)
  }

  claim if is_closed_log(@stake_log) { is_log_in_use(@stake_log, state.stake_log) }

  notices = offer_books(edit state, @book_files)
    + offer_stake_log(edit state, @stake_log)
    + @log_copies.map(name => Notice { file: name, problem: copy_problem })
  notices.sorted_by(notice => notice.file[..])
}

pub spec fn has_notice(notices: [Notice], file: Text) -> Bool {
  any notice in notices { notice.file == file }
}

// The entries in use are those of every line of the file.
pub spec fn is_book_in_use(file: File, shelf: Shelf) -> Bool {
  match file.found {
    :missing => version(shelf, file.name).is_empty()
    :unreadable(_) => false
    :contents(contents, _) => books.parse(contents) returns sheet
      and sheet.unfinished_line is none
      and sheet.entries == version(shelf, file.name)
  }
}

pub spec fn is_log_in_use(found: Found, stake_log: [stakes.Entry]) -> Bool {
  found is :contents(contents, _)
    and stakes.parse(contents) returns sheet
    and sheet.unfinished_line is none
    and sheet.entries == stake_log
}

spec fn is_closed_book(file: File) -> Bool {
  file.found is :contents(contents, true)
    and books.parse(contents) returns sheet
    and sheet.is_closed
}

spec fn all_look_whole(book_files: [File], shelf: Shelf) -> Bool {
  every file in book_files { not looks_half_synced(file, book_files, shelf) }
}

spec fn looks_half_synced(file: File, book_files: [File], shelf: Shelf) -> Bool {
  had = version(shelf, file.name)
  match file.found {
    :missing => any entry in had { not is_repeated(entry, book_files) }
    :unreadable(_) => true
    :contents(contents, is_at_rest) => is_damaged(file)
      or (books.parse(contents) returns sheet
        and if is_at_rest {
          not sheet.is_closed and not rules.keeps_entries(had, sheet.entries)
        } else {
          not had.is_prefix_of(sheet.entries)
        })
  }
}

// It can't be read, or has a bad line or an unfinished last line, even one that's just a comment.
spec fn is_damaged(file: File) -> Bool {
  not is_whole(file)
    or (file.found is :contents(contents, _)
      and books.parse(contents) returns sheet
      and not sheet.is_closed
      and not contents.is_empty()
      and contents != "\u{feff}"
      and not contents.ends_with("\n"))
}

spec fn is_repeated(entry: Entry, book_files: [File]) -> Bool {
  any file in book_files { has_entry(file, entry) }
}

spec fn has_entry(file: File, entry: Entry) -> Bool {
  file.found is :contents(contents, _)
    and books.parse(contents) returns sheet
    and sheet.entries.has(entry)
}

// Only a closed book loses an entry, or a missing one whose entries are all in use from others.
spec fn keeps_entries(book_files: [File], before: Shelf, after: Shelf) -> Bool {
  every file in book_files {
    (had, has) = (version(before, file.name), version(after, file.name))
    has == had
      or if file.found is :missing {
        every entry in had { has_repeat_in_use(entry, book_files, after) }
      } else {
        is_closed_book(file) or rules.keeps_entries(had, has)
      }
  }
}

spec fn has_repeat_in_use(entry: Entry, book_files: [File], shelf: Shelf) -> Bool {
  any file in book_files {
    has_entry(file, entry) and version(shelf, file.name).has(entry)
  }
}

spec fn is_closed_log(found: Found) -> Bool {
  found is :contents(contents, true) and stakes.parse(contents) returns sheet and sheet.is_closed
}

spec fn keeps_stakes(before: [stakes.Entry], after: [stakes.Entry]) -> Bool {
  offers.loses_nothing(before.map(entry => entry.point), after.map(entry => entry.point))
    and stakes.forgets_none(before, after)
}

fn offer_books(edit state: Site, book_files: [File]) -> List<Notice> {
  proved require book_files.all_distinct(file => file.name)
  claim every file in book_files {
    has_notice(result, file.name) or is_book_in_use(file, state.shelf)
  }

  claim every notice in result {
    any file in book_files {
      file.name == notice.file and not is_book_in_use(file, state.shelf)
    }
  }

  claim rules.keeps_points(old state.current, state.current) or any file in book_files {
    is_closed_book(file) and not is_book_in_use(file, old state.shelf)
  }

  claim if all_look_whole(book_files, old state.shelf) {
    every file in book_files {
      if is_closed_book(file) { is_book_in_use(file, state.shelf) }
    }
  } else {
    rules.keeps_points(old state.current, state.current)
  }

  claim keeps_entries(book_files, old state.shelf, state.shelf)
  claim state.stake_log == old state.stake_log

  var notices = List<Notice>(), offered = List<BookOffer>(), damaged = List<Text>()
  for at, file in book_files {
    invariant versions.are_distinct(offered)
    invariant every book in offered {
      any earlier in book_files[..at] { is_offer_of(book, earlier) }
    }

    invariant every earlier in book_files[..at] {
      if is_whole(earlier) {
        any book in offered { is_offer_of(book, earlier) }
      } else {
        has_notice(notices, earlier.name)
      }
    }

    invariant every notice in notices {
      any earlier in book_files[..at] { earlier.name == notice.file and not is_whole(earlier) }
    }

    invariant damaged.is_empty() == every earlier in book_files[..at] { not is_damaged(earlier) }

    (offer, problem) = examine_book(file)
    if problem is not none or offer?.offer.unfinished_comment is not none {
      damaged.push(file.name)
    }

    if problem is some(text) { notices.push(Notice { file: file.name, problem: text }) }
    if take offer is some(book) { offered.push(book) }
  }

  // With no file damaged, each has an offer, which looks half-synced just when the file does.
  prove if damaged.is_empty() {
    every entry: Entry {
      rules.is_repeated(entry, offered) == is_repeated(entry, book_files)
    }
  }

  prove if damaged.is_empty() {
    every book in offered {
      every file in book_files {
        if is_offer_of(book, file) {
          rules.looks_half_synced(book, offered, state.shelf)
            == looks_half_synced(file, book_files, state.shelf)
        }
      }
    }
  }

  // So a closed book waits for the offers just when it should wait for the files.
  prove rules.all_look_whole(offered, damaged, state.shelf)
    == all_look_whole(book_files, state.shelf)
  held = state.offer_books(offered, damaged)
  notices + held_notices(held, offered)
}

fn held_notices(held: Map<Text, Objection>, offered: [BookOffer]) -> List<Notice> {
  claim every book in offered {
    if held.has(book.name) { has_notice(result, book.name) }
  }

  claim every notice in result { held.has(notice.file) }

  offered.filter(book => held.has(book.name)).flat_map(book => {
    held_problems(held[book.name], book.offer).map(problem => Notice { file: book.name, problem })
  })
}

spec fn is_whole(file: File) -> Bool {
  file.found is :missing
    or (file.found is :contents(contents, _)
      and books.parse(contents) returns sheet
      and sheet.unfinished_line is none)
}

spec fn is_offer_of(book: BookOffer, file: File) -> Bool {
  book.name == file.name and match file.found {
    :missing => book.offer.entries.is_empty() and book.offer.arrival is :gone
    :unreadable(_) => false
    :contents(contents, is_at_rest) => books.parse(contents) returns sheet
      and book.offer.entries == sheet.entries
      and (book.offer.arrival is :closed) == (is_at_rest and sheet.is_closed)
      and (book.offer.arrival is :open) == (is_at_rest and not sheet.is_closed)
      and (book.offer.arrival is :being_written) == not is_at_rest
  }
}

fn examine_book(file: File) -> (BookOffer?, Text?) {
  claim if result.0 is some(book) { is_offer_of(book, file) } else { result.1 is not none }
  claim (result.1 is none) == is_whole(file)
  claim is_damaged(file) == (result.1 is not none or result.0?.offer.unfinished_comment is not none)

  (offer, problem) = examine(file.found, contents => books.parse(contents))
  match take offer {
    some(made) => (BookOffer { name: file.name, offer: made }, problem)
    none => (none, problem)
  }
}

fn offer_stake_log(edit state: Site, found: Found) -> List<Notice> {
  claim identical(state.shelf, old state.shelf)
  claim if is_closed_log(found) {
    result.is_empty()
  } else {
    keeps_stakes(old state.stake_log, state.stake_log)
  }

  claim result.is_empty() == is_log_in_use(found, state.stake_log)
  claim every notice in result { notice.file == stake_log_name }

  var problems = List<Text>()
  (examined, problem) = examine(found, contents => stakes.parse(contents))
  if problem is some(text) { problems.push(text) }
  if examined is some(offer) {
    if state.offer_stake_log(offer) is some(objection) {
      problems += held_problems(objection, offer)
    } else if offer.arrival is :gone {
      // A log with the wrong name would otherwise look like good news.
      problems.push("it's missing, so no stakes are known")
    }
  }

  problems.map(text => Notice { file: stake_log_name, problem: text })
}

// Returns what the file offers, unless it can't be read or has a bad line, and what's wrong with
// it.
fn examine<T: Owned>(
  found: Found,
  parse: fn([u8]) -> Sheet<T> fails BadLine,
) -> (Offer<T>?, Text?) {
  match found {
    :missing => (Offer<T> { entries: [], arrival: :gone }, none)
    :unreadable(reason) => (none, "it can't be read: {reason}")
    :contents(contents, is_at_rest) => {
      sheet = parse(contents) catch BadLine { line_number, message } {
        return (
          none,
          "line {line_number}: {message}. No change to the file is used until that's mended",
        )
      }

      arrival: offers.Arrival = if not is_at_rest {
        :being_written
      } else if sheet.is_closed {
        :closed
      } else {
        :open
      }

      problem = sheet.unfinished_line.map(number => awaits_line_break(number))
      is_open = problem is none and not sheet.is_closed
      unfinished_comment: Int? = if is_open and sheets.ends_mid_line(contents) {
        contents.count(byte => byte == '\n') + 1
      } else {
        none
      }

      can_be_closed = is_open and unfinished_comment is none
      (Offer<T> { entries: sheet.entries, arrival, can_be_closed, unfinished_comment }, problem)
    }
  }
}

fn awaits_line_break(line_number: Int) -> Text {
  "line {line_number} isn't used until it has a line break"
}

// An unfinished comment hides no entry, so it's only mentioned if the file is held.
fn held_problems<T>(objection: Objection, offer: Offer<T>) -> List<Text> {
  why = explain(objection, offer)
  if offer.unfinished_comment is some(number) { [awaits_line_break(number), why] } else { [why] }
}

fn explain<T>(objection: Objection, offer: Offer<T>) -> Text {
  var advice = "so it may be half-synced"
  if offer.can_be_closed {
    advice += ". If it's complete, add the last line `end {offer.entries.size}`"
  }

  // A missing book may be held for the points that it would lose, but it has no lines to mend.
  reason: Objection = if offer.arrival is :gone { :gone } else { objection }
  match reason {
    :being_written => "its corrections wait until the program that's writing it closes it"
    :gone => "it's missing, so its last version is used. To withdraw that, save it as just `end 0`"
    :lacks(point) => "it has lost an entry for {point}, {advice}"
    :lacks_check(point) => "it has lost a check of {point}, {advice}"
    :unresolves(point, why) => "it would leave {point} unresolved ({why.text()}), {advice}"
    :corrects_and_pulls(stake) => "it both corrects {stake} and leaves it pulled, {advice}"
    :waits_for(book) => "it would leave a point without a position, so it waits for {book}"
    :waits_for_others =>
      "it would leave a point without a position, so it waits for the other held books"
  }
}
