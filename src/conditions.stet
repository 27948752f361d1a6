// Says whether a file is whole, and what it offers. The books and the stake log are alike in that.
import system { FsError }
import ./offers { Arrival, Offer }
import ./sheets { BadLine, Ending, Sheet }

// A file is at rest if no program was writing it while it was read.
pub type Found = missing | unreadable(FsError) | contents(List<u8>, is_at_rest: Bool)

pub type Condition =
  | missing
  | unreadable(FsError)
  | bad_line(BadLine)
  | parsed(ending: Ending, entry_count: Int)

// A missing file isn't damaged, since it may only have been renamed.
pub fn Condition.is_damaged(self) -> Bool { self is not (:missing | :parsed(:open | :closed, _)) }

// `entries` is empty unless the file was parsed.
pub type Examined<T> {
  pub readonly condition: Condition,
  entries: List<T> = [],
  is_at_rest: Bool = true,
}

pub fn examine<T: Owned>(found: Found, parse: fn([u8]) -> Sheet<T> fails BadLine) -> Examined<T> {
  match found {
    :missing => Examined<T> { condition: :missing }
    :unreadable(reason) => Examined<T> { condition: :unreadable(reason) }
    :contents(contents, is_at_rest) => {
      sheet = parse(contents) catch line { return Examined<T> { condition: :bad_line(line) } }
      Examined<T> {
        condition: :parsed(sheet.ending, sheet.entries.size),
        entries: sheet.entries,
        is_at_rest,
      }
    }
  }
}

// A file that can't be read, or has a bad line, offers nothing.
pub fn Examined.into_offer(take self) -> Offer<T>? {
  arrival: Arrival = match @condition {
    :unreadable(_) | :bad_line(_) => return none
    :missing => :gone
    :parsed(_, _) if not @is_at_rest => :being_written
    :parsed(:closed, _) => :closed
    :parsed(_, _) => :open
  }

  Offer<T> { entries: @entries, arrival }
}
