// The words of the notices about books and the stake log.
import ./conditions { Condition }
import ./offers { Objection }
import ./sheets { BadLine }

// A log with the wrong name would otherwise look like good news.
pub const no_stake_log = "it's missing, so no stakes are known"

pub fn copy_of(stake_log: Str) -> Text {
  "it may be a copy of the stake log, and isn't used. Add what {stake_log} lacks, and move it away"
}

// Says what's wrong with the file itself, and then why it's held, if it is.
pub fn problems(condition: Condition, objection: Objection?) -> List<Text> {
  var said: List<Text> = match condition {
    :unreadable(reason) => ["it can't be read: {reason}"]
    :bad_line(BadLine { line_number, message }) => [
      "line {line_number}: {message}. No change to the file is used until that's mended",
    ]
    :parsed(:unfinished_entry(line_number), _) => [awaits_line_break(line_number)]

    // Filler hides no entry, so it's only mentioned if the file is held.
    :parsed(:unfinished_filler(line_number), _) if objection is not none => [
      awaits_line_break(line_number),
    ]
    :missing | :parsed(_, _) => []
  }

  if objection is some(reason) { said.push(why_held(reason, condition)) }
  said
}

fn awaits_line_break(line_number: Int) -> Text {
  "line {line_number} isn't used until it has a line break"
}

fn why_held(objection: Objection, condition: Condition) -> Text {
  var advice = "so it may be half-synced"
  if condition is :parsed(:open, entry_count) {
    advice += ". If it's complete, add the last line `end {entry_count}`"
  }

  // A missing book may be held for the points that it would lose, but it has no lines to mend.
  reason: Objection = if condition is :missing { :gone } else { objection }
  match reason {
    :being_written => "its corrections wait until the program that's writing it closes it"
    :gone => "it's missing, so its last version is used. To withdraw that, save it as just `end 0`"
    :lacks(point) => "it has lost an entry for {point}, {advice}"
    :lacks_check(point) => "it has lost a check of {point}, {advice}"
    :unresolves(point, why) => "it would leave {point} unresolved ({why.text()}), {advice}"
    :corrects_and_pulls(stake) => "it both corrects {stake} and leaves it pulled, {advice}"
    :waits_for(book) => "it would leave a point without a position, so it waits for {book}"
    :waits_for_others =>
      "it would leave a point without a position, so it waits for the other held books"
  }
}
