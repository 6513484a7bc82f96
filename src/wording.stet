// What a name or a reason has to be when it's new, and what it may be when it's read back.
import error
import unicode

// ## New text

fn is_visible(c: Char) -> Bool {
  not c.is_space() and unicode.category(c) != :control and not unicode.is_default_ignorable(c)
}

// Postgres can't keep a NUL.
pub fn is_legible(text: Str) -> Bool { text.chars.any(c => is_visible(c)) and not text.has(0) }

type Legible = Text where is_legible(it), "must have a visible character, and no NUL"

pub type EventName = Legible where it.char_count() <= 200, "must have 1 to 200 characters"
pub type Reason = Legible where it.char_count() <= 500, "must have 1 to 500 characters"

// A new athlete has to be legible too. `Athlete` can't ask that, since saved marks are read with
// it. The message is spelled out because a `where` can't share its own.
pub fn check_new_athlete(athlete: Athlete) {
  if not is_legible(athlete) {
    fail error.with_field(error.bad_request("must have a visible character, and no NUL"), "athlete")
  }
}

// ## Saved text
// Text that was saved before it had to be legible still has to be read. So a saved event's name and
// a saved reason are any `Text`, and a saved athlete only can't be blank or too long.

pub type Athlete = Text
  where it.char_count() <= 200 and not unicode.trim(it).is_empty(), "must have 1 to 200 characters"
