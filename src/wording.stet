// What a new name or reason has to be. Older versions asked less, so what's read from the database
// isn't held to this.
import unicode

fn is_visible(c: Char) -> Bool {
  not c.is_space() and unicode.category(c) != :control and not unicode.is_default_ignorable(c)
}

// Postgres can't keep a NUL.
pub fn is_legible(text: Str) -> Bool { text.chars.any(c => is_visible(c)) and not text.has(0) }

pub type Legible = Text where is_legible(it), "must have a visible character, and no NUL"
