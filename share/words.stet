// The kinds of text that people type. A form shows the message that follows each `where`.
import unicode

pub type Name = Text
  where not it.is_blank() and it.char_count() <= 60, "Enter a name of up to 60 characters."

pub type Team = Text where it.char_count() <= 60, "Keep the team's name to 60 characters."

pub type Label = Text
  where not it.is_blank() and it.char_count() <= 12, "Enter a label of up to 12 characters."

pub type Area = Text
  where not it.is_blank() and it.char_count() <= 60, "Enter an area of up to 60 characters."

pub type Note = Text where it.char_count() <= 500, "Keep it to 500 characters."

// Leaves one plain space between words, since a page draws any run of spaces like that.
pub fn tidy(typed: Str) -> Text { unicode.words(typed).join(" ") }
