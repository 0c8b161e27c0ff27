// What can't be seen in a text.
import unicode

pub fn looks_blank(text: Str) -> Bool { trim_unseen(text).is_empty() }

// Copied text often has no-break spaces, direction marks and the like at the ends of its lines.
pub fn trim_unseen(text: Str) -> Str {
  unicode.trim_where(text, char => char.is_space() or unicode.is_default_ignorable(char))
}
