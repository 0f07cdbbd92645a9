// Says which names count as the same, so that a club can tell their people apart.
import unicode

// Two names match if this is the same for both. It leaves out capitals, spaces, and characters that
// can't be seen, such as a space with no width.
pub fn likeness(name: Str) -> Text {
  parts = unicode.split_where(name, c => is_space_or_ignorable(c) or is_nonprinting(c))
  unicode.name_key(parts.join(""))
}

pub fn without_nonprinting(name: Str) -> Text { unicode.split_where(name, is_nonprinting).join("") }

// These help to spell a name, as the joiners in Persian and in emoji do.
fn is_space_or_ignorable(c: Char) -> Bool { c.is_space() or unicode.is_default_ignorable(c) }

// A nonprinting character is any other that isn't meant to be seen. The two symbols are the
// placeholder for an object, and Braille with no dots.
fn is_nonprinting(c: Char) -> Bool {
  not is_space_or_ignorable(c) and (not unicode.is_printable(c) or c is '\u{fffc}' | '\u{2800}')
}
