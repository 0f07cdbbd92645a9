// Keeps a name from changing the order of the words around it. This uses Unicode's own characters
// for that, and no markup, so that it also works in an email, a question or a window's title.

// Call this wherever a reader's name, a club's name, a title or an author is shown.
pub fn isolated(name: Str) -> Text {
  var kept = "", has_right_to_left = false
  for c in name.chars {
    match c {
      // These force a direction on whatever follows, or could end the isolate early.
      '\u{202a}'..='\u{202e}' | '\u{2066}'..='\u{2069}' => continue

      // A new paragraph would end it too.
      '\n' | '\r' | '\u{1c}'..='\u{1e}' | '\u{85}' | '\u{2028}' | '\u{2029}' => kept.push(' ')
      else => kept.push_char(c)
    }

    if may_run_right_to_left(c) { has_right_to_left = true }
  }

  // Other names need no isolate, which an old mail program may draw as two boxes.
  if has_right_to_left { "\u{2068}{kept}\u{2069}" } else { kept }
}

// These are the right-to-left mark, and the blocks that Unicode keeps for such scripts.
fn may_run_right_to_left(c: Char) -> Bool {
  c is '\u{200f}' | '\u{590}'..='\u{8ff}' | '\u{fb1d}'..='\u{fdff}' | '\u{fe70}'..='\u{fefe}'
    | '\u{10800}'..='\u{10fff}' | '\u{1e800}'..='\u{1efff}'
}
