// Writes a sender's text so that it can't pass for part of a report, and so that a difference in
// spacing or in an invisible character can be seen.
import unicode

fn is_hard_to_see(char: Char) -> Bool {
  char.is_unsafe_to_print()
    or (char.is_space() and char != ' ')
    or unicode.is_default_ignorable(char)
}

pub fn always(text: Str) -> Text {
  var quoted = "\""
  for char in text.chars {
    if is_hard_to_see(char) {
      quoted.add("\\u\{{Int(char).to_radix(16, 1)}}")
    } else {
      if char is '"' | '\\' { quoted.push('\\') }
      quoted.push_char(char)
    }
  }

  quoted + "\""
}

// Leaves the quotes off a key or a name that's one plain word.
pub fn if_needed(text: Str) -> Text {
  is_plain =
    text.bytes.all(byte => byte.is_letter() or byte.is_digit() or byte is '-' | '_' | '.' | '/')
  if is_plain and not text.is_empty() { text } else { always(text) }
}
