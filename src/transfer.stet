// The signs that a file was damaged on its way to the drop folder. A baseline is never checked for
// them, since an earlier version of the differ may have accepted it with one.
import ./rejection { Problem }

pub spec fn is_intact(contents: [u8]) -> Bool { not contents.has(0) and contents.last() == '\n' }

// They're in the order that a rejection lists them.
pub fn signs_of_damage(contents: [u8]) -> List<Problem> {
  claim result.is_empty() == is_intact(contents)

  var signs = List<Problem>()
  if line_of_first_zero(contents) is some(line) { signs.push(:zero_byte(line)) }
  if contents.last() != '\n' { signs.push(:cut_off) }
  signs
}

fn line_of_first_zero(contents: [u8]) -> Size? {
  contents[..try contents.find(0)].count(byte => byte == '\n') + 1
}
