// When two spellings are one key.

pub fn is_number(key: Str) -> Bool {
  not key.is_empty() and key.bytes.all(byte => byte.is_digit())
}

// The spelling that all of a key's spellings share: a number loses its leading zeros, down to one
// digit. It stays text, since it may be of any length.
pub fn shortest(key: Str) -> Str {
  if not is_number(key) { return key }
  key[min(key.bytes.skip(0, "0"), key.size - 1)..]
}
