// When two spellings are one key.

pub fn is_number(key: Str) -> Bool {
  not key.is_empty() and key.bytes.all(byte => byte.is_digit())
}

// The spelling that all of a key's spellings share: a number loses its leading zeros, down to one
// digit. It stays text, since it may be of any length.
pub fn shortest(key: Str) -> Str {
  if not is_number(key) { return key }
  key[min(key.bytes.skip(0, "0"), key.size - 1)..]
}

// Whether `padded` is a key of digits with any number of zeros put before it.
spec fn pads(padded: [u8], key: [u8]) -> Bool {
  0 < key.size <= padded.size
    and (every byte in key { '0' <= byte <= '9' })
    and (every index in 0..padded.size - key.size { padded[index] == '0' })
    and padded[padded.size - key.size..] == key
}

// Leading zeros don't count in a key of digits, and keys that differ in anything else are never
// one.
pub proof fn only_zeros_are_ignored(one: Str, other: Str) {
  claim (shortest(one) == shortest(other))
    == (one == other or pads(one.bytes, other.bytes) or pads(other.bytes, one.bytes))
}
