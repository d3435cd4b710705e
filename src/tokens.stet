// The secrets that callers prove themselves with. Only their hashes are kept.
import sha256

pub type TokenHash = [u8; 32]

// The token that came with a request, and the staff's, which is a setting and isn't saved.
pub data Credentials { given: TokenHash, staff: TokenHash }

// A token is 16 random bytes, written as 32 lower-case hex digits.
pub fn hash(token: Str) -> TokenHash? {
  if token.size != 32 or not token.bytes.all(c => c is '0'..='9' | 'a'..='f') { return none }
  sha256.sha256(token)
}

pub fn matches(given: TokenHash, expected: TokenHash) -> Bool {
  sha256.constant_time_eq(given, expected)
}
