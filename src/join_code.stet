// The code that a tutor gives out, and that students type to join the course.
import sha256

// Codes get copied from a blackboard, so this leaves out 0, 1, I, L and O.
const alphabet = "23456789ABCDEFGHJKMNPQRSTUVWXYZ"
const length = 8

// Nobody can guess the code unless they can guess the seed.
pub fn from_seed(seed: Str) -> Text {
  digest = sha256.sha256(seed)
  var code = ""
  for byte in digest[..length] { code.push(alphabet[Int(byte) % alphabet.size]) }
  code
}

pub fn from_typed(typed: Str) -> Text { typed.upper_ascii().replace(" ", "").replace("-", "") }

expect from_typed(" k7mq-2x 9d ") == "K7MQ2X9D"

test "a code can be typed as it's shown" (seed: Text) {
  code = from_seed(seed)
  expect code.size == 8 and from_typed(code) == code
}
