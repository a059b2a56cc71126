// An access token. Its text is private and it isn't Shown, so it can't be put in a message.
import codec

pub type Token { text: Text }

const random_bytes = 32

// These have a meaning in settings files, so a value that has one isn't a plain token.
const punctuation = ascii_set("\"'`,#$\\[]\{}")

// Returns none unless the word could be a token. An `=` is only allowed as padding at the end, so
// that a whole `KEY=value` line is never taken for one.
pub fn Token.parse(word: [u8]) -> Token? {
  (body, padding) = word.cut('=')
  if body.is_empty() or body.any(byte => byte <= ' ' or byte > '~' or punctuation.has(byte)) {
    return none
  }

  if padding is some(rest) and rest.any(byte => byte != '=') { return none }
  Token { text: try word.utf8() }
}

pub fn Token.generate() -> Token {
  // All of it is random, so that it can't be guessed.
  claim any Random.bytes(count) returned drawn { count == 32 and result.text == codec.hex(drawn) }

  Token { text: codec.hex(Random.bytes(random_bytes)) }
}

pub fn Token.expose(self) -> Str { @text }

test "hex, base64 and prefixed tokens are kept as they are" {
  word = each("9f86d081", "a+b/cw==", "sk_live-1.2~3:4!")
  expect Token.parse(word)?.expose() == word
}

test "other things that a settings file may hold aren't tokens" {
  expect Token.parse(each("", "=", "a b", "KEY=value", "$OTHER", "[a]", "a,b", "\"a\"", "é"))
    is none
}

test "a generated token is long, and can be read back" {
  token = Token.generate()
  expect token.expose().size == 64 and Token.parse(token.expose()) == token
}
