// An access token. Its text is private and it isn't Shown, so it can't be put in a message.
import codec

pub type Token { text: Text }

const random_bytes = 32

// These have a meaning in settings files, so a value that has one isn't a plain token.
const punctuation = ascii_set("\"'`,#$\\[]\{}")

// Returns none unless the word could be a token. An `=` is only allowed as padding at the end, so
// that a whole `KEY=value` line is never taken for one.
pub fn Token.parse(word: [u8]) -> Token? {
  (body, padding) = word.cut('=')
  if body.is_empty() or body.any(byte => byte <= ' ' or byte > '~' or punctuation.has(byte)) {
    return none
  }

  if padding is some(rest) and rest.any(byte => byte != '=') { return none }
  Token { text: try word.utf8() }
}

pub fn Token.generate() -> Token {
  // All of it is random, so that it can't be guessed.
  claim any Random.bytes(count) returned drawn { count == 32 and result.text == codec.hex(drawn) }

  Token { text: codec.hex(Random.bytes(random_bytes)) }
}

pub fn Token.expose(self) -> Str { @text }

// Less of a token's start than this may well be an ordinary word.
const shortest_part = 8

// The line with a `#`, which no token has, for each byte of these tokens. They may overlap, and the
// line may end partway through one.
pub fn hide(line: [u8], tokens: [Token]) -> List<u8> {
  claim result.size == line.size and every at, byte in result { byte == line[at] or byte == '#' }

  // No byte is left of 8 in a row from any of these tokens, or of a shorter token that's whole.
  claim every token in tokens {
    size = min(token.text.size, 8)
    every from in 0..=token.text.size - size {
      every at in 0..=line.size - size {
        if line[at..at + size] == token.text.bytes[from..from + size] {
          every each in at..at + size { result[each] == '#' }
        }
      }
    }
  }

  var hidden: List<u8> = copy line
  for token in tokens {
    secret = token.text.bytes
    if not line.contains(secret.first_items(shortest_part)) { continue }
    for at in 0..line.size {
      part = line[at..].first_items(secret.size)
      if part == secret or (part.size >= shortest_part and secret.starts_with(part)) {
        for each in at..at + part.size { hidden[each] = '#' }
      }
    }
  }

  hidden
}

test "hex, base64 and prefixed tokens are kept as they are" {
  word = each("9f86d081", "a+b/cw==", "sk_live-1.2~3:4!")
  expect Token.parse(word)?.expose() == word
}

test "other things that a settings file may hold aren't tokens" {
  expect Token.parse(each("", "=", "a b", "KEY=value", "$OTHER", "[a]", "a,b", "\"a\"", "é"))
    is none
}

test "a generated token is long, and can be read back" {
  token = Token.generate()
  expect token.expose().size == 64 and Token.parse(token.expose()) == token
}

fn hidden(line: Str, words: Str) -> Text {
  hide(line, words.words().map(word => Token { text: word })).utf8_lossy()
}

test "a token is hidden wherever it is, and nothing else changes" {
  expect hidden("K=abc, \"xabcx\" ab é", "abc other") == "K=###, \"x###x\" ab é"
}

test "tokens that overlap or hold each other are hidden whole" {
  expect hidden("abcdef.", each("abc abcdef", "abcdef abc", "abcd cdef")) == "######."
  expect hidden("ababa", "aba") == "#####"
}

test "so is the start of a token that ends the line, unless it's short" {
  expect hidden("K=01234567", "0123456789") == "K=########"
  expect hidden("K=0123456", "0123456789") == "K=0123456"
}
