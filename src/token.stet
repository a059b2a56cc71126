// An access token. Its text is private and it isn't Shown, so it can't be put in a message.
import codec

pub type Token { text: Text }

const random_bytes = 32

// These have a meaning in settings files, so a value that has one isn't a plain token.
const punctuation = ascii_set("\"'`,#$\\[]\{}")

// Returns none unless the word could be a token. An `=` is only allowed as padding at the end, so
// that a whole `KEY=value` line is never taken for one.
pub fn Token.parse(word: [u8]) -> Token? {
  (body, padding) = word.cut('=')
  if body.is_empty() or body.any(byte => byte <= ' ' or byte > '~' or punctuation.has(byte)) {
    return none
  }

  if padding is some(rest) and rest.any(byte => byte != '=') { return none }
  Token { text: try word.utf8() }
}

pub fn Token.generate() -> Token {
  // All of it is random, so that it can't be guessed.
  claim any Random.bytes(count) returned drawn { count == 32 and result.text == codec.hex(drawn) }

  Token { text: codec.hex(Random.bytes(random_bytes)) }
}

pub fn Token.expose(self) -> Str { @text }

// Less of a token than this may well be an ordinary word.
const longest_piece = 8

// The text with a `#`, which no token has, for each byte that's in a piece of one of these tokens.
// A piece is any 8 bytes in a row, or all of a shorter token. Pieces may overlap.
pub fn hide(text: [u8], tokens: [Token]) -> List<u8> {
  claim result.size == text.size and every at, byte in result { byte == text[at] or byte == '#' }

  // No byte is left of 8 in a row from any of these tokens, or of a shorter token that's whole.
  claim every token in tokens {
    size = min(token.text.size, 8)
    every from in 0..=token.text.size - size {
      every at in 0..=text.size - size {
        if text[at..at + size] == token.text.bytes[from..from + size] {
          every each in at..at + size { result[each] == '#' }
        }
      }
    }
  }

  pieces = pieces_among(short_runs(text), tokens)
  List.filled_by(text.size, at => if is_in_a_piece(text, at, pieces) { '#' } else { text[at] })
}

fn is_in_a_piece(text: [u8], at: Int, pieces: Set<List<u8>>) -> Bool {
  claim every size in 1..=longest_piece {
    every from in 0..=text.size - size {
      if from <= at < from + size and pieces.has(text[from..from + size]) { result }
    }
  }

  for size in 1..longest_piece + 1 {
    for from in max(at - size + 1, 0)..min(at, text.size - size) + 1 {
      if pieces.has(text[from..from + size]) { return true }
    }
  }

  false
}

// Every run of the text's bytes that's short enough to be a piece.
fn short_runs(text: [u8]) -> Set<List<u8>> {
  claim every size in 1..=longest_piece {
    every at in 0..=text.size - size { result.has(text[at..at + size]) }
  }

  var runs = Set<List<u8>>()
  for size in 1..longest_piece + 1 {
    for at in 0..text.size - size + 1 { runs.add(text[at..at + size]) }
  }

  runs
}

// There may be far more tokens than runs, so their other pieces aren't kept.
fn pieces_among(runs: Set<List<u8>>, tokens: [Token]) -> Set<List<u8>> {
  claim every token in tokens {
    size = min(token.text.size, longest_piece)
    every from in 0..=token.text.size - size {
      piece = token.text.bytes[from..from + size]
      if runs.has(piece) { result.has(piece) }
    }
  }

  var pieces = Set<List<u8>>()
  for token in tokens {
    size = min(token.text.size, longest_piece)
    for from in 0..token.text.size - size + 1 {
      piece = token.text.bytes[from..from + size]
      if runs.has(piece) { pieces.add(piece) }
    }
  }

  pieces
}

test "hex, base64 and prefixed tokens are kept as they are" {
  word = each("9f86d081", "a+b/cw==", "sk_live-1.2~3:4!")
  expect Token.parse(word)?.expose() == word
}

test "other things that a settings file may hold aren't tokens" {
  expect Token.parse(each("", "=", "a b", "KEY=value", "$OTHER", "[a]", "a,b", "\"a\"", "é"))
    is none
}

test "a generated token is long, and can be read back" {
  token = Token.generate()
  expect token.expose().size == 64 and Token.parse(token.expose()) == token
}

fn hidden(line: Str, words: Str) -> Text {
  hide(line, words.words().map(word => Token { text: word })).utf8_lossy()
}

test "a token is hidden wherever it is, and nothing else changes" {
  expect hidden("K=abc, \"xabcx\" ab é", "abc other") == "K=###, \"x###x\" ab é"
}

test "tokens that overlap or hold each other are hidden whole" {
  expect hidden("abcdef.", each("abc abcdef", "abcdef abc", "abcd cdef")) == "######."
  expect hidden("ababa", "aba") == "#####"
}

test "so is any piece of a token, unless it's short" {
  expect hidden("K=01234567", "0123456789") == "K=########"
  expect hidden("K=0123456", "0123456789") == "K=0123456"
  expect hidden("(12345678) 23456789. 3456789", "0123456789") == "(########) ########. 3456789"
}
