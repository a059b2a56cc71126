import ./phases { Holdings, Receiver }
import ./token { Token }

// The tokens that these words spell.
pub fn tokens(words: Str) -> List<Token> { words.words().map(word => one_token(word)) }

pub fn one_token(word: Str) -> Token { Token.parse(word) else panic("not a token") }

pub fn holdings(callers: Str, lists: [Str]) -> Holdings {
  Holdings {
    callers: tokens(callers),
    receivers: lists.map(list => Receiver { listed: tokens(list) }),
  }
}

// A map's entry for a token. A service is written `file` or `file:KEY`, and its reload check is
// `reload file`.
pub fn entry(name: Str, callers: Str, receivers: Str) -> Text {
  "\"{name}\": \{\"callers\": [{services(callers)}], \"receivers\": [{services(receivers)}]}"
}

fn services(words: Str) -> Text {
  words.words()
    .map(word => {
      (file, key) = word.cut(':')
      key_member = if key is some(name) { "\"key\": \"{name}\", " } else { "" }
      "\{\"file\": \"{file}\", {key_member}\"reload\": [\"reload\", \"{file}\"]}"
    })
    .join(", ")
}

pub fn map_of(entries: [Text]) -> Text { "\{\"tokens\": \{{entries.join(", ")}}}" }

// Stands in for what retoken runs apart from checks. The simulated machine's pipes have no modes.
pub fn other_program(program: Str) -> u8 {
  if program == "/bin/chmod" { 0 } else { panic("there's no {program}") }
}
