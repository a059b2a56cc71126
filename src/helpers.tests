import ./phases { Holdings, Receiver }
import ./token { Token }

pub const rotate_billing = "rotate map.json billing"
pub const undo_billing = "undo map.json billing"

// The tokens that these words spell.
pub fn tokens(words: Str) -> List<Token> { words.words().map(word => one_token(word)) }

pub fn one_token(word: Str) -> Token { Token.parse(word) else panic("not a token") }

pub fn holdings(callers: Str, lists: [Str]) -> Holdings {
  Holdings {
    callers: tokens(callers),
    receivers: lists.map(list => Receiver { listed: tokens(list) }),
  }
}

// A service as a map has it. Its setting is written `file` or `file:KEY`.
pub fn service_json(setting: Str, reload: Str = "true") -> Text {
  (file, key) = setting.cut(':')
  key_member = if key is some(name) { "\"key\": \"{name}\", " } else { "" }
  words = reload.words().map(word => "\"{word}\"").join(", ")
  "\{\"file\": \"{file}\", {key_member}\"reload\": [{words}]}"
}

// A map's entry for a token.
pub fn entry_of(name: Str, callers: [Text], receivers: [Text]) -> Text {
  "\"{name}\": \{\"callers\": [{callers.join(", ")}], \"receivers\": [{receivers.join(", ")}]}"
}

// The same, with a service for each word, whose check is `reload FILE`.
pub fn entry(name: Str, callers: Str, receivers: Str) -> Text {
  entry_of(name, reloading(callers), reloading(receivers))
}

fn reloading(settings: Str) -> List<Text> {
  settings.words().map(setting => service_json(setting, "reload {setting.cut(':').0}"))
}

pub fn map_of(entries: [Text], journal: Str? = none) -> Text {
  journal_member = if journal is some(folder) { "\"journal\": \"{folder}\", " } else { "" }
  "\{{journal_member}\"tokens\": \{{entries.join(", ")}}}"
}

// Stands in for what retoken runs apart from checks. The simulated machine's pipes have no modes.
pub fn other_program(program: Str) -> u8 {
  if program == "/bin/chmod" { 0 } else { panic("there's no {program}") }
}
