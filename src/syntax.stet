// Finds and replaces the tokens in a settings file, and leaves its other bytes alone.
//
// With a key, they're the value of a `KEY=a,b` line. With none, the file has a token on each line.
import ./token { Token }

// No message quotes the file, since what it can't make sense of may still be a secret.
pub table Flaw | message: Str {
  missing      | "no line sets it"
  repeated     | "more than one line sets it"
  declared     | "a shell's declaration sets it, in another form than export KEY=value"
  bad_value    | "its value isn't a plain token, or a list of them with commas between"
  needs_quotes | "its value has one of ; & | < > ( ), which may end it unless it's in quotes"
  bad_line     | "a line is neither a token nor a comment (does the map need a \"key\"?)"
  not_writable | "the new value wouldn't read back"
}

pub fn read(contents: [u8], key: Text?) -> List<Token> {
  some(name) = key else return read_lines(contents)
  span = find_value(contents, name)
  value = contents[span.from..span.end]
  if value.trim().is_empty() { return [] }
  var tokens = List<Token>()
  for word in value.split(',') {
    tokens.push(Token.parse(word.trim()) else fail Flaw.bad_value)
  }

  tokens
}

// The tokens that `read` finds. If it fails, then every word that may be a token, or a part of one.
pub fn possible_tokens(contents: [u8], key: Text?) -> List<Token> {
  read(contents, key) catch _ {
    lines = contents.split('\n').filter(line => not is_blank_or_comment(line))
    lines.flat_map(line => line.split_in(separators).filter_map(word => Token.parse(word)))
  }
}

const separators = ascii_set_where(byte => {
  Token.parse([byte]) is none or operators.has(byte) or byte == ':'
})

// Returns the contents with these tokens in place of those that `read` finds.
pub fn write(contents: [u8], key: Text?, tokens: [Token]) -> List<u8> {
  claim if succeeds { read(result, key) == tokens }

  edited = if key is some(name) {
    write_value(contents, name, tokens)
  } else {
    write_lines(contents, tokens)
  }

  if read(edited, key) != tokens { fail Flaw.not_writable }
  edited
}

// The blanks around a caller's token, in its quotes or on its line. `write` doesn't give them to
// another token, since a service may take them as part of it.
pub data Margins { before: Text, after: Text }

// The contents have to hold one token.
pub fn margins(contents: [u8], key: Text?) -> Margins {
  span = find_entry(contents, key)
  entry = contents[span.from..span.end]
  Margins {
    before: entry[..entry.size - entry.trim_start().size].utf8_lossy(),
    after: entry[entry.trim_end().size..].utf8_lossy(),
  }
}

// Reverses a `write` that replaced this token, and dropped these margins.
pub fn write_back(contents: [u8], key: Text?, token: Token, dropped: Margins) -> List<u8> {
  claim if succeeds { read(result, key) == [token] }

  // They may mean something else if the entry has been edited since, as by taking out its quotes.
  restored = with_entry(contents, key, token, dropped)
  edited = if write(restored, key, read(contents, key)) == contents {
    restored
  } else {
    with_entry(contents, key, token, margins(contents, key))
  }

  if read(edited, key) != [token] { fail Flaw.not_writable }
  edited
}

fn with_entry(contents: [u8], key: Text?, token: Token, around: Margins) -> List<u8> {
  span = find_entry(contents, key)
  concat([contents[..span.from], around.before, token.expose(), around.after, contents[span.end..]])
}

// The key's value, or with no key the first token's line.
fn find_entry(contents: [u8], key: Text?) -> Span {
  if key is some(name) { return find_value(contents, name) }
  var from = 0
  for line in contents.split('\n') {
    if not is_blank_or_comment(line) { return Span { from, end: from + line.size } }
    from += line.size + 1
  }

  fail Flaw.missing
}

// Where a value is, without its quotes.
data Span { from: Size, end: Size }

const blanks = ascii_set(" \t\r")

// A shell would end the value at one of these, and so wouldn't see a token that's added after it.
const operators = ascii_set(";&|<>()")

fn find_value(contents: [u8], key: Str) -> Span {
  var found: Span? = none, is_set_elsewhere = false, line_start = 0
  for line in contents.split('\n') {
    if value_start(line, key) is some(start) {
      // Programs disagree about whether the first or the last one counts.
      if found is not none { fail Flaw.repeated }
      span = value_span(line, start)
      found = Span { from: line_start + span.from, end: line_start + span.end }
    } else if is_declaration_of(line, key) {
      fail Flaw.declared
    } else if may_set(line, key) {
      is_set_elsewhere = true
    }

    line_start += line.size + 1
  }

  if found is not none and is_set_elsewhere { fail Flaw.repeated }
  found else fail Flaw.missing
}

// Returns the position after the `=`, if this line sets the key.
fn value_start(line: [u8], key: Str) -> Size? {
  equals = try line.find('=')
  name = line[..equals].trim()
  is_exported = name.words().list() is [first, second] and first == "export" and second == key
  if name == key or is_exported { equals + 1 } else { none }
}

// Whether the line is one such as `readonly KEY=a` or `export OTHER=b KEY=a`.
fn is_declaration_of(line: [u8], key: Str) -> Bool {
  command = line.words().first() else return false
  if not ["export", "readonly", "declare", "typeset"].any(word => command == word) { return false }
  for word in line.words() {
    if word.starts_with("#") { break }
    if word.starts_with("{key}=") { return true }
  }

  false
}

// Whether `KEY=` or `KEY+=` is anywhere before the line's comment, as in `test -e x && KEY=a`.
fn may_set(line: [u8], key: Str) -> Bool {
  for at, byte in line {
    if byte == '#' and (at == 0 or blanks.has(line[at - 1])) { break }
    if at > 0 and is_part_of_name(line[at - 1]) { continue }
    if line[at..].strip_prefix(key) is some(rest) and rest is ['=', ..] | ['+', '=', ..] {
      return true
    }
  }

  false
}

fn is_part_of_name(byte: u8) -> Bool {
  byte.is_letter() or byte.is_digit() or byte is '_' | '.' | '-'
}

fn value_span(line: [u8], start: Size) -> Span {
  from = line.skip(start, blanks)
  if line.get(from) is some(quote) and quote is '"' | '\'' {
    end = from + 1 + (line[from + 1..].find(quote) else fail Flaw.bad_value)
    if not is_blank_or_comment(line[end + 1..]) { fail Flaw.bad_value }
    return Span { from: from + 1, end }
  }

  // A # only begins a comment after a blank.
  var end = start
  for at in from..line.size {
    if line[at] == '#' and blanks.has(line[at - 1]) { break }
    if operators.has(line[at]) { fail Flaw.needs_quotes }
    if not blanks.has(line[at]) { end = at + 1 }
  }

  Span { from: min(from, end), end }
}

// The tokens that stay keep their spaces, which a service may take as part of them.
fn write_value(contents: [u8], key: Str, tokens: [Token]) -> List<u8> {
  span = find_value(contents, key)
  entries = contents[span.from..span.end].split(',').list()
  var edited = List<List<u8>>()
  for at, entry in entries {
    if Token.parse(entry.trim()) is some(token) and tokens.get(edited.size) == token {
      has_become_first = at > 0 and edited.is_empty()
      edited.push(if has_become_first { entry.trim_start() } else { entry })
    }
  }

  is_spaced = entries.size > 1 and entries[1..].all(entry => entry.starts_with(" "))
  for token in tokens[edited.size..] {
    edited.push(concat([
      if is_spaced and not edited.is_empty() { " " } else { "" },
      token.expose(),
    ]))
  }

  concat([contents[..span.from], edited.join(","), contents[span.end..]])
}

fn is_blank_or_comment(line: [u8]) -> Bool { line.trim().first() is none | some('#') }

fn read_lines(contents: [u8]) -> List<Token> {
  var tokens = List<Token>()
  for line in contents.split('\n') {
    if is_blank_or_comment(line) { continue }
    tokens.push(Token.parse(line.trim()) else fail Flaw.bad_line)
  }

  tokens
}

// The tokens that stay keep their lines, and new ones go where the last token was. If the last line
// had no ending, then whichever line comes last has none.
fn write_lines(contents: [u8], tokens: [Token]) -> List<u8> {
  ending = if contents.contains("\r\n") { "\r\n" } else { "\n" }

  // The last line is what follows the last line feed, and so it's usually empty.
  var ended_lines = contents.split('\n').list()
  last_line = ended_lines.pop() else panic("a split has at least one part")

  var edited = List<u8>(), kept = 0, insert_at = 0
  for line in ended_lines {
    found = Token.parse(line.trim())
    is_kept_token = found is not none and tokens.get(kept) == found
    if found is none or is_kept_token {
      edited.extend(line)
      edited.push('\n')
    }

    if is_kept_token { kept += 1 }
    if found is not none { insert_at = edited.size }
  }

  rest = tokens[kept..]
  match Token.parse(last_line.trim()) {
    // It isn't a token, so it stays last.
    none => {
      added = rest.map(token => "{token.expose()}{ending}").join("")
      concat([edited[..insert_at], added, edited[insert_at..], last_line])
    }
    // It stays, and only gets an ending if a new token follows it.
    some(last) if rest.first() == last =>
      concat([edited, last_line, rest[1..].map(token => "{ending}{token.expose()}").join("")])
    // It's dropped, so the line before it comes last.
    some(_) if rest.is_empty() => without_last_ending(edited)
    // New tokens take its place.
    some(_) => concat([edited, rest.map(token => token.expose()).join(ending)])
  }
}

// A carriage return only counts as part of that ending if another line ends with CR LF. Otherwise
// it may have ended the file before a token was added after it, and an undo has to leave it there.
fn without_last_ending(lines: [u8]) -> List<u8> {
  text = lines.strip_suffix("\n") else lines
  if text.contains("\r\n") { text.strip_suffix("\r") else text } else { text }
}
