import ./helpers { one_token, tokens }

fn rewritten(contents: Str, key: Text?, words: Str) -> Text {
  write(contents, key, tokens(words)).utf8_lossy()
}

test "a value may be quoted, exported, spaced or followed by a comment" {
  line = each(
    "K=a,b",
    "K=a, b\r\n",
    "  K = a,b  # the list",
    "export K='a,b'",
    "export\tK=\"a, b\" # c",
    "#K=x\nKK=y\nXK=z\nK=a,b\nL=$K\n",
  )
  expect read(line, "K") == tokens("a b")
}

test "a list may be empty" { expect read(each("K=", "K=''", "K= # none"), "K") == [] }

test "a setting that could be read in another way is refused" {
  expect read("L=a", "K") fails :missing
  expect read("K=a\nexport K=a", "K") fails :repeated
  value = each("a b", "a,", "a,,b", "\"a", "\"a\"b", "'a','b'", "$OTHER", "[a]", "a#b", "#a", "a\\")
  expect read("K={value}\n", "K") fails :bad_value
}

test "a key that a shell's declaration sets again is refused" {
  expect read("K=a\nreadonly K=a\n", "K") fails :declared
  harmless = each("readonly K", "export L=a # K=a", "declare -x KK=a", "# readonly K=a")
  expect read("K=a\n{harmless}\n", "K") == tokens("a")
}

// Expects this line to be refused above and below the setting, or else to be passed over.
fn expect_sets_again(line: [u8], sets_again: Bool) {
  for contents in [concat([line, "\nK=a\n"]), concat(["K=a\n", line])] {
    if sets_again {
      expect read(contents, "K") fails :repeated
    } else {
      expect read(contents, "K") == tokens("a")
    }
  }
}

test "the key is set again after any byte but those that make it part of a longer name" {
  in_names = "abcdefghijklmnopqrstuvwxyzABCDEFGHIJKLMNOPQRSTUVWXYZ0123456789_.-"
  for byte in 0..256 {
    for sign in ["=", "+="] {
      expect_sets_again(concat(["x", [u8(byte)], "K{sign}b"]), not in_names.bytes.has(u8(byte)))
    }
  }
}

table Phrase  | text: Str   | sets_key: Bool {
  assignment  | "K=b"       | true
  addition    | "K+=b"      | true
  emptying    | "K="        | true
  after_hash  | "L=1#;K=b"  | true
  in_value    | "L=K=b"     | true
  after_other | "KK=1;K=b"  | true
  other_name  | "KK=b"      | false
  other_sign  | "K++=b"     | false
  use         | "L=$K"      | false
  section     | "[K]"       | false
  comparison  | "[ K = b ]" | false
  comment     | "#K=b"      | false
}

test "a line sets the key again if any part of it before a comment does" (
  first: Phrase,
  rest: List<Phrase>,
) {
  phrases = [first] + rest
  line = phrases.map(phrase => phrase.text).join(each(" ", "\t"))
  code = phrases[..phrases.find(:comment) else phrases.size]

  // A line that began with `K=` would be taken for the setting itself.
  start = if line.starts_with("K=") { ": " } else { "" }
  expect_sets_again(start + line, code.any(phrase => phrase.sets_key))
}

test "what ends a value in a shell is only part of a token inside quotes" {
  value = each("a,b;", "a;comment", "a&&b", "a|b", "a>b", "a<b", "(a,b", "a,b)")
  expect read("export K={value}\n", "K") fails :needs_quotes
  expect read("export K='{value}'\n", "K") == tokens(value.replace(",", " "))
}

test "only the value is rewritten" {
  expect rewritten("A=a\r\nexport K = \"a\" # a\r\nB=a", "K", "a b")
    == "A=a\r\nexport K = \"a,b\" # a\r\nB=a"
  expect rewritten("K=a, b\n", "K", "a b c") == "K=a, b, c\n"
  expect rewritten("K= # none\n", "K", "a") == "K=a # none\n"
  expect write(concat([[0xe9], "\nK=a"]), "K", tokens("b")) == concat([[0xe9], "\nK=b"])
}

test "the tokens that stay in a value keep their spaces, and get no others" {
  expect rewritten("K='a '", "K", "a new") == "K='a ,new'"
  expect rewritten("K='a,b, c'", "K", "a b c new") == "K='a,b, c,new'"
}

test "a file of tokens keeps its comments and its line endings" {
  expect read("# web\na\n\n  b \r\n", none) == tokens("a b")
  expect rewritten("a", none, "b") == "b"
  expect rewritten("a\n", none, "b") == "b\n"
  expect rewritten("a", none, "a b") == "a\nb"
  expect rewritten("a\r\n", none, "a b") == "a\r\nb\r\n"
  expect rewritten("a\r\nb", none, "a b c") == "a\r\nb\r\nc"
  expect rewritten("# one\na\n# two\nb\n# end\n", none, "b c") == "# one\n# two\nb\nc\n# end\n"
}

test "if the last line has no ending, then whichever line comes last has none" {
  expect rewritten("a\r\n# end", none, "a b") == "a\r\nb\r\n# end"
  expect rewritten("a\r\nb", none, "b") == "b"
  expect rewritten("a\r\nb", none, "a c d") == "a\r\nc\r\nd"
  expect rewritten("a\nb", none, "a") == "a"
  expect rewritten("a\r\nb\r\nc", none, "a b") == "a\r\nb"
}

test "a carriage return that ended the file is still there when an added token goes" {
  expect rewritten("a\r", none, "a b") == "a\r\nb"
  expect rewritten("a\r\nb", none, "a") == "a\r"
}

test "a file of settings isn't taken for a file of tokens" {
  expect read("K=a\n", none) fails :bad_line
}

// Files are built from these pieces, so that many of them are nearly valid.
table Piece | text: Str {
  key       | "K="
  other_key | "L="
  token     | "a"
  second    | "b"
  comma     | ","
  quote     | "\""
  blank     | " "
  comment   | "#"
  line_feed | "\n"
  crlf      | "\r\n"
}

test "what can be read can be written, and no other line changes" (pieces: List<Piece>) {
  contents = pieces.map(piece => piece.text).join("")
  key: Text? = each(some("K"), none)
  listed = read(contents, key) catch _ { return }
  edited = write(contents, key, listed.filter(token => not tokens("a").has(token)) + tokens("c"))
  expect other_lines(edited.utf8_lossy(), key) == other_lines(contents, key)
}

fn other_lines(contents: Str, key: Text?) -> List<Text> {
  contents.lines().map(line => "{line}").filter(line => if key is none {
    line.trim().starts_with("#")
  } else {
    not line.trim().starts_with("K=")
  })
}

// The next two tests build a valid file from its parts, so they know every byte to expect.
table ListLine | text: Str  | token: Str {
  old_token    | "old"      | "old"
  indented     | "\told "   | "old"
  longer       | " older\t" | "older"
  comment      | " # old"   | ""
  spaces       | "  "       | ""
  empty        | ""         | ""
}

test "a file of tokens only gains the new token's line, and only loses the old one's" (
  first: ListLine,
  rest: List<ListLine>,
) {
  lines = [first] + rest
  ending = if rest.is_empty() { "\n" } else { each("\n", "\r\n") }
  listed = lines.map(line => line.token).join(" ")
  var model = lines.map(line => line.text)
  contents = model.join(ending)
  expect read(contents, none) == tokens(listed)

  model.insert((lines.find_last_where(line => line.token != "") else -1) + 1, "new")
  added = rewritten(contents, none, "{listed} new")
  expect added == model.join(ending)

  model.retain(line => line.trim() != "old")
  kept = listed.words().filter(word => word != "old").join(" ")
  expect rewritten(added, none, "{kept} new") == model.join(ending)
}

table OtherLine | text: Str {
  same_value    | "L=old,other\n"
  longer_key    | "KK=old\r\n"
  suffix        | "export XK='old'\n"
  in_value      | "L=$K,old\n"
  comment       | "# K=old\n"
  not_ours      | "[é] \"$ \n"
  empty         | "\n"
}

test "no byte of a settings file changes but those of the value" (
  above: List<OtherLine>,
  below: List<OtherLine>,
) {
  quote = each("", "\"", "'")
  separator = each(",", ", ")
  start = above.map(line => line.text).join("") + each("K=", " export\tK = ") + quote
  end = quote + each("\n", " \r\n", " # old, 'K=old'\n") + below.map(line => line.text).join("")
  contents = "{start}old{separator}other{end}"
  expect read(contents, "K") == tokens("old other")
  expect rewritten(contents, "K", "other new") == "{start}other{separator}new{end}"
}

table Entry | text: Str {
  plain     | "a"
  leading   | " b"
  trailing  | "c "
  tabbed    | "\td\t"
}

test "a list's other entries keep every byte through a rotation" (first: Entry, rest: List<Entry>) {
  others = ([first] + rest).map(entry => entry.text)
  listed = others.join(" ")
  at = each(1..=others.size)
  (above, below) = (others[..at].join(","), others[at..].map(entry => ",{entry}").join(""))

  added = rewritten("K='{above},old{below}'", "K", "{above} old {below} new".replace(",", " "))
  expect added == "K='{above},old{below},new'"
  expect rewritten(added, "K", "{listed} new") == "K='{above}{below},new'"
}

test "a token's margins aren't given to the one that replaces it" {
  expect rewritten("K=' a\t' # a\n", "K", "b") == "K='b' # a\n"
  expect rewritten("# a\n  a \n# end", none, "b") == "# a\nb\n# end"
}

test "margins aren't put back in an entry that has been edited since" {
  dropped = margins("K=' a '", "K")
  expect write_back("K=b\n", "K", one_token("a"), dropped) == "K=a\n".bytes
  expect write_back("K='b\t'", "K", one_token("a"), dropped) == "K='a\t'".bytes
  expect write_back("b\n", none, one_token("a"), margins("a\r\n", none)) == "a\n".bytes
}

// Switches a caller's token, or adds one to a list, and expects the way back to restore every byte.
fn expect_reversible(contents: Str, key: Text?) {
  listed = read(contents, key) catch _ { return }

  // A rotation can't be undone on a list that had no token.
  if listed.is_empty() { return }
  expect write(write(contents, key, listed + tokens("new")), key, listed) == contents.bytes
  if listed is [only] {
    switched = write(contents, key, tokens("new"))
    expect write_back(switched, key, only, margins(contents, key)) == contents.bytes
  }
}

// Calls `visit` with each text that's the start and then at most this many parts.
fn each_text(start: Str, parts: [Str], most: Int, visit: fn(Str)) {
  visit(start)
  if most == 0 { return }
  for part in parts { each_text(start + part, parts, most - 1, visit) }
}

test "every byte of a short file comes back when a rotation's edit is reversed" {
  each_text("", ["a", "#", " ", "\r", "\n"], 7, contents => expect_reversible(contents, none))
  parts = ["a", ",", "'", " ", "#", "\r", "\n"]
  each_text("K=", parts, 6, contents => expect_reversible(contents, "K"))
}

test "every byte of a longer file comes back too" (pieces: List<Piece>, lines: List<ListLine>) {
  expect_reversible(pieces.map(piece => piece.text).join(""), each(some("K"), none))
  ended = lines.map(line => line.text).join(each("\n", "\r\n")) + each("", "\r", "\n", "\r\n")
  expect_reversible(ended, none)
}
