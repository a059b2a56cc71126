// The end of what a reload check printed. It takes little memory, however much that was.
import printf
import ./token { Token }

const most_lines = 10
const most_chars = 200

// More than a line's shown characters can take, so a token that the cut splits is still recognized.
const kept_bytes = 1024

const blanks = ascii_set(" \t\r")
const blanks_and_endings = ascii_set(" \t\r\n")

// It may hold tokens, so its bytes are private and only come out with those hidden.
pub type Tail {
  lines: List<List<u8>> = [],  // The starts of the last lines that have ended and aren't empty.
  current: List<u8> = [],      // The start of the line that hasn't ended.
  has_more: Bool = false,      // Whether the rest of that line has more than blanks.
}

pub fn Tail.new() -> Tail { Tail {} }

pub fn Tail.is_empty(self) -> Bool {
  @lines.is_empty() and not @has_more and @current.all(byte => blanks.has(byte))
}

// Takes the next piece of the output, which may begin or end anywhere in a line.
pub fn Tail.add(edit self, piece: [u8]) {
  var rest = piece
  if start_of_last_lines(piece) is some(start) {
    self = Tail {}
    rest = piece[start..]
  }

  loop {
    (part, after) = rest.cut('\n')
    kept = part.first_items(kept_bytes - @current.size)
    @current.extend(kept)
    if part[kept.size..].any(byte => not blanks.has(byte)) { @has_more = true }
    rest = after else return
    @end_line()
  }
}

// Returns none unless the piece has all the lines that could be shown. Skipping to them keeps a
// check that prints a lot from waiting for us.
fn start_of_last_lines(piece: [u8]) -> Size? {
  var before = piece
  for _ in 0..most_lines {
    before = before[..try before.trim_end_chars(blanks_and_endings).find_last('\n')]
  }

  before.size + 1
}

fn Tail.end_line(edit self) {
  line = if @has_more { @current[..] } else { @current.trim_end_chars(blanks) }
  if not line.is_empty() { @lines.push(copy line) }
  if @lines.size > most_lines { _ = @lines.remove(0) }
  @current.clear()
  @has_more = false
}

// The lines as a report shows them.
pub fn Tail.show(self, tokens: [Token]) -> List<Text> {
  var ended = copy self
  ended.end_line()
  if ended.lines.is_empty() { return [] }

  // The lines are searched together, since there may be very many tokens.
  text = ended.lines.map(line => hide_credentials(line.utf8_lossy().replace("\t", " "))).join("\n")
  token.hide(text, tokens).split('\n').map(line => "  | {printable(line)}")
}

// What follows this is in base64, so a token in it can't be recognized.
const basic_header = "authorization: basic "

fn hide_credentials(line: Str) -> Text {
  start = line.lower_ascii().find_bytes(basic_header) else return line
  end = start + basic_header.size
  line[..end] + "#".repeat(line[end..].char_count())
}

fn printable(line: [u8]) -> Text {
  text = printf.replace_control_chars(line.utf8_lossy())
  if text.char_count() <= most_chars { return text }
  var cut = ""
  for char in text.char_list()[..most_chars] { cut.push_char(char) }
  "{cut}..."
}
