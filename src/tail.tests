import ./helpers { tokens }

fn shown(output: [u8], piece_size: Int = 65536, secrets: Str = "") -> List<Text> {
  var tail = Tail.new()
  for piece in output.chunks(piece_size) { tail.add(piece) }
  is_empty = tail.is_empty()
  lines = tail.show(tokens(secrets))
  expect is_empty == lines.is_empty()
  lines
}

test "blanks at a line's end and empty lines are dropped, and the last needs no ending" {
  expect shown("a \t\r\n\n \r\n  b\nc ", each(1, 3, 100)) == ["  | a", "  |   b", "  | c"]
  expect shown(each("", "\n", " \t\r\n ")) == []
}

test "only the last 10 lines are shown" {
  output = List.filled_by(30, n => "{n}\n\n").join("")
  expect shown(output, each(1, 7, 60, 1000)) == List.filled_by(10, n => "  | {20 + n}")
}

test "a line is cut after 200 characters, however many bytes they take" {
  full = each("a", "é", "😀").repeat(200)
  expect shown("{full}{" ".repeat(each(0, 5000))}\n") == ["  | {full}"]
  expect shown("{full}{" ".repeat(each(0, 5000))}b\n") == ["  | {full}..."]
}

test "a tab becomes a space, and other control characters and bad bytes are replaced" {
  bad: List<u8> = [0x1b, 'a', '\t', '\r', 0, 0xff, 'b', 0x0c]
  expect shown(bad) == ["  | �a ���b�"]
}

test "what follows a Basic header is hidden to the end of its line, a # for each character" {
  header = each("Authorization: Basic ", "> Proxy-AUTHORIZATION: basic ")
  expect shown("{header}d2Vi é \r\nnext") == ["  | {header}######", "  | next"]
  expect shown("{header}{"😀".repeat(300)}") == ["  | {header}{"#".repeat(200 - header.size)}..."]
}

test "no part of a token shows, wherever the cut or a piece's end falls" {
  secret = "0123456789".repeat(each(1, 300))
  before = each(190, 199)
  padding = each("x", "😀").repeat(before)
  expect shown("{padding}{secret}!\n", each(1, 195, 65536), secret)
    == ["  | {padding}{"#".repeat(200 - before)}..."]
}

// README.md's rules for which lines are shown and how, on the whole output at once.
fn slow_model(output: [u8]) -> List<Text> {
  var lines = List<Text>()
  for line in output.utf8_lossy().split('\n') {
    var chars = line.char_list()
    while chars.last() is some(' ' | '\t' | '\r') { _ = chars.pop() }
    if chars.is_empty() { continue }
    var text = "  | "
    for char in chars.first_items(200) {
      text.push_char(if char == '\t' { ' ' } else if Int(char) < 32 { '�' } else { char })
    }

    lines.push(if chars.size > 200 { "{text}..." } else { text })
  }

  copy lines.last_items(10)
}

type Run = letters | wide | bad | spaces | tabs | returns | endings | lines | feeds
type Length = Int where 0 <= it <= 1100
type PieceSize = Int where 1 <= it <= 3000

test "any output, in any pieces, is shown as the model says" (
  runs: List<(Run, Length)>,
  piece_size: PieceSize,
) {
  var output = List<u8>()
  for (run, length) in runs {
    for n in 0..length {
      match run {
        :letters => output.push('a')
        :wide => output.extend("😀")
        :bad => output.push(0xff)
        :spaces => output.push(' ')
        :tabs => output.push('\t')
        :returns => output.push('\r')
        :endings => output.push('\n')
        :lines => output.extend("{n}\n")
        :feeds => output.push(0x0c)
      }
    }
  }

  expect shown(output, piece_size) == slow_model(output)
}

const known = "9f86d081884c7d659a2f ZD9PnLUl8kzZKtn6eo= aaaaaaaaab Authorization 12345678 Basic c7"

type Offset = Int where 0 <= it <= 20

type Scrap =
  | of_secret(which: u8, from: Offset, size: Offset)
  | header(upper_case: u32)
  | word
  | wide
  | ending
  | padding(Offset)

fn Scrap.text(self) -> Text {
  match self {
    :of_secret(which, from, size) => {
      words = known.words().list()
      secret = words[Int(which) % words.size]
      "{secret[from % secret.size..].first_bytes(size)}"
    }
    :header(upper_case) => {
      var header: List<u8> = copy "authorization: basic ".bytes
      for at in 0..header.size {
        if header[at].is_letter() and ((upper_case >> at) & 1) == 1 { header[at] -= 32 }
      }

      header.utf8_lossy()
    }
    :word => "no good"
    :wide => "é😀"
    :ending => "\n"
    :padding(tens) => "_".repeat(10 * tens)
  }
}

// README.md's rules for what's hidden, asked of each character of a line in turn.
fn slow_hiding(line: Str) -> Text {
  chars = line.char_list().map(char => "{char}")
  var hidden = ""
  for at, char in chars {
    var is_secret = chars[..at].join("").lower_ascii().contains("authorization: basic ")
    for from in max(at - 7, 0)..=at {
      for end in at + 1..=min(from + 8, chars.size) {
        run = chars[from..end].join("")
        if known.words().any(word => word == run or (end - from == 8 and word.contains(run))) {
          is_secret = true
        }
      }
    }

    hidden.add(if is_secret { "#" } else { char })
  }

  hidden
}

test "however a check cuts up its secrets, they're hidden and nothing else is" (
  scraps: List<Scrap>,
  piece_size: PieceSize,
) {
  output = scraps.map(scrap => scrap.text()).join("")
  report = shown(output, piece_size, known)
  for secret in known.words() {
    for from in 0..=secret.size - 8 {
      expect not report.join("\n").contains(secret[from..from + 8])
    }
  }

  expect report == slow_model(output.lines().map(line => slow_hiding(line.trim_end())).join("\n"))
}
