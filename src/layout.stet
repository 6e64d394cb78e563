// Records how a sender encoded a file, so that the same body can be written again byte for byte.
//
// A body spells a row of symbols: the file's own bytes, or the characters of its base64. A layout
// has the sender's habits, which predict how each symbol is spelled, and lists the exceptions. For
// most senders there are none.
import bytes { Bytes }
import codec

pub type Encoding = verbatim | base64 | quoted_printable

pub table encoding_named(name: Str) -> Encoding? {
  "7bit" or "8bit" or "binary" => :verbatim
  "base64"                     => :base64
  "quoted-printable"           => :quoted_printable
  else                         => none
}

pub data Habits {
  encoding: Encoding,
  width: Size? = none,  // A line is broken before a symbol that would pass this column.
  is_crlf: Bool = false,
  escaped: List<u8> = [],  // the bytes that quoted-printable spells in hex
}

pub data Exception {
  gap: Size,  // how many symbols were spelled as predicted since the last exception
  spelling: List<u8>,
}

pub data Layout { habits: Habits, exceptions: List<Exception>, tail: List<u8> }

Layout is Bytes

type Writer {
  width: Size?,
  line_break: List<u8>,
  is_escaped: [Bool; 256],
  body: List<u8> = [],
  line_start: Size = 0,
}

fn Writer.new(habits: Habits) -> Writer {
  var is_escaped = [false; 256]
  for byte in habits.escaped { is_escaped[byte] = true }
  soft_mark = if habits.encoding is :quoted_printable { "=" } else { "" }
  line_break = concat([soft_mark, if habits.is_crlf { "\r\n" } else { "\n" }])
  Writer { width: habits.width, line_break, is_escaped }
}

const hex_digits = "0123456789ABCDEF"

fn Writer.add_predicted(edit self, symbol: u8) {
  is_escaped = @is_escaped[symbol]
  if not is_escaped and symbol is '\r' | '\n' {
    @body.push(symbol)
    @line_start = @body.size
    return
  }

  size = if is_escaped { 3 } else { 1 }
  if @width is some(width) and @body.size - @line_start + size > width {
    @body.extend(@line_break)
    @line_start = @body.size
  }

  if is_escaped {
    @body.extend(['=', hex_digits[symbol >> 4], hex_digits[symbol & 15]])
  } else {
    @body.push(symbol)
  }
}

fn Writer.add_spelling(edit self, spelling: [u8]) {
  if spelling.find_last('\n') is some(at) { @line_start = @body.size + at + 1 }
  @body.extend(spelling)
}

fn symbols_of(content: [u8], encoding: Encoding) -> List<u8> {
  if encoding is :base64 { codec.base64(content).into_bytes() } else { copy content }
}

// Returns the body that spells `content`, or none if the layout was made for something longer.
pub fn Layout.write(self, content: [u8]) -> List<u8>? {
  symbols = symbols_of(content, @habits.encoding)
  var writer = Writer(@habits), done = 0
  for exception in @exceptions {
    if exception.gap >= symbols.size - done { return none }
    for symbol in symbols[done..done + exception.gap] { writer.add_predicted(symbol) }
    writer.add_spelling(exception.spelling)
    done += exception.gap + 1
  }

  for symbol in symbols[done..] { writer.add_predicted(symbol) }
  writer.add_spelling(@tail)
  take writer.body
}

// Returns a layout that writes `content` as `body`. It's small if that is what `body` decodes to.
pub fn Layout.of(body: [u8], content: [u8], encoding: Encoding) -> Layout {
  habits = guess_habits(body, content, encoding)
  var writer = Writer(habits), exceptions = List<Exception>(), gap = 0
  for symbol in symbols_of(content, encoding) {
    (at, line_start) = (writer.body.size, writer.line_start)
    writer.add_predicted(symbol)
    if body[at..].starts_with(writer.body[at..]) {
      gap += 1
      continue
    }

    writer.body.truncate(at)
    writer.line_start = line_start
    spelling = first_spelling(body[at..], encoding)
    writer.add_spelling(spelling)
    exceptions.push(Exception { gap, spelling })
    gap = 0
  }

  Layout { habits, exceptions, tail: body[writer.body.size..] }
}

const blanks = ascii_set(" \t\r\n")

// Returns the bytes that spell the first symbol of `rest`, with any line breaks before it.
fn first_spelling(rest: [u8], encoding: Encoding) -> [u8] {
  var at = 0
  match encoding {
    :verbatim => {}
    :base64 => at = rest.skip(0, blanks)
    :quoted_printable => {
      while rest[at..].starts_with("=\n") or rest[at..].starts_with("=\r\n") {
        at += rest[at..].find_or_end('\n') + 1
      }

      if escaped_byte(rest[at..]) is not none { at += 2 }
    }
  }

  rest.first_items(at + 1)
}

// Reads quoted-printable's "=XX" from the start of `rest`.
fn escaped_byte(rest: [u8]) -> u8? {
  ['=', high, low, ..] = rest else return none
  u8((try high.to_digit(16)) * 16 + (try low.to_digit(16)))
}

fn guess_habits(body: [u8], content: [u8], encoding: Encoding) -> Habits {
  is_crlf = body.cut('\n').0.ends_with("\r")
  match encoding {
    :verbatim => Habits { encoding }
    :base64 => Habits { encoding, width: usual_width(body.words().list()), is_crlf }
    :quoted_printable => {
      width = usual_width(body.lines().filter_map(line => line.strip_suffix("=")))
      Habits { encoding, width, is_crlf, escaped: mostly_escaped(body, content) }
    }
  }
}

// This leaves out the longest tenth, since one long line would make every other an exception.
fn usual_width(lines: [[u8]]) -> Size? {
  sizes = lines.map(line => Size(line.size)).sorted()
  sizes.get(sizes.size * 9 / 10)
}

fn mostly_escaped(body: [u8], content: [u8]) -> List<u8> {
  var uses = [0; 256], escapes = [0; 256], escaped = List<u8>()
  for byte in content { uses[byte] += 1 }
  for at in 0..body.size {
    if escaped_byte(body[at..]) is some(byte) { escapes[byte] += 1 }
  }

  for byte in 0..256 {
    if escapes[byte] * 2 > uses[byte] { escaped.push(u8(byte)) }
  }

  escaped
}
