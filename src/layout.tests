import ./samples { noise }

fn exceptions_in(body: [u8], content: [u8], encoding: Encoding) -> Int {
  layout = Layout.of(body, content, encoding)
  expect layout.write(content) == copy body
  layout.exceptions.size + layout.tail.size
}

test "any body is written again, even one that doesn't spell the content" (
  body: List<u8>,
  content: List<u8>,
  encoding: Encoding,
) {
  expect Layout.of(body, content, encoding).write(content) == body
}

table Piece         | spelling: Str | content: Str {
  letter            | "a"           | "a"
  space             | " "           | " "
  escaped_space     | "=20"         | " "
  equals            | "=3D"         | "="
  lower_case        | "=c3=a9"      | "é"
  upper_case        | "=C3=A9"      | "é"
  line_feed         | "\n"          | "\n"
  escaped_line_feed | "=0A"         | "\n"
  soft_break        | "=\n"         | ""
  soft_crlf         | "=\r\n"       | ""
}

test "quoted-printable is written again, however it mixes its spellings" (pieces: List<Piece>) {
  body = pieces.map(piece => piece.spelling).join("")
  content = pieces.map(piece => piece.content).join("")
  expect Layout.of(body, content, :quoted_printable).write(content) == body.bytes
}

test "regular base64 needs no exceptions" {
  content = noise(each(0, 1, 56, 57, 58, 5000))
  body = codec.base64_wrapped(content, each(60, 72, 76, 10_000), each("\n", "\r\n"))
  expect exceptions_in(body.trim_end(), content, :base64) == 0
}

test "an odd line of base64 costs one exception, and the rest are still predicted" {
  expect exceptions_in("QUJD\nREVG \nR0hJ\nSktM", "ABCDEFGHIJKL", :base64) == 1
  expect exceptions_in("QUJD\nRE\nVGR0\nhJSk\ntM", "ABCDEFGHIJKL", :base64) == 1
  expect exceptions_in("QUJD\nRB==", "ABCD", :base64) == 1  // Its unused bits aren't zero.
}

test "regular quoted-printable needs no exceptions" {
  body = "caf=C3=A9 =\nau lait, 1=\n+1=3D2\nend"
  expect exceptions_in(body, "café au lait, 1+1=2\nend", :quoted_printable) == 0
}

test "a byte that is spelled in two ways costs an exception" {
  body = "caf=C3=A9 =\nau lait=0D=\n=0A1+1=3D2\nend"
  expect exceptions_in(body, "café au lait\r\n1+1=2\nend", :quoted_printable) == 1
}

test "one long line doesn't spoil the guess at the width" {
  body = "abcd=\n" + "abc=\n".repeat(20) + "abc"
  expect exceptions_in(body, body.replace("=\n", ""), :quoted_printable) == 1
}

test "a layout doesn't fit a shorter file" {
  expect Layout.of("abc", "abc\n", :verbatim).write("abc") is none
}

test "no layout makes the writer panic" (layout: Layout, content: List<u8>) {
  _ = layout.write(content)
}
