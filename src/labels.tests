import codec
import ./attachment { Attachment }
import ./notes { skeleton_of }
import ./samples { base64_part, encoded_forward, forwarded, message, multipart, noise, words }
import ./slimming

fn headers_in(lines: [u8]) -> Headers {
  headers_of(skeleton_of(concat(["From x\n", lines, "\n\nTo: body\n"])))
}

test "a header is unfolded, decoded and trimmed" {
  (written, seen) = each(
    ("  one\r\n\t two\u{a0}\u{1b}\u{2028}three ", "one two three"),
    ("=?utf-8?Q?New=0A=09costs=1B?=", "New costs"),
    ("Zoë and =?ISO-8859-1*de?q?J=FCrgen_M?=!", "Zoë and Jürgen M!"),
    ("=?utf-8?Q?a?=\n =?latin1?Q?b?= c =?utf-8?Q?d?=", "ab c d"),
    ("=?utf-8?Q?caf=C3?= =?UTF-8?B?qQ?=", "café"),
    ("=?utf-8?B?w6k=?= =?utf-8?Q?why not??=", "éwhy not?"),
    (`C:\users =?utf-8?Q?x?=`, `C:\users x`),
  )
  expect headers_in("Subject: {written}").subject == seen
}

test "a word that can't be decoded counts as written, and its neighbors are still decoded" {
  word = each(
    "=?x-unknown?Q?caf=E9?=",
    "=?utf-8?Q?caf=E9?=",
    "=?utf-8?B?!!!!?=",
    "=?utf-8?B?A?=",
    "=?utf-8?X?a?=",
    "=?utf-7?Q?+2AA-?=",
    "=?punycode?Q?a?=",
    "=?hex?Q?41?=",
    "=?iso-2022-jp-2?Q?=1B.J=1BNA?=",
    "=?utf-8?Q?unfinished",
  )
  expect headers_in("Subject: =?utf-8?Q?a?= {word} =?utf-8?Q?b?=").subject == "a {word} b"
}

test "raw bytes that aren't UTF-8 are Latin-1" {
  headers = headers_in(concat(["From: Zoë\nSubject: caf", [0xe9, 0x80], "5"]))
  expect headers.sender == "Zoë" and headers.subject == "café 5"
}

test "the first of a repeated header counts, but every person does" {
  lines = "FROM: a\nFrom: b\nBcc: f\nTo: c\nto: d\nCc: e\nReply-To: g\n"
    + "Subject:\nSubject: second\nDate: soon\nDate: 1 Jan 2010 10:00 +0000"
  expect headers_in(lines) == Headers { sender: "a", people: ["a", "b", "c", "d", "e", "f"] }
}

test "the day is the one that's written, whatever the time zone" {
  (written, day) = each(
    ("Thu, 31 Dec 2009 23:30:00 -0800", "2009-12-31"),
    ("Fri, 1 Jan 2010\n 00:10:00 +9999 (nowhere)", "2010-01-01"),
    ("(sent) 31 Dec 2008 23:59:60 GMT", "2008-12-31"),
    ("Mon Jan  4 09:00:00 2010", "2010-01-04"),
    ("29 Feb 2012", "2012-02-29"),
    ("4 Jan 99 09:00 EST", "1999-01-04"),
    ("4 Jan 100 09:00 EST", "2000-01-04"),
    ("Mon, 01 Jan 0001 00:00:00 +0000", "0001-01-01"),
  )
  expect headers_in("Date: {written}").day?.text() == day
}

test "a date with no real day isn't readable" {
  written = each("", "some time ago", "29 Feb 2010 09:00", "4 Jan 09:00", "4 Jan 99999999999 09:00")
  expect headers_in("Date: {written}").day is none
}

test "any bytes can be read as headers, and none can add a field or a line to a list" (
  charset: List<u8>,
  value: List<u8>,
) {
  word = concat(["=?", charset, each("?Q?", "?B?"), value, "?="])
  headers = headers_in(concat(["Subject: ", word, value, "\nDate: 1 Jan ", value]))
  expect headers.subject.bytes.all(byte => byte >= ' ') and not headers.subject.contains("  ")
}

fn names_of(mail: [u8]) -> List<Text> { names_in(skeleton_of(mail)).sorted() }
fn pdf(name: Str) -> Text { samples.attachment(name, noise(2000)) }

test "a name is decoded however it's written, or else counts as written" {
  (parameter, name) = each(
    ("FileName = voilà", "voilà"),
    (`x="a;filename=b"; filename="c;\"d\" C:\e"; filename=f`, `c;"d" C:\e`),
    ("filename=\"Zoë\n =?latin1?Q?caf=E9?=\"", "Zoë café"),
    ("filename*=utf-8'en'%20caf%C3%A9%09%0Aë", "café ë"),
    ("filename*10=c; filename*2=%41;\n filename*0*=latin1''%E9", "é%41c"),
    ("filename*=''caf%E9", "café"),
    ("filename*=x-unknown''caf%E9", "x-unknown''caf%E9"),
    ("filename*=utf-8''caf%E9", "utf-8''caf%E9"),
    ("filename*=iso-2022-jp-2''%1B.J%1BNA", "iso-2022-jp-2''%1B.J%1BNA"),
  )
  expect names_of(message("Content-Disposition: inline; {parameter}\n\nHi")) == [name]
}

test "both names count, but only in the first of a repeated header" {
  headers = "Content-Type: a/b; name=one\nContent-Disposition: inline; filename=two\n"
  expect names_of(message(headers + headers.replace("=", "=second"))) == ["one", "two"]
}

test "names are found in forwards, however they're encoded" {
  escaped = encoded_forward(pdf("inner.pdf").replace("=", "=3D").replace("inner", "in=\nner"))
  forward = each(
    forwarded(pdf("inner.pdf")),
    copy escaped,
    base64_part("Content-Type: message/rfc822", escaped),
  )
  named = "Content-Disposition: inline; filename=old.eml\n{forward}"
  expect names_of(message(multipart("mixed", [words, named]))) == ["inner.pdf", "old.eml"]
}

test "names are found in a message on which the reader fails" {
  var deep = copy words
  for _ in 0..2000 { deep = forwarded(deep) }
  odd = each(deep, copy "Content-Type: multipart/mixed; boundary*=a; boundary*0=b\n\n")
  expect names_of(message(multipart("mixed", [pdf("a.pdf"), odd]))) == ["a.pdf"]

  long = "x".repeat(6000)
  expect names_of(message(multipart("mixed", [pdf(long), pdf("a.pdf")]))) == ["a.pdf", long]
}

test "each note has its own part's whole name" {
  long = "x".repeat(300)
  parts = [
    samples.attachment("stays.pdf", "tiny"),
    pdf(long),
    base64_part("Content-Type: a/b", noise(2000)),
    forwarded(base64_part("Content-Type: a/b; name=typed", noise(2000))),
  ]
  made = slimming.slim(message(multipart("mixed", parts)), 0)
  moved = moved_from(skeleton_of(made.message))
  expect moved.map(file => copy file.sent_name) == [long, "", "typed"]
  expect moved.all(file => file.stored_name == made.attachments[0].file_name)
}

test "a stored name can't add a field or a line to a list" {
  sum = codec.hex(Attachment("a.pdf", noise(2000)).digest)
  stored = "a\tb\u{b}c.{sum}"
  slim = slimming.slim(message(pdf("a.pdf")), 0, (edit file, _) => file.rename(stored)).message
  expect moved_from(skeleton_of(slim)) == [Moved { sent_name: "a.pdf", stored_name: "a b c.{sum}" }]
}

test "a message whose notes are damaged still has its headers and names" {
  mail = message(each(pdf("a.pdf"), multipart("mixed", [words, pdf("a.pdf")])))
  damaged = slimming.slim(mail, 0).message.replace("Recipe:", "Recipe: AAAA")
  expect moved_from(skeleton_of(damaged)).is_empty() and names_of(damaged) == ["a.pdf"]
  expect headers_of(skeleton_of(damaged)) == headers_of(skeleton_of(mail))
}

type Shape =
  | text
  | file(Naming)
  | forward(Shape)
  | encoded(Shape)
  | digest(Shape)
  | mixed(Shape, Shape)

table Naming | headers: Str                      | names: Str {
  unnamed    | "Content-Disposition: attachment" | ""
  typed      | "content-type: a/b;\n name=t"     | "t"
  both       | "Content-Type: a/b; name=u\nLines: 3\nContent-Disposition: inline; filename=f" | "f u"
}

// Returns the part, and adds the names that it's given to `names`.
fn build(shape: Shape, edit names: List<Text>) -> Text {
  decoys = "Subject: decoy\nContent-Type: a/b; name=decoy\n".repeat(30)
  match shape {
    :text => "\n{decoys}"
    :file(naming) => {
      for name in naming.names.words() { names.push(name) }
      "{naming.headers}\n\n{decoys}"
    }
    :forward(inner) => forwarded(build(inner, edit names))
    :encoded(inner) => encoded_forward(build(inner, edit names).replace("name=", "name=3D"))
    :digest(inner) => multipart("digest", ["\n{build(inner, edit names)}"])
    :mixed(first, second) =>
      multipart("mixed", [build(first, edit names), build(second, edit names)])
  }
}

test "a message and its slim copy have the same headers and names, in any nesting" (
  shape: Shape,
  is_crlf: Bool,
) {
  var names = List<Text>()

  // The space keeps a boundary from looking like one of quoted-printable's escapes.
  mail = message(build(shape, edit names))
    .replace("boundary=", "boundary= ")
    .replace("\n", if is_crlf { "\r\n" } else { "\n" })
  made = slimming.slim(mail, 0)
  expect names_of(mail) == names.sorted() and names_of(made.message) == names.sorted()
  expect headers_of(skeleton_of(made.message)) == headers_of(skeleton_of(mail))
  expect moved_from(skeleton_of(made.message)).map(file => copy file.sent_name)
    == made.attachments.map(file => copy file.name)
}

// How a careless program writes one header. The flaws in a list take turns.
data Flaw { stray: Stray?, space: Space, ending: Ending }

type Flaws = List<Flaw> where it.size > 0

table Stray   | lines: Str {
  second_from | ">From ann Mon Jan  4 09:00:00 2010"
  lost_indent | "folded over\n To: decoy; name=decoy\n\tand on"
  no_name     | ": decoy"
  not_ascii   | "Zoë: decoy"
  one_word    | "To"
}

table Space | text: Str {
  tight     | ""
  one       | " "
  more      | " \t "
}

table Ending | text: Str {
  lf         | "\n"
  crlf       | "\r\n"
  cr_cr_lf   | "\r\r\n"
}

// Spoils the message's own headers, and the blank line after them.
fn flawed(mail: Str, flaws: Flaws) -> Text {
  (from_line, some(rest)) = mail.cut('\n') else panic("it has a From line")
  (head, some(body)) = rest.cut_text("\n\n") else panic("it has a blank line")
  var out = "{from_line}\n"
  for at, line in head.lines() {
    flaw = flaws[at % flaws.size]
    if flaw.stray is some(stray) and not line.starts_with(" ") { out.add("{stray.lines}\n") }
    out.add(line.replace_first(":", "{flaw.space.text}:") + flaw.ending.text)
  }

  out + flaws[0].ending.text + body
}

test "no flaw in a message's own headers changes what a search sees, in it or its slim copy" (
  shape: Shape,
  flaws: Flaws,
  sound_count: u8,
) {
  var names = List<Text>()
  own = "To: bob,\n cat\nDate: 1 Mar 2010\n"
  part = build(shape, edit names).replace("boundary=", "boundary= ")
  mail = message(each(own + part, part.replace_first("\n\n", "\n{own}\n")))

  // A message can only be slimmed if its flaws come after its Content-Type.
  sound = List.filled(Int(sound_count) % 8, Flaw { stray: none, space: :tight, ending: :lf })
  spoiled = flawed(mail, sound + flaws)
  for version in [copy spoiled.bytes, copy slimming.slim(spoiled, 0).message] {
    expect headers_of(skeleton_of(version)) == headers_of(skeleton_of(mail))
    expect Set.of(names_of(version)) == Set.of(names_of(mail))
  }
}

test "a message and its slim copy have the same names, even if its boundary can be read two ways" {
  inside = "--B x\nContent-Type: a/b; name=hidden\n\n{"filler\n".repeat(300)}"
  mail = message(
    "Content-Type: multipart/mixed; boundary=B\r\r\n x\n\n"
      + "--B\nContent-Type: a/b; name=moved\n\n{inside}\n--B--"
  )
  made = slimming.slim(mail, 0)
  expect made.outcome == :slimmed and names_of(mail) == ["moved"]
  expect names_of(made.message) == ["moved"]
}
