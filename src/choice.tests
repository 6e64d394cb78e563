import codec
import glue
import ./reader { Reader }
import ./samples {
  attachment, base64_part, encoded_forward, forwarded, message, multipart, page, words,
}

// Returns the contents of the parts that would be moved.
fn moved(part: Str, min_size: Size = 1) -> List<Text> { moved_from(message(part), min_size) }

fn moved_from(mail: [u8], min_size: Size = 1) -> List<Text> {
  parts = Reader.outline(mail).parts
  var contents = List<Text>()
  for at, moves in which_move(parts, min_size) {
    if moves { contents.push(parts[at].content.utf8_lossy()) }
  }

  contents
}

fn logo(headers: Str) -> Text {
  base64_part(
    "Content-Type: image/png\nContent-Disposition: attachment; filename=Logo.png\n{headers}",
    "PNG",
  )
}

// A picture that has a location stays beside any page, so only a document shows how one is read.
fn document(headers: Str) -> Text { "{headers}\n{attachment("linked.pdf", "DOC")}" }

test "attachments move from any depth, and bodies stay" {
  body = multipart("alternative", [words, page("<p>Hello</p>")])
  old_mail = forwarded(multipart("mixed", [words, attachment("old.pdf", "OLD")]))
  expect moved(multipart("mixed", [body, attachment("new.pdf", "NEW"), old_mail])) == ["NEW", "OLD"]
}

test "a message may be nothing but an attachment" {
  expect moved(attachment("scan.pdf", "SCAN")) == ["SCAN"]
}

test "an attachment moves if it has at least the least size" {
  mail = multipart("mixed", [words, attachment("a", "1234"), attachment("b", "12345")])
  expect moved(mail, min_size: 5) == ["12345"]
}

test "text moves only if it's plainly a file" {
  expect moved(multipart("mixed", [
    "Content-Type: text/plain; name=message.txt\n\nnamed body",
    "\nbody with no headers",
    "Content-Type: text/calendar\n\ninvitation",
    "Content-Type: text/plain\nContent-Disposition: attachment\n\nlog",
    "Content-Type: text/csv; name=a.csv\n\n1,2",
  ])) == ["log", "1,2"]
}

test "a container that the reader can't open stays" {
  expect moved(multipart("mixed", [words]).replace("multipart/", "(odd) multipart/")).is_empty()
}

test "a picture that the body refers to stays, even if it's marked as an attachment" {
  (body, headers) = each(
    (page("<img src=\"cid:logo@x\">"), "Content-ID: <logo@x>"),
    (page("<IMG SRC=CID:LOGO%40X>"), "Content-ID:\n <Logo@x>"),
    (page("<td style=\"background: url(cid:logo&#64;x)\">"), "Content-ID: logo@x"),
    (page("<img src=\"cid:logo@x\">"), "Content-ID: <logo@x> (our logo)"),
    ("\nOur logo: [cid:logo@x]", "Content-ID: <logo@x>"),
    (page("<img src=\"logo.png\">"), "Content-ID: <other>"),
    (page("<img src=\"cid:logo.png\">"), "X-Nothing: more"),
    (page("<td style='background: url( logo.png )'>"), "X-Nothing: more"),
    (page("<img srcset='small.png 1x, logo.png 2x'>"), "X-Nothing: more"),
  )
  expect moved(multipart("mixed", [body, logo(headers)])).is_empty()
  expect moved(multipart("mixed", [logo(headers), body])).is_empty()
}

test "a part whose location the body refers to stays, even if it's marked as an attachment" {
  (link, location) = each(
    ("<img src = \"chart.png\">", "http://example.org/ch\n art.png"),
    ("<img src=\"http://example.org/chart/\">", "http://example.org/chart/"),
    ("<img src='art/1.png'>", "http://example.org/art/1.png"),
    ("<img src='our art.png'>", "our%20art.png"),
    ("<img src='our art.png'>", "our%2\n 0art.png"),
  )
  header = "Content-Location: {location}"
  expect moved(multipart("mixed", [page(link), logo(header), document(header)])).is_empty()
  expect moved(multipart("mixed", [logo(header), document(header), page(link)])).is_empty()
  expect moved(multipart("mixed", [page("Hello"), logo(header), document(header)])) == ["DOC"]
}

fn utf_16(ascii: Str) -> List<u8> {
  var wide: List<u8> = [0xff, 0xfe]
  for byte in ascii.bytes { wide.extend([byte, 0]) }
  wide
}

test "a link is found whatever the type or charset of the part that has it" {
  (headers, content) = each(
    ("application/xhtml+xml", copy "<img src='cid:logo&#64;x'/>".bytes),
    ("application/xhtml+xml", copy "<img src='logo.png'/>".bytes),
    ("image/svg+xml", copy "<image href='cid:logo%40x'/>".bytes),
    ("image/svg+xml", copy "<image href='logo.png'/>".bytes),
    ("text/css", copy "td \{ background: url(logo.png) }".bytes),
    ("application/rtf", copy "\\htmltag <img src=CID:Logo@x>".bytes),
    ("text/html; charset=utf-16", copy "<img src='CID:Logo@x'>".bytes),
    ("text/html; charset=utf-16", copy "<img src='Logo.png'>".bytes),
    ("text/html", utf_16("<img src='cid:logo@x'>")),
    ("text/html; charset=us-ascii", utf_16("<img src='cid:logo@x'>")),
  )
  body = base64_part("Content-Type: {headers}", content)
  expect not moved(multipart("mixed", [body, logo("Content-ID: <logo@x>")])).has("PNG")
}

test "a link is found however it's spaced or wrapped" {
  body = page(
    each(
      "<img src='cid:lo\ngo@x'>",
      "<img src='cid: logo@x'>",
      "<img src='cid:<logo@x>'>",
      "<img src=' logo.png'>",
      "<img src=\n\tlogo.png>",
      "<img srcset='small.png 1x,logo.png 2x'>",
      "<img srcset='small.png 1x,\n  logo.png 2x'>",
    )
  )
  expect moved(multipart("mixed", [body, logo("Content-ID: <logo@x>")])).is_empty()
}

test "a link is found in UTF-16 or UTF-32 that has no byte order mark" {
  (charset, width) = each(("utf-16", 2), ("unicode", 2), ("utf-32", 4))
  big_endian =
    "<img src='cid:logo@x'>".bytes.flat_map(byte => List.filled(width - 1, u8(0)) + [byte])
  body = base64_part("Content-Type: text/html; charset={charset}", big_endian)
  expect moved(multipart("mixed", [body, logo("Content-ID: <logo@x>")])).is_empty()
}

test "a picture or a document stays however its id or location is written" {
  body = page("<img src='cid:logo@x'><img src='art.png'>")
  headers = each(
    "Content-ID: =?utf-8?q?=3Clogo?=\n =?utf-8?q?=40x=3E?=",  // Python writes a long id like this.
    "Content-ID: <logo@x> (from <ann@x>)",
    "Content-ID: <other@x>\nContent-ID: <logo@x>",
    "Content-Location: art.png (our logo)",
    "Content-Location: \"art.png\"",
  )
  expect moved(multipart("related", [body, logo(headers), document(headers)])).is_empty()
}

test "a document stays only if a page links to its location" {
  (link, location) = each(
    ("chart.pdf", "http://example.org/ch\n art.pdf"),
    ("http://example.org/chart/", "http://example.org/chart/"),
    ("art/1.pdf", "http://example.org/art/1.pdf"),
    ("our art.pdf", "our%2\n 0art.pdf"),
    ("art(1).pdf", "(ours) \"art(1).pdf\" (new)"),
  )
  located = document("Content-Location: {location}")
  expect moved(multipart("mixed", [page("<a href='{link}'>"), located])).is_empty()
  expect moved(multipart("mixed", [page("<a href='other.pdf'>"), located])) == ["DOC"]
}

test "a picture that's linked to by name stays, whatever its type or its other name" {
  body = page("<img src='{each("", "cid:")}logo.png'>")
  headers = each(
    "Content-Type: application/octet-stream; name=Logo.PNG",
    "Content-Type: image/png; name=logo.png\nContent-Disposition: inline; filename=ATT1.png",
    "Content-Type: image/png\nContent-ID: <logo.png>",
  )
  expect moved(multipart("mixed", [body, base64_part(headers, "PNG")])).is_empty()
}

test "a picture's name counts without its folders, and a document's doesn't count" {
  folders = each("images/", `C:\pics\`, `a\b/`, `a/b\`, "/")
  body = page("<img src='logo.png'><a href='a.pdf'>")
  headers = each(
    "Content-Type: image/png\nContent-Disposition: attachment; filename=\"{folders}logo.png\"",
    "Content-Type: a/b; name=\"{folders}logo.png\"\nContent-Disposition: inline; filename=ATT1",
  )
  expect moved(multipart("mixed", [
    body,
    base64_part(headers, "PNG"),
    attachment("{folders}a.pdf", "PDF"),
    attachment("logo.png/{folders}other.png", "OTHER"),
  ])) == ["PDF", "OTHER"]
}

// How a sender writes one byte. The styles in a list take turns.
data Style { is_escaped: Bool, is_lower_case: Bool, is_after_break: Bool }

type Styles = List<Style> where it.size > 0

fn escaped(text: [u8], mark: u8, line_break: Str, styles: Styles) -> Text {
  var out = ""
  for at, byte in text {
    style = styles[at % styles.size]
    if style.is_after_break { out.add(line_break) }
    if byte == mark or byte > '~' or style.is_escaped {
      hex = codec.hex([byte])
      out.add("{Char(mark)}{if style.is_lower_case { hex } else { hex.upper_ascii() }}")
    } else {
      out.push(byte)
    }
  }

  out
}

test "a picture stays however its id and its link are escaped" (in_id: Styles, in_link: Styles) {
  id = each("logo@x", "our logo%40x")
  stray = each("", "%", "%zz")  // This isn't an escape, and mustn't spoil those that are.
  written = escaped(id, '%', "\n ", in_id).replace("%", each("%", "%\n "))
  body = page("<img src='cid:{escaped(id, '%', "", in_link)}{stray}'>")
  mail =
    multipart("mixed", [body, logo("Content-ID: <{written}{stray}>"), attachment("a.pdf", "PDF")])
  expect moved(mail) == ["PDF"]
}

type ShortBytes = List<u8> where it.size <= 12

// The bytes of an older charset can be anything but a line break. Shift_JIS has backslashes among
// them, and ISO-2022-JP has quotes and angle brackets too.
test "a picture stays if its id or name has the link's bytes, whatever they are" (
  drawn: ShortBytes,
  in_header: Styles,
  in_link: Styles,
) {
  name = concat(["p", drawn.filter(byte => byte is not '\r' | '\n'), ".jpg"])
  in_percents = escaped(name, '%', "", in_header)
  all_percents = escaped(name, '%', "", [
    Style { is_escaped: true, is_lower_case: false, is_after_break: false },
  ])
  word = "=?x-old?b?{codec.base64(name)}?="
  written = each(copy name, copy in_percents.bytes, copy word.bytes)
  header = each(
    concat(["Content-ID: <", written, "> (ours)"]),
    concat(["Content-ID: ", written]),
    concat(["Content-Type: image/jpeg; name=\"", written, "\"; x=y"]),
    concat(["Content-Disposition: attachment; filename=\"", written, "\"; size=3"]),
    concat([
      "Content-Disposition: inline; filename=x; filename*0*=x-old''{all_percents[..3]};\n filename*1*={all_percents[3..]}",
    ]),
  )
  link = each(copy name, escaped(name, '%', "", in_link).into_bytes())
  charset = each("", "; charset=windows-1251")
  body = base64_part("Content-Type: text/html{charset}", concat(["<img src='cid:", link, "'>"]))
  photo = "HEADER\nContent-Type: image/jpeg\n\nJPEG"
  mail = message(multipart("mixed", [body, photo, attachment("a.pdf", "PDF")]))
  expect moved_from(mail.bytes.replace("HEADER", header)) == ["PDF"]
}

test "a name that's an encoded word matches a link that's written the same" {
  word = "=?koi8-r?B?xs/Uzw==?="
  photo = base64_part("Content-Type: image/png; name=\"{word}\"", "PNG")
  expect moved(multipart("mixed", [page("<img src='cid:{word}'>"), photo])).is_empty()
}

test "the same bytes keep any part by its id or location, and other bytes keep nothing" {
  (kind, header) = each(
    ("text/html", "Content-ID: (<a>) <NAME@x> (<b>)"),
    ("application/rtf", "Content-ID: NAME@x (ours)"),
    ("text/html", "Content-Location: http://x/NAME@x"),
  )
  body = base64_part("Content-Type: {kind}", "<a href='cid:%F4%ee@x'>")
  mail = message(multipart("mixed", [body, "{header}\n{attachment("a.pdf", "PDF")}"]))
  expect not moved_from(mail.bytes.replace("NAME", [0xf4, 0xee])).has("PDF")
  expect moved_from(mail.bytes.replace("NAME", [0xf4, 0xef])).has("PDF")
}

type Nest = file | pair(Id, Nest, Nest) | forward(Id, Nest)
type Id = no_id | linked | unlinked

// Returns the part, and adds the contents of each file that no link reaches to `free`.
fn build(nest: Nest, path: Str, is_reached: Bool, edit free: List<Text>) -> Text {
  match nest {
    :file => {
      if not is_reached { free.push("at{path}") }
      attachment("a.pdf", "at{path}")
    }
    :pair(id, first, second) => id_header(id) + multipart("appledouble", [
      build(first, "{path}1", is_reached or id is :linked, edit free),
      build(second, "{path}2", is_reached or id is :linked, edit free),
    ])
    :forward(id, inner) =>
      id_header(id) + forwarded(build(inner, path, is_reached or id is :linked, edit free))
  }
}

table id_header(id: Id) -> Str {
  :no_id    => ""
  :linked   => "Content-ID: <box@x>\n"
  :unlinked => "Content-ID: <other@x>\n"
}

test "just the files inside a linked container stay, at any depth" (nest: Nest) {
  var free = List<Text>()
  files = build(nest, "", false, edit free)
  body = each(page("<img src='cid:box@x'>"), copy "\n[cid:box%40x]")
  expect moved(multipart("mixed", [files, body])) == free
}

// Only the text is wrapped, since Python finds a defect in most headers that are.
fn quoted_printable(part: Str, styles: Styles) -> Text {
  body = (part.bytes.find_last_bytes("\n\n") else panic("it has a blank line")) + 2
  part[..body].replace("=", "=3D") + escaped(part[body..], '=', "=\n", styles)
}

test "a picture stays however a forward that links to it is encoded" (
  inner: Styles,
  outer: Styles,
) {
  link = each("<img src=\"cid:logo@x\">", "<img src=cid:logo&#64;x>", "<img src=logo.png>")
  part = each(
    page(link),
    base64_part("Content-Type: text/html", link),
    "Content-Transfer-Encoding: quoted-printable\n" + page(escaped(link, '=', "=\n", inner)),
    forwarded(page(link)),
    encoded_forward(quoted_printable(page(link), inner)),
  )
  forward = encoded_forward(quoted_printable(part, outer))
  mail = multipart("mixed", [forward, logo("Content-ID: <logo@x>"), attachment("a.pdf", "PDF")])
    .replace("\n", each("\n", "\r\n"))

  // Escapes can spoil base64 for Python, and a defective message is copied untouched.
  is_spoiled = part.contains("base64") and not Reader.outline(message(mail)).defects.is_empty()
  expect is_spoiled or moved(mail) == ["PDF"]
}

test "a link is found in a forward that only says it's encoded" {
  forward = encoded_forward(page("<img src='cid:a=41@x'>"))
  expect moved(multipart("mixed", [forward, logo("Content-ID: <a=41@x>")])).is_empty()
}

test "a document moves even if the body has a link that ends in its name" {
  body = page("<a href='http://example.org/a.pdf'>")
  expect moved(multipart("mixed", [body, attachment("a.pdf", "PDF")])) == ["PDF"]
}

test "a body stays however its type is written" {
  expect moved("Content-Type: {each("\"text/html\"", "(a (web) page) text/html")}\n\nHi").is_empty()
}

// What RFC 5322 allows on either side of a header's value.
type Padding = space | fold | comment(Remark)
type Remark = word | address | url | escape | nested(Remark, Remark)

fn text_of(remark: Remark) -> Text {
  match remark {
    :word => "logo"
    :address => "<ann@x>"
    :url => "http://x/y"
    :escape => "\\)"
    :nested(inner, after) => "({text_of(inner)}) {text_of(after)}"
  }
}

fn spelled(padding: [Padding]) -> Text {
  padding
    .map(piece => match piece {
      :space => copy " "
      :fold => copy "\n\t"
      :comment(remark) => " ({text_of(remark)}) "
    })
    .join("")
}

test "no way of writing a header changes what moves" (before: List<Padding>, after: List<Padding>) {
  (name, value) = each(
    ("Content-ID", "<logo(1)@x>"),
    ("Content-Location", "http://x/art(1).png"),
    ("Content-Type", "text/html"),
  )
  written = each(copy value, "\"{value}\"", "=?utf-8?b?{codec.base64(value)}?=")
  padded = spelled(before) + written + spelled(after)
  header = "{name}: {padded}"
  needed: List<Text> = if name == "Content-Type" {
    ["{header}\n\nHello"]
  } else {
    [logo(header), document(header)]
  }

  body = page("<img src='cid:logo(1)@x'><img src='art(1).png'>")
  mail = multipart("mixed", [body] + needed + [attachment("a.pdf", "PDF")])
  if padded.trim_start_chars(" ").size > 5000 {
    expect moved(mail) fails glue.LibraryError { .. }  // So the message is copied untouched.
  } else {
    expect moved(mail) == ["PDF"]
  }
}

test "a body in XHTML stays" {
  expect moved("Content-Type: application/xhtml+xml\n\n<p>Hello</p>").is_empty()
}

test "a picture that nothing refers to moves, even if it has an id or is named in passing" {
  body = page("See Logo.png <img src=\"cid:other@x\">")
  expect moved(multipart(each("mixed", "related"), [body, logo("Content-ID: <logo@x>")])) == ["PNG"]
}

test "an inline photo moves, unless it's packed with the body" {
  photo = base64_part("Content-Type: image/jpeg\nContent-Disposition: inline", "JPEG")
  expect moved(multipart("mixed", [words, photo])) == ["JPEG"]
  expect moved(multipart(each("related", "alternative"), [words, photo])).is_empty()
}

test "a signature is found at any depth" {
  signed = each(
    multipart("signed", [words, "Content-Type: application/x-other\n\nSIG"]),
    multipart("encrypted", [words]),
    base64_part("Content-Type: Application/PKCS7-MIME", "DER"),
    attachment("SMIME.P7M", "DER"),
    attachment("contract.pdf.p7s", "DER"),
    attachment("ATT1.dat", "DER").replace("/pdf", "/octet-stream; name=smime.p7m"),
    multipart("signed (by Ann)", [words]),
    base64_part("Content-Type: (by (our) Ann) application/pkcs7-mime", "DER"),
    base64_part("Content-Type: application/x-pkcs7-signature name=sig", "DER"),
    copy "Content-Type: application/pgp-encrypted\n\nVersion: 1",
    copy "\n-----BEGIN PGP SIGNED MESSAGE-----\nHello",
    copy "Content-Type: text/plain; charset=utf-16\n\n-----BEGIN PGP MESSAGE-----\n",
    copy "Content-Type: text/html\n\n&#45;----BEGIN PGP MESSAGE-----<br>",
    attachment("encrypted.asc", "-----BEGIN PGP MESSAGE-----\n"),
    attachment("signature.asc", "-----BEGIN PGP SIGNATURE-----\n"),
  )
  expect is_signed(Reader.outline(message(signed)).parts)
  expect is_signed(Reader.outline(message(multipart("mixed", [words, forwarded(signed)]))).parts)
}

test "any Content-Type header of any part can give a signed type" {
  header = "Content-Type: " + each(
    "multipart/signed; boundary=x",
    "(by Ann)\n Multipart/Encrypted",
    "\"application/pkcs7-mime\"",
    "application/x-pkcs7-mime",
    "application/pkcs7-signature name=sig",
    "application/x-pkcs7-signature",
    "application/pgp",
    "application/pgp-encrypted",
    "application/pgp-signature",
  )
  others = each("", "content-type: text/plain\n", "Content-Type:\n")
  part = each(copy words, attachment("a.pdf", "PDF"), multipart("mixed", [words]), forwarded(words))
    .replace_first("\n\n", "\n{others}{header}\n{others}\n")
  for mail in [copy part, multipart("mixed", [words, forwarded(part)]), encoded_forward(part)] {
    expect is_signed(Reader.outline(message(mail)).parts)
  }
}

test "for anything else, only the first Content-Type header counts" {
  body = "Content-Type: text/plain\nContent-Type: application/pdf; name=smime.p7m\n\nHi"
  mail = multipart("mixed", [body, "Content-Type: application/pdf\nContent-Type: text/html\n\nPDF"])
  expect not is_signed(Reader.outline(message(mail)).parts) and moved(mail) == ["PDF"]
}

test "a server's DKIM header isn't a signature" {
  expect not is_signed(Reader.outline(message("DKIM-Signature: v=1\n{words}")).parts)
}

test "a public key isn't a signature" {
  key = base64_part("Content-Type: application/pgp-keys", "-----BEGIN PGP PUBLIC KEY BLOCK-----")
  expect not is_signed(Reader.outline(message(key)).parts)
}
