import ./samples { attachment, base64_part, forwarded, message, multipart, words }

test "nested parts are listed in order, with their places and decoded bytes" {
  line_ending = each("\n", "\r\n")
  inner = forwarded(multipart("related", [words, attachment("a.pdf", "PDF")]))
  mail = message(multipart("mixed", [words, inner])).replace("\n", line_ending)
  outline = Reader.outline(mail)
  expect outline.defects.is_empty()
  expect outline.parts.map(part => "{part.parent_type}>{part.media_type}") == [
    ">multipart/mixed",
    "multipart/mixed>text/plain",
    "multipart/mixed>message/rfc822",
    "message/rfc822>multipart/related",
    "multipart/related>text/plain",
    "multipart/related>application/pdf",
  ]
  expect outline.parts.map(part => part.span is not none) == [false, true, false, false, true, true]

  pdf = outline.parts[5]
  expect pdf.name == "a.pdf" and pdf.is_marked_attachment and pdf.content == "PDF".bytes
  span = pdf.span else panic("it has a span")
  expect mail[span.headers..span.end] == attachment("a.pdf", "PDF").replace("\n", line_ending)
  expect mail[span.blank..span.body] == line_ending
}

test "a name is decoded however it's written" {
  parameter = each(
    "filename*=utf-8''caf%C3%A9.pdf".bytes,
    "filename*0*=iso-8859-1''caf%E9;\n filename*1=.pdf".bytes,
    "filename=\"=?ISO-8859-1?Q?caf=E9?=.pdf\"".bytes,
    "filename=\"café.pdf\"".bytes,
  )
  mail = concat(["From x\nContent-Disposition: attachment; ", parameter, "\n\nPDF\n"])
  expect Reader.outline(mail).parts[0].name == "café.pdf"

  latin_1 = concat(["From x\nContent-Type: a/b; name=caf", [0xe9], "\n\nPDF\n"])
  expect Reader.outline(latin_1).parts[0].name == "café"
}

test "the longest name is read, but the reader gives up at a header of over 5,000 bytes" {
  pieces = List.filled_by(51, at => "filename*{at + 1}*={"%E6%97%A5".repeat(5)}").join(";\n ")
  mail = message("Content-Disposition: attachment; filename*0*=utf-8'';\n {pieces}\n\nPDF")
  expect Reader.outline(mail).parts[0].name == "日".repeat(255)

  long = "x".repeat(5000)
  expect Reader.outline(message("To: {long}x\nContent-ID: {long}\n\nHi")).defects.is_empty()
  expect Reader.outline(message("Content-ID: {long}x\n\nHi")) fails glue.LibraryError { .. }
}

test "text is given in lower case, as written and without its escapes" {
  page = "Content-Type: text/html\n\n<IMG src=\"cid:A%40b&#46;c\">"
  expect Reader.outline(message(page)).parts[0].text
    == "<img src=\"cid:a%40b&#46;c\">\n\n<img src=\"cid:a@b.c\">\n"

  wide = base64_part("Content-Type: text/html; charset=utf-16le", ['H', 0, 'i', 0])
  expect Reader.outline(message(wide)).parts[0].text == "hi"
}

test "defects are reported at any depth, including those found in decoding" {
  cut_short = message(multipart("mixed", [words])).trim_suffix("--\n") + "\n\n"
  expect Reader.outline(cut_short).defects == ["CloseBoundaryNotFoundDefect"]

  bad_base64 = attachment("a.pdf", "PDF!").replace("==", "")
  mail = message(multipart("mixed", [words, forwarded(bad_base64)]))
  expect Reader.outline(mail).defects == ["InvalidBase64PaddingDefect"]
}

test "the parts of a forwarded message that is itself encoded have no place" {
  headers = "Content-Type: message/rfc822\nContent-Transfer-Encoding: quoted-printable"
  outline = Reader.outline(message("{headers}\n\n{attachment("a.pdf", "PDF")}"))
  expect outline.parts.size == 3 and outline.parts.all(part => part.span is none)
}

test "a type is read without its comments, spaces or stray parameters" {
  written = each(
    "Text/HTML (a page)",
    "(a page) text/html",
    "text/html charset=utf-8",
    "text/\n html",
    "text/html name=a/b",
  )
  part = Reader.outline(message("Content-Type: {written}\n\nHi")).parts[0]
  expect part.media_type == "text/html" and part.text == "hi\n"
}

test "a container's type is read in the same way for the parts that it holds" {
  mail = message(multipart("related (page)", [words]))
  expect Reader.outline(mail).parts[1].parent_type == "multipart/related"
}

test "an encoding is read without its comments or parameters" {
  written = each("Quoted-Printable;", "quoted-printable (soft breaks)", "\"quoted-printable\"")
  mail = message("Content-Transfer-Encoding: {written}\n\ncid:lo=\ngo")
  expect Reader.outline(mail).parts[0].text == "cid:logo\n"
}
