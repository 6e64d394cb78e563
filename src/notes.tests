import ./reader { Reader }
import ./samples { message, multipart, words }

// Puts a note in place of each part that is marked as an attachment.
fn slim_of(mail: [u8]) -> Text {
  parts = Reader.outline(mail).parts.filter(part => part.is_marked_attachment)
  notes = parts.map(part => {
    span = part.span else panic("it has a span")
    Note.of(mail, span, Attachment(part.name, part.content), :base64)
  })

  put_in(mail, notes).utf8_lossy()
}

const abc_file = "a.ba7816bf8f01cfea414140de5dae2223b00361a396177a9cb410ff61f20015ad.pdf"

test "a slim message is sound mail, with a note where the attachment was" {
  line_end = each("\n", "\r\n")
  mail = message(multipart("mixed", [words, samples.attachment("a.pdf", "abc"), words]))
  slim = slim_of(mail.replace("\n", line_end))
  outline = Reader.outline(slim)
  expect outline.defects.is_empty() and slim.count("\n") == slim.count(line_end)
  expect outline.parts[1..].map(part => part.content.trim().utf8_lossy()) == [
    "Hello, here it is.",
    "[The attachment \"a.pdf\" (3 bytes) was moved to {abc_file}]",
    "Hello, here it is.",
  ]
  note = outline.parts[2]
  expect note.media_type == "text/plain" and note.name == "" and not note.is_marked_attachment
}

test "a message keeps its own headers, but not a length that is now wrong" {
  pdf = samples.attachment("a.pdf", "abc")
  slim = slim_of(
    message("Content-Length: 99\nLines: 9\nTo: bo\n" + each(pdf, multipart("mixed", [pdf])))
  )
  expect slim.contains(
    "\nSubject: Hi\nX-Detacher-Was-Content-Length: 99\nX-Detacher-Was-Lines: 9\nTo: bo\n"
  )
}

test "a name can't add lines to its note" {
  part = "Content-Disposition: attachment; filename*=utf-8''a%0AFrom%20me\n\nYWJj"
  expect slim_of(message(part)).contains("\"a\u{fffd}From me\"")
}
