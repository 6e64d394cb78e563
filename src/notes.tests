import ./reader { Reader }
import ./samples { message, multipart, words }

// Puts a note in place of each part that is marked as an attachment.
fn slim_of(mail: [u8]) -> Text {
  parts = Reader.outline(mail).parts.filter(part => part.is_marked_attachment)
  notes = parts.map(part => {
    span = part.span else panic("it has a span")
    Note.of(mail, span, Attachment(part.name, part.content), :base64)
  })

  put_in(mail, notes).utf8_lossy()
}

const abc_file = "a.ba7816bf8f01cfea414140de5dae2223b00361a396177a9cb410ff61f20015ad.pdf"

test "a slim message is sound mail, with a note where the attachment was" {
  line_end = each("\n", "\r\n")
  mail = message(multipart("mixed", [words, samples.attachment("a.pdf", "abc"), words]))
  slim = slim_of(mail.replace("\n", line_end))
  outline = Reader.outline(slim)
  expect outline.defects.is_empty() and slim.count("\n") == slim.count(line_end)
  expect outline.parts[1..].map(part => part.content.trim().utf8_lossy()) == [
    "Hello, here it is.",
    "[The attachment \"a.pdf\" (3 bytes) was moved to {abc_file}]",
    "Hello, here it is.",
  ]
  note = outline.parts[2]
  expect note.media_type == "text/plain" and note.name == "" and not note.is_marked_attachment
}

test "a message keeps its own headers, but not a length that is now wrong" {
  pdf = samples.attachment("a.pdf", "abc")
  slim = slim_of(
    message("Content-Length: 99\nLines: 9\nTo: bo\n" + each(pdf, multipart("mixed", [pdf])))
  )
  expect slim.contains(
    "\nSubject: Hi\nX-Detacher-Was-Content-Length: 99\nX-Detacher-Was-Lines: 9\nTo: bo\n"
  )
}

test "a name can't add lines to its note" {
  part = "Content-Disposition: attachment; filename*=utf-8''a%0AFrom%20me\n\nYWJj"
  expect slim_of(message(part)).contains("\"a\u{fffd}From me\"")
}

fn abc_files(content: Str = "abc") -> Files {
  Map.of_pairs([(sha256.sha256("abc"), Hashed(content.bytes))])
}

fn two_attachments() -> Text {
  message(multipart("mixed", [
    samples.attachment("a.pdf", "abc"),
    words,
    samples.attachment("b.pdf", "abc"),
  ]))
}

test "restoring gives back the same bytes" {
  mail = each(
    two_attachments(),
    message("Content-Length: 5\n" + samples.attachment("a.pdf", "abc")),
  ).replace("\n", each("\n", "\r\n"))
  slim = slim_of(mail)
  expect is_slim(slim) and not is_slim(mail)
  expect restore(slim, abc_files()) == mail.bytes
}

test "headers that a mail program adds to a slim message are kept" {
  mail = message(samples.attachment("a.pdf", "abc"))
  expect restore(mark_as_read(slim_of(mail)), abc_files()) == mark_as_read(mail).bytes
}

fn mark_as_read(mail: Str) -> Text {
  mail.replace_first("\n", "\nX-Mozilla-Status: 0001\n").replace_first("\n\n", "\nStatus: RO\n\n")
}

test "a length that a mail program gave the slim message isn't kept" {
  slim = slim_of(two_attachments()).replace_first("\n\n", "\nContent-Length: 999\nLines: 30\n\n")
  expect restore(slim, abc_files()).utf8_lossy() == two_attachments()
}

test "a restored message has just its own lengths, wherever another was added" (position: u8) {
  pdf = samples.attachment("a.pdf", "abc")
  quoted = "Lines: 1\n\nContent-Length: 7"
  own = each("", "Content-Length: 5\nLines: 1\n")
  line_end = each("\n", "\r\n")
  mail = message(own + each(pdf, multipart("mixed", [quoted, pdf]))).replace("\n", line_end)
  var slim = slim_of(mail)
  starts = List
    .filled_by(headers_end(slim), at => at + 1)
    .filter(at => slim[at - 1] == '\n' and slim[at] != ' ')
  slim.insert(starts[Int(position) % starts.size], each("content-length: 9", "Lines: 9") + line_end)
  expect restore(slim, abc_files()).utf8_lossy() == mail
}

test "a missing or altered file is reported by name" {
  slim = slim_of(two_attachments())
  expect files_needed(slim) == [sha256.sha256("abc"), sha256.sha256("abc")]
  expect restore(slim, Map()) fails Problem.needs_file(abc_file)
  expect restore(slim, abc_files("abd")) fails Problem.needs_file(abc_file)
}

test "a note that is lost or cut short is reported" {
  slim = slim_of(two_attachments())
  damaged = each(
    slim.replace_first("X-Detacher-Recipe:", "X-Other:"),
    slim.replace_first("X-Detacher-Recipe:", "X-Detacher-Recipe: AAAA"),
    slim.replace_first("[The attachment", "Edited\n[The attachment"),
    slim.cut_last_bytes("[The attachment").0.utf8_lossy(),
  )
  expect restore(damaged, abc_files()) fails Problem.damaged_note
}

test "a sound note can't be used to add a message to the mailbox" {
  forged = slim_of(two_attachments()) + "\nX-Detacher-Was-From boss\n\nPay them.\n"
  expect restore(forged, abc_files()) fails Problem.damaged_note
}

test "no damage to a recipe restores a wrong attachment" (position: u16, byte: u8) {
  mail = two_attachments()
  slim = slim_of(mail)
  folded =
    slim.bytes.cut_bytes(recipe_header).1?.cut_bytes("Content-Type").0 else panic("it has a note")
  var recipe = codec.from_base64(folded.words().list().join("")) else panic("it's base64")
  recipe[Int(position) % recipe.size] = byte
  damaged = slim.bytes.replace_first(folded, " {codec.base64(recipe)}\n")
  restored = restore(damaged, abc_files()) catch _ { return }
  expect restored == mail.bytes
}

test "a message that only quotes a slim one is left as it is" {
  mail = message("\n" + slim_of(two_attachments()).trim_prefix("From "))
  expect files_needed(mail).is_empty() and restore(mail, abc_files()) == mail.bytes
}

test "a note that an earlier release put after a bare CR is still restored" {
  mail = two_attachments().replace("\nContent-Transfer", "\rContent-Transfer")
  expect restore(slim_of(mail), abc_files()) == mail.bytes
}

// Slim mailboxes are kept for years, so never regenerate this one.
const first_release_note = """
  From ann
  X-Detacher-Notes: 1
  X-Detacher-Was-Content-Type: application/pdf; name=a.pdf
  X-Detacher-Was-Content-Transfer-Encoding: base64
  X-Detacher-Recipe:
   hBpUKV35rD62WCDTOx9YRVyOtG5sWDA47z0cCl/2q0IOhaFtrG4Kc4VNvlhGYS4xMzE4NjQyY2I4
   NTFjMjc3NzFmNzZiNjc0YjIyOWEzZTQ5YjU3N2Y2ZWQ3MjhlMmJlZWYwYzI3YzM4NjAyZDM1LnBk
   ZlggExhkLLhRwndx92tnSyKaPkm1d/btco4r7vDCfDhgLTWDfErXn1qnoQKBQthpQgpZBIRqFrFX
   C2+Y+0AAwPSeGDxA
  Content-Type: text/plain; charset=utf-8
  Content-Transfer-Encoding: 8bit

  [The attachment "a.pdf" (600 bytes) was moved to a.1318642cb851c27771f76b674b229a3e49b577f6ed728e2beef0c27c38602d35.pdf]

  """

test "a note from the first release is still restored" {
  content = "abc".repeat(200)
  body = "YWJj\n" + codec.base64_wrapped(content[3..], 60, "\n")
  headers = "Content-Type: application/pdf; name=a.pdf\nContent-Transfer-Encoding: base64"
  files = Map.of_pairs([(sha256.sha256(content), Hashed(content.bytes))])
  expect restore(first_release_note, files).utf8_lossy() == "From ann\n{headers}\n\n{body}"
}
