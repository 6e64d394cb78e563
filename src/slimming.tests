import ./samples { base64_part, encoded_forward, forwarded, message, multipart, noise, words }

fn report() -> Text { samples.attachment("report.pdf", noise(3000)) }
fn outcome_of(mail: Str) -> Outcome { slim(mail, 0).outcome }

test "signed and defective messages are untouched" {
  expect outcome_of(message(multipart("signed", [report(), words]))) == :signed
  expect outcome_of(message(multipart("mixed", [report(), "no headers here"]))) == :defective
}

test "a message that nests too deeply for the reader is untouched" {
  var part = report()
  for _ in 0..2000 { part = forwarded(part) }
  expect outcome_of(message(part)) == :defective
}

test "a message that nests too deeply once a forward is decoded is untouched" {
  var part = copy words
  for _ in 0..1100 { part = encoded_forward(part) }
  hidden = encoded_forward(part.replace_first("message/", "=6Dessage/"))
  expect outcome_of(message(multipart("mixed", [hidden, report()]))) == :defective
}

test "a forward whose type the email module can't read still moves as a file" {
  file = base64_part("Content-Type: (old) message/rfc822", "Subject: Old\n{report()}")
  expect outcome_of(message(file)) == :slimmed
}

test "an attachment stays if its note would be longer, or its encoding is unknown" {
  expect outcome_of(message(samples.attachment("a.pdf", "tiny"))) == :nothing_to_move
  expect outcome_of(message(report().replace("base64", "x-unknown"))) == :nothing_to_move
}

test "a slim message isn't slimmed again" {
  mail = message(multipart("mixed", [report(), samples.attachment("big.pdf", noise(9000))]))
  once = slim(mail, 5000)
  expect once.attachments.size == 1 and slim(once.message, 0).outcome == :already_slim
}

test "a message whose own text looks like our edits is untouched" {
  quote = each("\nX-Detacher-Was-Here: yes", "\nX-Detacher-Recipe: AAAA")
  expect outcome_of(message(multipart("mixed", [quote, report()]))) == :not_restorable
}

test "wrong decoded bytes from the reader don't reach the folder" {
  mail = message(report())
  var outline = Reader.outline(mail)
  outline.parts[0].content = noise(3001)
  Reader.outline.answer_next(outline)
  expect outcome_of(mail) == :nothing_to_move
}

test "the check before slimming rejects a missing file and a changed message" {
  mail = message(report())
  made = slim(mail, 0)
  expect restores_to(mail, made.message, made.attachments)
  expect not restores_to(mail, made.message, [])
  expect not restores_to(mail, made.message.replace("Hi", "Ho"), made.attachments)
}

type Shape = text | picture | file(Form, extra_bytes: u8) | forward(Shape) | mixed(Shape, Shape)

type Form = base64 | quoted_printable | plain

// Returns the part, and adds the contents of its true attachments to `files`.
fn build(shape: Shape, edit files: List<List<u8>>) -> Text {
  match shape {
    :text => words
    :picture => multipart("related", [
      "Content-Type: text/html\n\n<img src=cid:logo>",
      base64_part(
        "Content-Type: image/png\nContent-ID: <logo>\nContent-Disposition: attachment",
        noise(2000),
      ),
    ])
    :file(form, extra_bytes) => {
      content = "x".repeat(3000 + Int(extra_bytes)) + "é"
      files.push(copy content.bytes)
      headers = "Content-Disposition: attachment\nContent-Transfer-Encoding:"
      match form {
        :base64 => samples.attachment("a.pdf", content)
        :quoted_printable => "{headers} quoted-printable\n\n{content.replace("x".repeat(75), "x".repeat(75) + "=\n").replace("é", "=C3=A9")}"
        :plain => "{headers} 8bit\n\n{content}"
      }
    }
    :forward(inner) => forwarded(build(inner, edit files))
    :mixed(first, second) =>
      multipart("mixed", [build(first, edit files), build(second, edit files)])
  }
}

test "every attachment moves and every picture stays, in any nesting" (
  shape: Shape,
  is_crlf: Bool,
) {
  var files = List<List<u8>>()
  mail = message(multipart("mixed", [build(shape, edit files)]))
    .replace("\n", if is_crlf { "\r\n" } else { "\n" })
  made = slim(mail, 0)
  expect made.outcome == if files.is_empty() { :nothing_to_move } else { :slimmed }
  expect made.attachments.map(file => copy file.content) == files

  (before, after) = (Reader.outline(mail), Reader.outline(made.message))
  expect after.defects.is_empty() and after.parts.size == before.parts.size
  for at, part in before.parts {
    if part.content.starts_with("xxx") {
      expect after.parts[at].content.starts_with("[The attachment")
    } else {
      expect Part { ..after.parts[at], span: none, container_span: none }
        == Part { ..part, span: none, container_span: none }
    }
  }
}

test "a damaged message is still either restorable or untouched" (position: u16, byte: u8) {
  var mail = message(multipart("mixed", [
    words,
    forwarded(samples.attachment("a.pdf", noise(700))),
  ])).into_bytes()
  mail[5 + Int(position) % (mail.size - 5)] = byte
  made = slim(mail, 0)
  expect restores_to(mail, made.message, made.attachments)
}

test "a message whose lines end in a bare CR is untouched" {
  expect outcome_of(message(report()).replace("\n", "\r")) == :nothing_to_move
}

test "a note is readable, or its attachment stays, however the headers' lines end" {
  lines = [
    "X-Sender: ann",
    "Content-Type: application/pdf;",
    " name=odd.pdf",
    "Content-Transfer-Encoding: base64",
    "",
  ]
  var headers = ""
  for line in lines { headers.add(line + each("\n", "\r\n", "\r")) }
  odd = headers + "UERG".repeat(500)
  mail = message(multipart("mixed", [report(), each(copy odd, forwarded(odd)), report()]))
  made = slim(mail, 0)
  if headers.ends_with("base64\r\n") {
    expect made.outcome == :defective  // A CR and the blank line's LF have become one line break.
    return
  }

  stays = headers.replace("\r\n", "").has('\r')
  expect made.message.contains(odd) == stays and made.attachments.size == if stays { 2 } else { 3 }
  readable = Reader.outline(made.message).parts.count(part => {
    part.media_type == "text/plain" and part.content.starts_with("[The attachment")
  })

  expect readable == made.attachments.size
}

test "an attachment that is a whole message stays if any of its headers has a bare CR" {
  expect outcome_of(message("To: bo\r" + report())) == :nothing_to_move
}

test "a bare CR in an attachment's body doesn't keep it" {
  log = "Content-Disposition: attachment\n\n{"\rline".repeat(500)}"
  expect outcome_of(message(multipart("mixed", [log]))) == :slimmed
}

test "text isn't edited as if it were a header, where the headers end in a bare CR" {
  headers = "From a\nContent-Type: multipart/mixed; boundary=B\r\r"
  expect outcome_of("{headers}--B\r\rDear Bo,\nLines: 3\n--B\n{report()}\n--B--\n") == :defective
}

test "a message is untouched if the reader puts a part over another, or past the end" {
  mail = message(multipart("mixed", [words, report()]))
  var outline = Reader.outline(mail)
  (some(text), some(file)) =
    (outline.parts[1].span, outline.parts[2].span) else panic("both have spans")
  outline.parts[2].span =
    each(Span { ..file, headers: text.body }, Span { ..file, end: mail.size + 1 })
  Reader.outline.answer_next(outline)
  expect outcome_of(mail) == :defective
}

test "a part that the reader can't place stays, while an attachment beside it moves" {
  headers = "Content-Type: message/rfc822\nContent-Transfer-Encoding: quoted-printable"
  encoded = "{headers}\n\n{multipart("mixed", [words, samples.attachment("a.pdf", noise(6000))])}"
  made = slim(message(multipart("mixed", [encoded, report()])), 0)
  expect made.attachments.size == 1 and made.message.contains(encoded)
}

test "a defective forward stays defective, though decoding it would show a signature" {
  forward = encoded_forward(multipart("mixed", [multipart("signed", [words])]).replace("=", "=3D"))
  expect outcome_of(message(multipart("mixed", [forward, report()]))) == :defective
}

test "every note for the same contents names the same file" {
  mail = message(multipart("mixed", [report(), samples.attachment("copy.pdf", noise(3000))]))
  first = Attachment("report.pdf", noise(3000))
  expect slim(mail, 0).message.utf8_lossy().count(first.file_name) == 2
  earlier = Attachment("earlier.pdf", noise(3000)).file_name
  made = slim(mail, 0, (edit file, _) => file.rename(earlier))
  expect made.message.utf8_lossy().count("moved to {earlier}]") == 2
}
