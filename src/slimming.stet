// Slims one message, but only if restoring the result has been seen to give the message back.
import ./attachment { Attachment, PlannedNames }
import ./choice
import ./layout
import ./notes { Files, Note }
import ./reader { Outline, Part, Reader, Span }
import ./rules

// Every outcome but the first leaves the message untouched.
pub table Outcome | label: Str {
  slimmed         | "slimmed"
  nothing_to_move | "with nothing to move"
  signed          | "signed or encrypted"
  defective       | "defective"
  already_slim    | "already slim"
  not_restorable  | "that wouldn't restore exactly"
  not_chosen      | "not chosen"
}

pub type Slimming {
  pub readonly outcome: Outcome,
  pub readonly message: List<u8>,                   // what goes in the slim mailbox
  pub readonly attachments: List<Attachment> = [],  // what goes in the folder
}

// Only a whole message can be slimmed.
pub type State = whole(List<Part>) | slim | signed | defective

pub fn state_of(message: [u8]) -> State {
  if notes.is_slim(message) { return :slim }

  // The email module gives up on some messages, such as one that nests a thousand deep.
  outline = Reader.outline(message) catch _ { return :defective }
  if choice.is_signed(outline.parts) { return :signed }
  if not outline.defects.is_empty() or not are_laid_out(message, outline.parts) {
    return :defective
  }

  :whole(take outline.parts)
}

// `choose_name` gives an attachment its name in the folder, so that a note can name the file that's
// really there. It's asked only about contents that are new to the message, and is given the names
// of those before them.
pub fn slim<E>(
  message: [u8],
  min_size: Size,
  choose_name: fn(edit Attachment, PlannedNames) fails E = keep_long_name,
) -> Slimming {
  // Whatever Python answers, the message can be put back together.
  claim if succeeds and result.outcome is :slimmed {
    restores_to(message, result.message, result.attachments) and result.message.size < message.size
  } else if succeeds {
    result.message == message and result.attachments.is_empty()
  }

  // The reader is asked once, and a message that it shows to be signed or defective isn't slimmed.
  claim Reader.outline.calls.size <= 1 except [choose_name]
  claim if succeeds and result.outcome is :slimmed {
    any Reader.outline(outlined) returned outline {
      outlined == message
        and outline.defects.is_empty()
        and every part in outline.parts { not rules.is_signed_or_encrypted(part) }
    }
  }

  // The text, and each part that it links to, has the same headers and bytes in the slim message.
  // So has a part with a bare CR in its headers.
  claim if succeeds and result.outcome is :slimmed {
    any Reader.outline(_) returned outline {
      keeps_what_must_stay(message, outline.parts, result.message)
    }
  }

  parts = match take state_of(message) {
    :whole(outlined) => outlined
    :slim => return untouched(message, :already_slim)
    :signed => return untouched(message, :signed)
    :defective => return untouched(message, :defective)
  }

  (slim_message, attachments) = take_out(message, parts, min_size, choose_name)
  if attachments.is_empty() or slim_message.size >= message.size {
    return untouched(message, :nothing_to_move)
  }

  if not restores_to(message, slim_message, attachments) {
    return untouched(message, :not_restorable)
  }

  Slimming { outcome: :slimmed, message: slim_message, attachments }
}

pub fn keep_long_name(edit _file: Attachment, _planned: PlannedNames) {}

pub fn not_chosen(message: [u8]) -> Slimming { untouched(message, :not_chosen) }

fn untouched(message: [u8], outcome: Outcome) -> Slimming { Slimming { outcome, message } }

spec fn keeps_what_must_stay(message: [u8], parts: [Part], slim_message: [u8]) -> Bool {
  every part in parts {
    if part.span is some(span)
        and (rules.has_to_stay(parts, part) or rules.has_bare_cr(message, span)) {
      span.end <= message.size and slim_message.contains(message[span.headers..span.end])
    }
  }
}

// Whether the parts lie one after another in the message, so that editing one can't touch another.
// Only a message that is all one part shares its headers with it.
fn are_laid_out(message: [u8], parts: [Part]) -> Bool {
  claim if result { are_apart(message, parts) }

  var end = if parts.size == 1 { notes.headers_start(message) } else { notes.headers_end(message) }
  for at, part in parts {
    invariant parts.size == 1 or notes.headers_end(message) <= end
    invariant every i in 0..at {
      if parts[i].span is some(span) { span.end <= end and lies_apart(message, parts, i, span) }
    }

    span = part.span else continue
    if span.headers < end or span.end > message.size { return false }
    end = span.end
  }

  true
}

spec fn are_apart(message: [u8], parts: [Part]) -> Bool {
  every at, part in parts {
    if part.span is some(span) { lies_apart(message, parts, at, span) }
  }
}

spec fn lies_apart(message: [u8], parts: [Part], at: Int, span: Span) -> Bool {
  span.end <= message.size
    and (parts.size == 1 or notes.headers_end(message) <= span.headers)
    and every i, earlier in parts {
      if i < at and earlier.span is some(other) { other.end <= span.headers }
    }
}

fn take_out<E>(
  message: [u8],
  parts: [Part],
  min_size: Size,
  choose_name: fn(edit Attachment, PlannedNames) fails E,
) -> (List<u8>, List<Attachment>) {
  proved require are_apart(message, parts)
  claim if succeeds {
    result.1.is_empty() or keeps_what_must_stay(message, parts, result.0)
  }

  // No note is made for a part that has to stay.
  claim before Note.of(_, span, _, _) {
    any part in parts { part.span == span and not rules.has_to_stay(parts, part) }
  } except [choose_name]

  moves = choice.which_move(parts, min_size)
  var made = List<Note>(), attachments = List<Attachment>(), planned = PlannedNames()
  for at, part in parts {
    invariant attachments.is_empty() or any i in 0..at {
      moves[i] and parts[i].span is some(place) and not rules.has_bare_cr(message, place)
    }

    invariant every i, other in parts {
      if other.span is some(place) and (not moves[i] or rules.has_bare_cr(message, place)) {
        notes.is_clear_of(made, place)
      }
    }

    if not moves[at] { continue }
    span = part.span else panic("a part that should move has a span")
    if has_bare_cr(message, span) { continue }
    encoding = layout.encoding_named(part.transfer_encoding) else continue
    var attachment = Attachment(part.name, part.content)
    match planned.name_for(attachment.digest) {
      some(name) => attachment.rename(name)
      none => choose_name(edit attachment, planned)
    }

    note = Note.of(message, span, attachment, encoding)
    if note.text.size < note.end - note.start {
      made.push(note)
      planned.add(attachment)
      attachments.push(attachment)
    }
  }

  (notes.put_in(message, made), attachments)
}

// Some mail programs end a header at a bare CR and we don't, so they could misread a note there.
fn has_bare_cr(message: [u8], span: Span) -> Bool {
  claim result == rules.has_bare_cr(message, span)

  for at in span.headers..span.body {
    if message[at] == '\r' and not message[at..].starts_with("\r\n") { return true }
  }

  false
}

pub fn restores_to(original: [u8], slim_message: [u8], attachments: [Attachment]) -> Bool {
  claim if result {
    notes.rebuilds(slim_message, files_of(attachments), original)
  }

  restored = notes.restore(slim_message, files_of(attachments)) catch _ { return false }
  restored == original
}

pub fn files_of(attachments: [Attachment]) -> Files {
  claim every digest, hashed in result {
    any file in attachments { file.digest == digest and file.content == hashed.content }
  }

  Map.of(attachments, file => (file.digest, file.hashed()))
}
