// Slims one message, but only if restoring the result has been seen to give the message back.
import ./attachment { Attachment, FileNames }
import ./choice
import ./layout
import ./notes { Note }
import ./reader { Outline, Part, Reader }
import ./rules

// Every outcome but the first leaves the message untouched.
pub table Outcome | label: Str {
  slimmed         | "slimmed"
  nothing_to_move | "with nothing to move"
  signed          | "signed or encrypted"
  defective       | "defective"
  already_slim    | "already slim"
  not_restorable  | "that wouldn't restore exactly"
}

pub type Slimming {
  pub readonly outcome: Outcome,
  pub readonly message: List<u8>,                   // what goes in the slim mailbox
  pub readonly attachments: List<Attachment> = [],  // what goes in the folder
}

// `stored` is what the folder already has, so that a note can name the file that's really there.
pub fn slim(message: [u8], min_size: Size, stored: FileNames = FileNames()) -> Slimming {
  // Whatever Python answers, the message can be put back together.
  claim if result.outcome is :slimmed {
    restores_to(message, result.message, result.attachments) and result.message.size < message.size
  } else {
    result.message == message and result.attachments.is_empty()
  }

  // The reader is asked once, and a message that it shows to be signed or defective isn't slimmed.
  claim Reader.outline.calls.size <= 1
  claim if result.outcome is :slimmed {
    any Reader.outline(outlined) returned outline {
      outlined == message
        and outline.defects.is_empty()
        and every part in outline.parts { not rules.is_signed_or_encrypted(part) }
    }
  }

  if notes.is_slim(message) { return untouched(message, :already_slim) }

  // The email module gives up on some messages, such as one that nests a thousand deep.
  outline = Reader.outline(message) catch _ { return untouched(message, :defective) }
  if choice.is_signed(outline.parts) { return untouched(message, :signed) }
  if not outline.defects.is_empty() { return untouched(message, :defective) }

  (slim_message, attachments) = take_out(message, outline.parts, min_size, stored)
  if attachments.is_empty() or slim_message.size >= message.size {
    return untouched(message, :nothing_to_move)
  }

  if not restores_to(message, slim_message, attachments) {
    return untouched(message, :not_restorable)
  }

  Slimming { outcome: :slimmed, message: slim_message, attachments }
}

fn untouched(message: [u8], outcome: Outcome) -> Slimming { Slimming { outcome, message } }

fn take_out(
  message: [u8],
  parts: [Part],
  min_size: Size,
  stored: FileNames,
) -> (List<u8>, List<Attachment>) {
  // No note is made for a part that has to stay.
  claim before Note.of(_, span, _, _) {
    any part in parts { part.span == span and not rules.has_to_stay(parts, part) }
  }

  moves = choice.which_move(parts, min_size)
  var made = List<Note>(), attachments = List<Attachment>(), planned = FileNames()
  for at, part in parts {
    if not moves[at] { continue }
    span = part.span else panic("a part that should move has a span")
    encoding = layout.encoding_named(part.transfer_encoding) else continue
    var attachment = Attachment(part.name, part.content)
    attachment.share_name(if stored.has(attachment.digest) { stored } else { planned })
    note = Note.of(message, span, attachment, encoding)
    if note.text.size < note.end - note.start {
      made.push(note)
      planned.add(attachment.file_name)
      attachments.push(attachment)
    }
  }

  (notes.put_in(message, made), attachments)
}

pub fn restores_to(original: [u8], slim_message: [u8], attachments: [Attachment]) -> Bool {
  files = Map.of(attachments, file => (file.digest, copy file.content))
  restored = notes.restore(slim_message, files) catch _ { return false }
  restored == original
}
