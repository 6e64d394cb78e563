// Decides which parts of a message are true attachments, and which messages must be left alone.
import ./reader { Part }
import ./rules

const signed_types: List<Text> = [
  "multipart/signed",
  "multipart/encrypted",  // It may have a signature inside.
  "application/pkcs7-mime",
  "application/x-pkcs7-mime",
  "application/pkcs7-signature",
  "application/x-pkcs7-signature",
  "application/pgp",
  // This is all that's left where a server has rewritten the container.
  "application/pgp-encrypted",
  "application/pgp-signature",
]

// The parts of these are versions or pieces of one body.
const body_containers: List<Text> = ["multipart/alternative", "multipart/related"]

// What comes before a file's name where HTML or CSS links to it.
const link_openings: List<Text> = ["cid:", "=", "= ", "\"", "'", "(", "/", "\\"]

pub fn is_signed(parts: [Part]) -> Bool {
  claim result == any part in parts { rules.is_signed_or_encrypted(part) }

  parts.any(part => shows_signature(part))
}

fn shows_signature(part: Part) -> Bool {
  signed_types.has(part.media_type)
    or part.name.ends_with_no_case_ascii(".p7m")
    or part.name.ends_with_no_case_ascii(".p7s")
    or has_armor(part, "-----BEGIN PGP SIGNED MESSAGE-----")
    or has_armor(part, "-----BEGIN PGP SIGNATURE-----")
    or has_armor(part, "-----BEGIN PGP MESSAGE-----")
}

// The bytes are searched too, since a part may be text whatever its type and charset say.
fn has_armor(part: Part, line: Str) -> Bool {
  part.content.contains(line) or part.text.contains(line.lower_ascii())
}

// Whether a mail program would show this part as the message, or as a piece of it.
fn is_body(part: Part) -> Bool {
  if part.is_marked_attachment { return false }

  part.media_type == "text/plain"
    or part.media_type == "text/html"
    or (part.media_type.starts_with("text/") and part.name.is_empty())
    or part.media_type.starts_with("multipart/")  // The reader couldn't see what it holds.
    or body_containers.has(part.parent_type)
}

// This errs toward yes, since a part that stays only costs space.
fn refers_to(source: Part, target: Part) -> Bool {
  if not target.content_id.is_empty()
      and source.text.contains("cid:" + target.content_id.lower_ascii()) {
    return true
  }

  if source.media_type != "text/html" and source.media_type != "text/css" { return false }

  // A link may be relative, so only the end of a location has to match.
  (folder, leaf) = target.location.trim_suffix("/").cut_last('/')
  links_to(source.text, leaf else folder)
    or (target.media_type.starts_with("image/") and links_to(source.text, target.name))
}

fn links_to(page: Str, name: Str) -> Bool {
  not name.is_empty() and link_openings.any(opening => page.contains(opening + name.lower_ascii()))
}

// Whether `part`, which is one of `parts`, is a true attachment of at least `min_size` bytes.
pub fn should_move(parts: [Part], part: Part, min_size: Size) -> Bool {
  // A part whose id is named anywhere in the message stays, whatever its headers call it.
  claim if not part.content_id.is_empty()
      and parts.any(source => source.text.contains("cid:" + part.content_id.lower_ascii())) {
    not result
  }

  // So does the message's text.
  claim if part.media_type == "text/plain" or part.media_type == "text/html" {
    part.is_marked_attachment or not result
  }

  // A bulky attachment that nothing can refer to does move.
  claim if part.is_marked_attachment
      and part.span is not none
      and part.content.size >= min_size
      and part.content_id.is_empty()
      and part.location.is_empty()
      and not part.media_type.starts_with("image/") {
    result
  }

  part.span is not none
    and part.content.size >= min_size
    and not is_body(part)
    and not parts.any(source => refers_to(source, part))
}
