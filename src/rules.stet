// What NOTES.md means by "signed", "the body", "refers to" and "a bare CR", for claims to use. It
// shares no list or helper with the code, so that one slip can't change both.
import ./reader { Part, Span }

pub spec fn is_signed_or_encrypted(part: Part) -> Bool {
  is_secured_container(part) or is_smime(part) or is_pgp(part)
}

// Here alone, every Content-Type header counts, and not just the first.
spec fn has_type(part: Part, media_type: Str) -> Bool {
  part.media_type == media_type or any later in part.later_types { later == media_type }
}

// RFC 1847
spec fn is_secured_container(part: Part) -> Bool {
  has_type(part, "multipart/signed") or has_type(part, "multipart/encrypted")
}

// RFC 8551, and the x- types that came before it
spec fn is_smime(part: Part) -> Bool {
  has_type(part, "application/pkcs7-mime")
    or has_type(part, "application/pkcs7-signature")
    or has_type(part, "application/x-pkcs7-mime")
    or has_type(part, "application/x-pkcs7-signature")
    or has_extension(part, ".p7m")
    or has_extension(part, ".p7s")
}

spec fn has_extension(part: Part, extension: Str) -> Bool {
  part.name.ends_with_no_case_ascii(extension) or part.type_name.ends_with_no_case_ascii(extension)
}

// RFC 3156, and the armor of RFC 4880
spec fn is_pgp(part: Part) -> Bool {
  has_type(part, "application/pgp")
    or has_type(part, "application/pgp-encrypted")
    or has_type(part, "application/pgp-signature")
    or shows(part, "-----BEGIN PGP MESSAGE-----")
    or shows(part, "-----BEGIN PGP SIGNED MESSAGE-----")
    or shows(part, "-----BEGIN PGP SIGNATURE-----")
}

spec fn shows(part: Part, line: Str) -> Bool {
  part.content.contains(line) or part.text.contains(line.lower_ascii())
}

pub spec fn has_to_stay(parts: [Part], part: Part) -> Bool {
  is_body(part) or (any source in parts { refers_to(source, part) }) or any container in parts {
    is_inside(part, container) and any source in parts { links_by_id(source, container) }
  }
}

pub spec fn is_inside(part: Part, container: Part) -> Bool {
  part.span is some(inner)
    and container.container_span is some(outer)
    and outer.body <= inner.headers
    and inner.end <= outer.end
}

spec fn is_body(part: Part) -> Bool {
  not part.is_marked_attachment
    and (part.media_type == "text/plain"
      or part.media_type == "text/html"
      or part.media_type == "application/xhtml+xml"
      or (part.media_type.starts_with("text/") and part.name == "")
      or part.parent_type == "multipart/alternative"
      or part.parent_type == "multipart/related")
}

// There's no telling how a link to a location is spelled, so any page may show a picture with one.
pub spec fn refers_to(source: Part, target: Part) -> Bool {
  links_by_id(source, target)
    or (is_page(source) and any url in target.locations { links_to(source, last_segment(url)) })
    or (is_page(source) and is_picture(target) and links_by_name(source, target))
    or (is_page(source) and is_picture(target) and target.locations.size > 0)
}

pub spec fn links_by_id(source: Part, target: Part) -> Bool {
  any id in target.content_ids {
    mentions(source, "cid:", id) or mentions(source, "cid:<", id)
  }
}

spec fn links_by_name(page: Part, picture: Part) -> Bool {
  links_to_file(page, picture.name)
    or links_to_file(page, picture.type_name)
    or (any name in picture.other_names { links_to_file(page, name) })
    or any id in picture.content_ids { links_to(page, id) }
}

// A name counts whole, and from after its last slash or backslash.
spec fn links_to_file(page: Part, name: [u8]) -> Bool {
  links_to(page, name) or any at in 0..name.size {
    name[at] is '/' | '\\'
      and (every later in at + 1..name.size { name[later] is not '/' | '\\' })
      and links_to(page, name[at + 1..])
  }
}

pub spec fn is_picture(part: Part) -> Bool {
  part.media_type.starts_with("image/")
    or has_extension(part, ".bmp")
    or has_extension(part, ".gif")
    or has_extension(part, ".jpeg")
    or has_extension(part, ".jpg")
    or has_extension(part, ".png")
    or has_extension(part, ".svg")
    or has_extension(part, ".webp")
}

pub spec fn is_page(part: Part) -> Bool {
  part.media_type == "text/html"
    or part.media_type == "application/xhtml+xml"
    or part.media_type == "image/svg+xml"
    or part.media_type == "text/css"
}

spec fn last_segment(url: [u8]) -> [u8] {
  path = if url.ends_with("/") { url[..url.size - 1] } else { url }
  path.cut_last('/').1 else path
}

spec fn links_to(page: Part, name: [u8]) -> Bool {
  mentions(page, "\"", name)
    or mentions(page, "'", name)
    or mentions(page, "=", name)
    or mentions(page, "(", name)
    or mentions(page, ",", name)
    or mentions(page, "/", name)
    or mentions(page, "\\", name)
    or mentions(page, "cid:", name)
}

// A link counts in the part's own bytes, even if the reader found no text there.
spec fn mentions(source: Part, opening: [u8], name: [u8]) -> Bool {
  link = opening + visible(name)
  visible(name).size > 0
    and (visible(source.text).contains(link) or visible(source.content).contains(link))
}

// No space, line break or change of case hides a link, and nor do the zeros of UTF-16 and UTF-32.
pub spec fn visible(text: [u8]) -> [u8] { text.filter(byte => byte > ' ').lower_ascii() }

// Whether a part's headers, or the blank line after them, have a CR with no LF after it.
pub spec fn has_bare_cr(message: [u8], span: Span) -> Bool {
  any at in span.headers..span.body { message.get(at) == '\r' and message.get(at + 1) != '\n' }
}
