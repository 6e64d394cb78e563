// Decides which parts of a message are true attachments, and which messages must be left alone.
import ./reader { Part, Span }
import ./rules

const signed_types: List<Text> = [
  "multipart/signed",
  "multipart/encrypted",  // It may have a signature inside.
  "application/pkcs7-mime",
  "application/x-pkcs7-mime",
  "application/pkcs7-signature",
  "application/x-pkcs7-signature",
  "application/pgp",
  // This is all that's left where a server has rewritten the container.
  "application/pgp-encrypted",
  "application/pgp-signature",
]

const signed_extensions: List<Text> = [".p7m", ".p7s"]

// A mail program shows these even if their type is application/octet-stream.
const picture_extensions: List<Text> = [".bmp", ".gif", ".jpeg", ".jpg", ".png", ".svg", ".webp"]

// The parts of these are versions or pieces of one body.
const body_containers: List<Text> = ["multipart/alternative", "multipart/related"]

// These can link to a part by its name or location.
const page_types: List<Text> = ["text/html", "text/css", "application/xhtml+xml", "image/svg+xml"]

// What comes before a file's name where a page links to it.
const link_openings: List<Text> = ["cid:", "=", "\"", "'", "(", ",", "/", "\\"]

pub fn is_signed(parts: [Part]) -> Bool {
  claim result == any part in parts { rules.is_signed_or_encrypted(part) }

  parts.any(part => shows_signature(part))
}

fn shows_signature(part: Part) -> Bool {
  signed_types.has(part.media_type)
    or part.later_types.any(later => signed_types.has(later))
    or is_named_like(part, signed_extensions)
    or has_armor(part, "-----BEGIN PGP SIGNED MESSAGE-----")
    or has_armor(part, "-----BEGIN PGP SIGNATURE-----")
    or has_armor(part, "-----BEGIN PGP MESSAGE-----")
}

fn is_named_like(part: Part, extensions: [Text]) -> Bool {
  extensions.any(end => {
    part.name.ends_with_no_case_ascii(end) or part.type_name.ends_with_no_case_ascii(end)
  })
}

// The bytes are searched too, since a part may be text whatever its type and charset say.
fn has_armor(part: Part, line: Str) -> Bool {
  part.content.contains(line) or part.text.contains(line.lower_ascii())
}

// Whether a mail program would show this part as the message, or as a piece of it.
fn is_body(part: Part) -> Bool {
  if part.is_marked_attachment { return false }

  part.media_type == "text/plain"
    or part.media_type == "text/html"
    or part.media_type == "application/xhtml+xml"
    or (part.media_type.starts_with("text/") and part.name.is_empty())
    or part.media_type.starts_with("multipart/")  // The reader couldn't see what it holds.
    or body_containers.has(part.parent_type)
}

fn is_picture(part: Part) -> Bool {
  claim result == rules.is_picture(part)

  part.media_type.starts_with("image/") or is_named_like(part, picture_extensions)
}

// A part, as somewhere to look for links. The reader can be misled by a wrong type or charset, so
// the part's own bytes are searched as well as the text that the reader found. All are squeezed.
type Source {
  is_page: Bool,
  text: List<u8>,
  bytes: List<u8>,      // empty if there can't be a link in them
  unescaped: List<u8>,  // `bytes` with their percent escapes undone, or empty if they have none
}

fn Source.of(part: Part) -> Source {
  claim is_source_for(result, part)

  is_page = page_types.has(part.media_type)
  var bytes = squeezed(part.content)
  if not is_page and not bytes.contains("cid:") { bytes = [] }
  plain = bytes.percent_decode_lenient()
  unescaped = if plain.size < bytes.size { squeezed(plain) } else { [] }
  Source { is_page, text: squeezed(part.text), bytes, unescaped }
}

spec fn is_source_for(source: Source, part: Part) -> Bool {
  source.is_page == rules.is_page(part)
    and source.text == rules.visible(part.text)
    and if source.is_page or rules.visible(part.content).contains("cid:") {
      source.bytes == rules.visible(part.content)
    } else {
      source.bytes.is_empty()
    }
}

// Returns `text` in lower case, without spaces or control characters.
fn squeezed(text: [u8]) -> List<u8> {
  claim result == rules.visible(text)

  text.filter(byte => byte > ' ').lower_ascii()
}

fn Source.mentions(self, opening: Str, name: [u8]) -> Bool {
  target = squeezed(name)
  link = concat([opening, target])
  not target.is_empty()
    and (@text.contains(link) or @bytes.contains(link) or @unescaped.contains(link))
}

// Most names aren't there at all, which takes one search to find out.
fn Source.links_to(self, name: [u8]) -> Bool {
  @mentions("", name) and link_openings.any(opening => @mentions(opening, name))
}

// A link may be relative, so only the end of a location has to match.
fn Source.links_to_location(self, url: [u8]) -> Bool {
  (folder, after_slash) = (url.strip_suffix("/") else url).cut_last('/')
  leaf = after_slash else folder
  @links_to(leaf) or (squeezed(leaf).percent_decode() is some(plain) and @links_to(plain))
}

// A name may have the sender's folders in it, which the link lacks.
fn Source.links_to_file(self, name: [u8]) -> Bool {
  @links_to(name)
    or (name.find_last_where(byte => byte is '/' | '\\') is some(at) and @links_to(name[at + 1..]))
}

fn Source.links_by_name(self, picture: Part) -> Bool {
  @links_to_file(picture.name)
    or @links_to_file(picture.type_name)
    or picture.other_names.any(name => @links_to_file(name))
    or picture.content_ids.any(id => @links_to(id))
}

fn Source.links_by_id(self, target: Part) -> Bool {
  claim every part: Part {
    if is_source_for(self, part) and rules.links_by_id(part, target) { result }
  }

  target.content_ids.any(id => @mentions("cid:", id) or @mentions("cid:<", id))
}

// This errs toward yes, since a part that stays only costs space.
fn Source.refers_to(self, target: Part) -> Bool {
  claim every part: Part {
    if is_source_for(self, part) and rules.refers_to(part, target) { result }
  }

  if @links_by_id(target) { return true }
  if not @is_page { return false }
  if is_picture(target) and not target.locations.is_empty() { return true }

  target.locations.any(url => @links_to_location(url))
    or (is_picture(target) and @links_by_name(target))
}

// Says of each part whether it's a true attachment of at least `min_size` bytes.
pub fn which_move(parts: [Part], min_size: Size) -> List<Bool> {
  claim result.size == parts.size

  // The message's text stays, and so does anything that it links to, whatever its headers call it.
  claim every at, part in parts {
    if result[at] { not rules.has_to_stay(parts, part) }
  }

  // A bulky attachment that nothing can refer to does move.
  claim every at, part in parts {
    if part.is_marked_attachment
        and part.span is not none
        and part.content.size >= min_size
        and part.content_ids.is_empty()
        and part.locations.is_empty()
        and not rules.is_picture(part)
        and (every container in parts {
          container.content_ids.is_empty() or not rules.is_inside(part, container)
        }) {
      result[at]
    }
  }

  sources = parts.map(part => Source.of(part))
  bulky = parts.filter_map(part => if part.content.size >= min_size { part.span } else { none })

  // Searching is slow, so it's only done for the containers that matter.
  linked_containers = parts.filter_map(part => {
    outer = try part.container_span
    if not bulky.any(span => is_inside(span, outer)) { return none }
    if sources.any(source => source.links_by_id(part)) { outer } else { none }
  })

  parts.map(part => should_move(sources, linked_containers, part, min_size))
}

fn should_move(sources: [Source], linked_containers: [Span], part: Part, min_size: Size) -> Bool {
  part.span is some(span)
    and part.content.size >= min_size
    and not is_body(part)
    and not linked_containers.any(outer => is_inside(span, outer))
    and not sources.any(source => source.refers_to(part))
}

fn is_inside(span: Span, outer: Span) -> Bool {
  outer.body <= span.headers and span.end <= outer.end
}
