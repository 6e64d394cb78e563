// Puts notes in place of a message's attachments, and puts the attachments back.
//
// A slim message is the original with three kinds of edit, and is otherwise the same bytes:
// - A header at the top counts its notes. A message without one is never changed by restoring.
// - Headers that are no longer true, such as the attachment's Content-Type, get a prefix.
// - An attachment's body gives way to a note: a recipe, two plain headers and one line of text.
//
// The edits are found by their lines and not by offsets, so that a mail program may add headers.
import bytes { Bytes }
import codec
import printf
import sha256
import ./attachment { Attachment, Digest, Hashed }
import ./layout { Encoding, Layout }
import ./reader { Span }

const count_header = "X-Detacher-Notes:"
const recipe_header = "X-Detacher-Recipe:"
const hidden_prefix = "X-Detacher-Was-"
const next_message = "\nFrom "
const line_breaks = ascii_set("\r\n")
const max_shown_name_bytes = 200  // This keeps the note within mail's limit on a line.

// All that it takes to turn a file back into the body that it came from.
pub data Recipe { file_name: Text, digest: Digest, layout: Layout, body_digest: Digest }

Recipe is Bytes { is_saved = true }

// The text that takes the place of a message's bytes from `start` to `end`.
pub data Note { start: Size, end: Size, text: List<u8> } where start <= end

pub fn Note.of(message: [u8], span: Span, file: Attachment, encoding: Encoding) -> Note {
  claim result.start == span.headers and result.end <= span.end

  // The line breaks at the end stay, since a boundary or the next message may need them.
  body = message[span.body..span.end].trim_end_chars(line_breaks)
  recipe = Recipe {
    file_name: file.file_name,
    digest: file.digest,
    layout: Layout.of(body, file.content, encoding),
    body_digest: sha256.sha256(body),
  }

  line_end = if message[span.blank..span.body] == "\r\n".bytes { "\r\n" } else { "\n" }
  folded = codec.base64_wrapped(bytes.encode(recipe), 76, "{line_end} ").trim_end()
  name = printf.replace_control_chars(file.name).first_bytes(max_shown_name_bytes)
  quoted_name = if name.is_empty() { "" } else { " \"{name}\"" }
  lines: List<Text> = [
    recipe_header,
    " {folded}",
    "Content-Type: text/plain; charset=utf-8",
    "Content-Transfer-Encoding: 8bit",
    "",
    "[The attachment{quoted_name} ({file.content.size.with_commas()} bytes) was moved to {recipe.file_name}]",
  ]
  headers = hide_headers(message[span.headers..span.blank], "content-")
  Note {
    start: span.headers,
    end: span.body + body.size,
    text: concat([headers, lines.join(line_end)]),
  }
}

// Hides the headers at the start of `text` that begin with `prefix`, and any count of its lines.
fn hide_headers(text: [u8], prefix: Str) -> List<u8> {
  var out = List<u8>()
  headers = header_lines(text)
  for line in headers {
    if line.starts_with_no_case_ascii(prefix) or line.starts_with_no_case_ascii("lines:") {
      out.extend(hidden_prefix)
    }

    out.extend(line)
  }

  out.extend(text[headers.sum(line => line.size)..])
  out
}

fn first_line(text: [u8]) -> [u8] { text.first_items(text.find_or_end('\n') + 1) }
fn is_blank(line: [u8]) -> Bool { line.trim_end_chars(line_breaks).is_empty() }

// Returns the lines before the first blank one.
fn header_lines(text: [u8]) -> List<[u8]> {
  var lines = List<[u8]>(), rest = text
  while not is_blank(first_line(rest)) {
    line = first_line(rest)
    lines.push(line)
    rest = rest[line.size..]
  }

  lines
}

// Where the message's own headers begin and end.
pub fn headers_start(message: [u8]) -> Size { first_line(message).size }

pub fn headers_end(message: [u8]) -> Size {
  start = headers_start(message)
  start + header_lines(message[start..]).sum(line => line.size)
}

// Returns the slim message. The notes have to be in order, and after the "From " line.
pub fn put_in(message: [u8], notes: [Note]) -> List<u8> {
  // Below the message's own headers, whatever no note replaces is there in one piece.
  claim every span: Span {
    if headers_end(message) <= span.headers
        and span.end <= message.size
        and is_clear_of(notes, span) {
      result.contains(message[span.headers..span.end])
    }
  }

  from_line = first_line(message)
  line_end = if from_line.ends_with("\r\n") { "\r\n" } else { "\n" }
  var at = min(headers_end(message), notes.first()?.start else message.size)
  headers = hide_headers(message[from_line.size..at], "content-length:")
  var slim = concat([from_line, "{count_header} {notes.size}{line_end}", headers])
  for note in notes {
    invariant every span: Span {
      if headers_end(message) <= span.headers
          and span.end <= message.size
          and is_clear_of(notes, span) {
        at <= span.headers or slim.contains(message[span.headers..span.end])
      }
    }

    add_range(edit slim, message, at, note.start)
    add_range(edit slim, note.text, 0, note.text.size)
    at = note.end
  }

  add_range(edit slim, message, at, message.size)
  slim
}

pub spec fn is_clear_of(notes: [Note], span: Span) -> Bool {
  every note in notes { note.end <= span.headers or span.end <= note.start }
}

fn add_range(edit out: List<u8>, from: [u8], start: Size, end: Size) {
  claim every piece: List<u8> {
    if (old out).contains(piece) { out.contains(piece) }
  }

  claim every span: Span {
    if start <= span.headers and span.end <= end { out.contains(from[span.headers..span.end]) }
  }

  spec before = out
  out.extend(from[start..end])
  prove every span: Span {
    if start <= span.headers and span.end <= end {
      appears_at(out, from[span.headers..span.end], before.size + span.headers - start)
    }
  }
}

// Why a slim message can't be restored. `needs_file` has the name that the note gives.
pub type Problem = damaged_note | needs_file(Text)

// The contents of files, by their digests.
pub type Files = Map<Digest, Hashed>

type Piece = kept(List<u8>) | detached(Recipe)

// Where a line stands in relation to a note.
type Place = outside | in_recipe | in_note_headers | at_note_text

pub fn is_slim(message: [u8]) -> Bool {
  header_lines(message).any(line => line.starts_with(count_header))
}

fn is_length(header: [u8]) -> Bool {
  header.starts_with_no_case_ascii("content-length:") or header.starts_with_no_case_ascii("lines:")
}

// Undoes every edit to a slim message, apart from the removal of its attachments' bodies.
fn pieces_of(slim: [u8]) -> List<Piece> {
  var pieces = List<Piece>(), kept = List<u8>(), recipe = List<u8>()
  var place = Place.outside, note_count: Int? = none, is_in_headers = true
  for line in slim.split_inclusive('\n') {
    // We hid the message's own lengths, so any other is a mail program's measure of the slim one.
    if is_blank(line) { is_in_headers = false }
    if is_in_headers and is_length(line) { continue }

    if place is :in_recipe and not (line.starts_with(" ") or line.starts_with("\t")) {
      place = :in_note_headers
    }

    match place {
      :outside => if note_count is none and line.strip_prefix(count_header) is some(digits) {
        note_count = digits.trim().parse_digits(10)
      } else if line.strip_prefix(recipe_header) is some(start) {
        recipe = copy start.trim()
        place = :in_recipe
      } else {
        kept.extend(line.strip_prefix(hidden_prefix) else line)
      }
      :in_recipe => recipe.extend(line.trim())
      :in_note_headers => {
        if not line.starts_with_no_case_ascii("content-") { kept.extend(line) }
        if is_blank(line) { place = :at_note_text }
      }
      :at_note_text => {
        text = line.trim_end_chars(line_breaks)
        if not (text.starts_with("[") and text.ends_with("]")) { fail Problem.damaged_note }
        pieces.push(:kept(replace(edit kept, copy line[text.size..])))
        pieces.push(:detached(read_recipe(recipe) else fail Problem.damaged_note))
        place = :outside
      }
    }
  }

  found = pieces.count(piece => piece is :detached(_))
  if place is not :outside or found == 0 or note_count != found { fail Problem.damaged_note }

  pieces.push(:kept(kept))
  pieces
}

fn read_recipe(base64: [u8]) -> Recipe? { bytes.try_decode<Recipe>(try codec.from_base64(base64)) }

// Returns the digests of the files that `restore` needs for this message.
pub fn files_needed(slim: [u8]) -> List<Digest> {
  if not is_slim(slim) { return [] }
  pieces_of(slim).filter_map(piece => if piece is :detached(recipe) { recipe.digest } else { none })
}

// A message as restoring would give it, but without its attachments' bodies, so it needs no files.
// Each recipe's body belongs between two stretches.
pub data Skeleton { stretches: List<List<u8>>, recipes: List<Recipe> = [] }

pub fn skeleton_of(message: [u8]) -> Skeleton {
  if not is_slim(message) { return Skeleton { stretches: [message] } }
  pieces = pieces_of(message) catch _ { return Skeleton { stretches: [unhide_content(message)] } }

  var skeleton = Skeleton { stretches: [] }
  for piece in take pieces {
    match take piece {
      :kept(text) => skeleton.stretches.push(text)
      :detached(recipe) => skeleton.recipes.push(recipe)
    }
  }

  skeleton
}

// Where the notes are damaged, the hidden headers still have the attachments' names.
fn unhide_content(slim: [u8]) -> List<u8> {
  var out = List<u8>()
  for line in slim.split_inclusive('\n') {
    header = line.strip_prefix(hidden_prefix) else line
    out.extend(if header.starts_with_no_case_ascii("content-") { header } else { line })
  }

  out
}

fn Recipe.body(self, files: Files) -> List<u8> {
  // What goes back into a message has the checksum of what was taken out, whatever the folder
  // holds.
  claim if succeeds { sha256.sha256(result) == @body_digest }
  claim if succeeds {
    body_from(self, files) == some(result)
  } else {
    body_from(self, files) is none
  }

  if files.get(@digest) is some(file) and file.digest == @digest {
    return @encode(file.content) else fail Problem.damaged_note
  }

  fail Problem.needs_file(@file_name)
}

fn Recipe.encode(self, content: [u8]) -> List<u8>? {
  body = try @layout.write(content)
  if sha256.sha256(body) == @body_digest { body } else { none }
}

// Returns the message that `slim` was made from.
pub fn restore(slim: [u8], files: Files) -> List<u8> {
  claim if not is_slim(slim) { succeeds and result == slim }
  claim if succeeds and result.contains(next_message) { result == slim }
  claim if succeeds { rebuilds(slim, files, result) }
  claim every message: List<u8> {
    if rebuilds(slim, files, message) { succeeds }
  }

  // Nothing is restored unless each of its files is there, and unaltered.
  claim if succeeds {
    every digest in files_needed(slim) {
      files.get(digest) is some(file) and sha256.sha256(file.content) == digest
    }
  }

  if not is_slim(slim) { return copy slim }
  var message = List<u8>()
  pieces = pieces_of(slim)
  for at, piece in pieces {
    invariant message == joined(pieces[..at], files)

    match piece {
      :kept(text) => message.extend(text)
      :detached(recipe) => message.extend(recipe.body(files))
    }
  }

  // Anyone can send mail that has notes, and might hide a second message in them.
  if message.contains(next_message) { fail Problem.damaged_note }
  message
}

// Whether restoring `slim` from `files` succeeds, and gives `message`.
pub spec fn rebuilds(slim: [u8], files: Files, message: [u8]) -> Bool {
  if not is_slim(slim) { return message == slim }
  pieces_of(slim) returns pieces
    and (every piece in pieces { bytes_of(piece, files) is not none })
    and message == joined(pieces, files)
    and not message.contains(next_message)
}

spec fn joined(pieces: [Piece], files: Files) -> [u8] {
  last = pieces.last() else return []
  joined(pieces[..pieces.size - 1], files) + (bytes_of(last, files) else [])
}

spec fn bytes_of(piece: Piece, files: Files) -> List<u8>? {
  match piece {
    :kept(text) => text
    :detached(recipe) => body_from(recipe, files)
  }
}

spec fn body_from(recipe: Recipe, files: Files) -> List<u8>? {
  file = try files.get(recipe.digest)
  if sha256.sha256(file.content) == recipe.digest { recipe.encode(file.content) } else { none }
}

// The files that `files_needed` lists are enough: with those, restoring gives what it gave with
// any others beside them.
pub proof fn needs_no_other_files(slim: [u8], checked: Files, gathered: Files, message: [u8]) {
  require rebuilds(slim, checked, message)
  claim if files_needed(slim) returns needed and every digest in needed {
    not checked.has(digest) or gathered.get(digest) == checked.get(digest)
  } {
    rebuilds(slim, gathered, message)
  }

  if is_slim(slim) and pieces_of(slim) returns pieces {
    same_pieces_join_alike(pieces, checked, gathered)
  }
}

proof fn same_pieces_join_alike(pieces: [Piece], first: Files, second: Files) {
  claim if are_alike(pieces, first, second) { joined(pieces, first) == joined(pieces, second) }

  if pieces.size > 0 and are_alike(pieces, first, second) {
    same_pieces_join_alike(pieces[..pieces.size - 1], first, second)
  }
}

spec fn are_alike(pieces: [Piece], first: Files, second: Files) -> Bool {
  every piece in pieces {
    bytes_of(piece, first) is some(text) and bytes_of(piece, second) == some(text)
  }
}
