// A file taken out of a message, and the name that it has in the folder.
import codec
import sha256
import unicode

const max_stem_bytes = 60
const max_extension_bytes = 10
const short_sum_bytes = 4  // That's eight digits.

// A SHA-256 sum. Files are told apart by this alone.
pub type Digest = [u8; 32]

// A file's contents with their true digest, so that whoever is given one needn't work it out again.
pub type Hashed { pub readonly content: List<u8>, pub readonly digest: Digest }
  claim @digest == sha256.sha256(@content)

pub fn Hashed.new(take content: List<u8>) -> Hashed {
  digest = sha256.sha256(content)
  Hashed { content, digest }
}

pub type Attachment {
  pub readonly name: Text,  // as the sender gave it
  pub readonly content: List<u8>,
  pub readonly digest: Digest,
  pub readonly file_name: Text,  // in the folder
}
  // Whatever the sender called it, a later run can find its file by the digits in the name.
  claim @digest == sha256.sha256(@content)
  claim is_name_for(@file_name, @digest)

pub fn Attachment.new(take name: Text, take content: List<u8>) -> Attachment {
  digest = sha256.sha256(content)
  file_name = file_name_for(name, digest)
  Attachment { name, content, digest, file_name }
}

pub fn Attachment.hashed(self) -> Hashed { Hashed { content: @content, digest: @digest } }

pub fn Attachment.rename(edit self, file_name: Str) {
  proved require is_name_for(file_name, @digest)

  @file_name = file_name
}

pub fn Attachment.short_name(self) -> Text {
  claim is_name_for(result, @digest)

  file_name_for(@name, short_sum_of(@digest))
}

// The names that one message's attachments have been given so far. The folder may not have their
// files yet, since nothing is stored until the whole message has been slimmed.
pub type PlannedNames { by_digest: Map<Digest, Text> = Map(), names: Set<Text> = Set() }
  claim every digest, name in @by_digest { is_name_for(name, digest) }

pub fn PlannedNames.new() -> PlannedNames { PlannedNames {} }
pub fn PlannedNames.has(self, name: Str) -> Bool { @names.has(name) }

pub fn PlannedNames.name_for(self, digest: Digest) -> Text? {
  claim if result is some(name) { is_name_for(name, digest) }

  @by_digest.get(digest)
}

pub fn PlannedNames.add(edit self, file: Attachment) {
  @by_digest[file.digest] = file.file_name
  @names.add(file.file_name)
}

// Returns STEM.SUM.EXTENSION, so that a person can find the file and open it.
fn file_name_for(name: Str, sum: [u8]) -> Text {
  claim sum_in(result) is some(found) and found == sum

  (stem, extension) = name.cut_last('.')
  safe_stem = safe_word(stem, max_stem_bytes)
  safe_extension = safe_word(extension else "", max_extension_bytes)
  first = if safe_stem.is_empty() { copy "attachment" } else { safe_stem }
  digits = codec.hex(sum)
  rest = if safe_extension.is_empty() { copy digits } else { "{digits}.{safe_extension}" }
  prove not digits.has('.')  // Nor has the stem, so the digits are the name's second word.
  "{first}.{rest}"
}

// Keeps letters and digits, and puts a dash for each run of anything else between them.
fn safe_word(text: Str, max_bytes: Size) -> Text {
  claim not result.has('.')

  var word = ""
  for char in text.chars {
    invariant not word.has('.')

    if unicode.is_letter(char) or char.is_digit() {
      word.push_char(char)
    } else if not word.is_empty() and not word.ends_with("-") {
      word.push('-')
    }
  }

  word.first_bytes(max_bytes).trim_suffix("-")
}

// Returns the digits in a name that `file_name_for` made, as bytes. A hidden file is a save that
// didn't finish.
fn sum_in(file_name: Str) -> List<u8>? {
  if file_name.starts_with(".") { return none }
  rest = try file_name.cut('.').1
  codec.from_hex(rest.cut('.').0)
}

pub fn digest_in(file_name: Str) -> Digest? { as_digest(try sum_in(file_name)) }

pub fn short_sum_of(digest: Digest) -> [u8] { digest[..short_sum_bytes] }

pub fn short_sum_in(file_name: Str) -> List<u8>? {
  sum = try sum_in(file_name)
  if sum.size == short_sum_bytes { sum } else { none }
}

// Whether the name has all of the digest's digits, or else just the first eight.
pub fn is_name_for(file_name: Str, digest: Digest) -> Bool {
  digest_in(file_name) == digest
    or (short_sum_in(file_name) is some(sum) and sum == short_sum_of(digest))
}

fn as_digest(sum: [u8]) -> Digest? {
  claim if result is some(digest) { digest[..] == sum } else { sum.size != 32 }

  if sum.size != 32 { return none }
  var digest = [u8(0); 32]
  for at, byte in sum { digest[at] = byte }
  digest
}
