// A file taken out of a message, and the name that it has in the folder.
import codec
import sha256
import unicode

const max_stem_bytes = 60
const max_extension_bytes = 10

// A SHA-256 sum. Files are told apart by this alone.
pub type Digest = [u8; 32]

// The name of each file in a folder.
pub type FileNames = Map<Digest, Text>

pub type Attachment {
  pub readonly name: Text,  // as the sender gave it
  pub readonly content: List<u8>,
  pub readonly digest: Digest,
  pub file_name: Text,  // in the folder
}

pub fn Attachment.new(take name: Text, take content: List<u8>) -> Attachment {
  digest = sha256.sha256(content)
  file_name = file_name_for(name, digest)
  Attachment { name, content, digest, file_name }
}

// Returns STEM.DIGEST.EXTENSION, so that a person can find the file and open it.
fn file_name_for(name: Str, digest: Digest) -> Text {
  (stem, extension) = name.cut_last('.')
  safe_stem = safe_word(stem, max_stem_bytes)
  safe_extension = safe_word(extension else "", max_extension_bytes)
  var words: List<Text> = [
    if safe_stem.is_empty() { "attachment" } else { safe_stem },
    codec.hex(digest),
  ]
  if not safe_extension.is_empty() { words.push(safe_extension) }
  words.join(".")
}

// Keeps letters and digits, and puts a dash for each run of anything else between them.
fn safe_word(text: Str, max_bytes: Size) -> Text {
  var word = ""
  for char in text.chars {
    if unicode.is_letter(char) or char.is_digit() {
      word.push_char(char)
    } else if not word.is_empty() and not word.ends_with("-") {
      word.push('-')
    }
  }

  word.first_bytes(max_bytes).trim_suffix("-")
}

// Returns the digest in a name that `file_name_for` made. A hidden file is a save that didn't
// finish.
pub fn digest_in(file_name: Str) -> Digest? {
  if file_name.starts_with(".") { return none }
  sum = try codec.from_hex(try file_name.split('.').get(1))
  if sum.size != 32 { return none }
  var digest = [u8(0); 32]
  for at, byte in sum { digest[at] = byte }
  digest
}
