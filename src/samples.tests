// Builds mail for the tests. A part is its headers, a blank line and its body.
import codec
import random

pub const words = "Content-Type: text/plain\n\nHello, here it is."

pub fn message(part: Str) -> Text {
  "From ann@example.org Mon Jan  4 09:00:00 2010\nFrom: ann@example.org\nSubject: Hi\n{part}\n"
}

pub fn multipart(subtype: Str, parts: [Text]) -> Text {
  // The parts' size tells this boundary from those that are nested in it.
  boundary = "b{parts.sum(part => part.size)}"
  inside = parts.map(part => "--{boundary}\n{part}\n").join("")
  "Content-Type: multipart/{subtype}; boundary={boundary}\n\n{inside}--{boundary}--"
}

pub fn base64_part(headers: Str, content: [u8]) -> Text {
  "{headers}\nContent-Transfer-Encoding: base64\n\n{codec.base64_wrapped(content, 76, "\n")}"
}

pub fn attachment(name: Str, content: [u8]) -> Text {
  base64_part(
    "Content-Type: application/pdf\nContent-Disposition: attachment;\n filename=\"{name}\"",
    content,
  )
}

pub fn forwarded(part: Str) -> Text { "Content-Type: message/rfc822\n\nSubject: Old\n{part}" }

// The caller encodes `part`.
pub fn encoded_forward(part: Str) -> Text {
  "Content-Transfer-Encoding: quoted-printable\n{forwarded(part)}"
}

// Returns bytes that don't compress, and that differ for each size.
pub fn noise(size: Size) -> List<u8> {
  var rng = random.new(u64(size))
  List.filled_by(size, _ => u8(rng.below(256)))
}
