// Builds mail for the tests. A part is its headers, a blank line and its body.
import codec
import random

pub const words = "Content-Type: text/plain\n\nHello, here it is."

pub fn message(part: Str) -> Text {
  "From ann@example.org Mon Jan  4 09:00:00 2010\nFrom: ann@example.org\nSubject: Hi\n{part}\n"
}

pub fn multipart(subtype: Str, parts: [Text]) -> Text {
  // The parts' size tells this boundary from those that are nested in it.
  boundary = "b{parts.sum(part => part.size)}"
  inside = parts.map(part => "--{boundary}\n{part}\n").join("")
  "Content-Type: multipart/{subtype}; boundary={boundary}\n\n{inside}--{boundary}--"
}

pub fn base64_part(headers: Str, content: [u8]) -> Text {
  "{headers}\nContent-Transfer-Encoding: base64\n\n{codec.base64_wrapped(content, 76, "\n")}"
}

pub fn attachment(name: Str, content: [u8]) -> Text {
  base64_part(
    "Content-Type: application/pdf\nContent-Disposition: attachment;\n filename=\"{name}\"",
    content,
  )
}

pub fn forwarded(part: Str) -> Text { "Content-Type: message/rfc822\n\nSubject: Old\n{part}" }

// The caller encodes `part`.
pub fn encoded_forward(part: Str) -> Text {
  "Content-Transfer-Encoding: quoted-printable\n{forwarded(part)}"
}

// Returns bytes that don't compress, and that differ for each size.
pub fn noise(size: Size) -> List<u8> {
  var rng = random.new(u64(size))
  List.filled_by(size, _ => u8(rng.below(256)))
}

pub fn ledger(item: Str) -> Text {
  List.filled_by(170, row => "{row},{item},{row * 37}\n").join("")
}

fn ledger_part(item: Str, parameter: Str = "") -> Text {
  name = if parameter.is_empty() { "filename=\"{item}.csv\"" } else { copy parameter }
  "Content-Type: text/csv\nContent-Disposition: attachment; {name}\n\n{ledger(item)}"
}

fn container(subtype: Str, boundary: Str, parts: [Text]) -> Text {
  inside = parts.map(part => "--{boundary}\n{part}\n").join("")
  "Content-Type: multipart/{subtype}; boundary=\"{boundary}\"\n\n{inside}--{boundary}--\n"
}

fn letter(boundary: Str, enclosures: [Text]) -> Text {
  var parts: List<Text> = ["Content-Type: text/plain\n\nHello.\n"]
  parts.extend(enclosures)
  container("mixed", boundary, parts)
}

fn posted(headers: [Text], part: Str) -> Text {
  "From MAILER-DAEMON Mon Jan  4 09:00:00 2010\n{headers.join("\n")}\nMIME-Version: 1.0\n{part}\n"
}

// The owner's six examples of mail to choose from, each with its blank line.
pub fn archive() -> List<Text> {
  budget = "Content-Type: message/rfc822\n\nFrom: Bob <bob@example.org>\n"
    + "Date: Tue, 1 Jul 2008 10:00:00 +0000\nSubject: Budget\nMIME-Version: 1.0\n"
    + letter("e", [ledger_part("budget")])
  signature = "Content-Type: application/pgp-signature\n\nsig\n"
  overview = ledger_part("plan", "filename*=utf-8''%C3%9Cbersicht%202010.csv")
  [
    posted(
      [
        "From: Ann <ann@example.org>\nTo: Bob <bob@example.org>",
        "Date: Thu, 31 Dec 2009 23:30:00 -0800\nSubject: Plan",
      ],
      letter("a", [ledger_part("plan")]),
    ),
    posted(
      [
        "From: =?iso-8859-1?Q?J=FCrgen?= <j@example.org>\nTo: ann@example.org",
        "Cc: cat@example.org,\n bob@example.org",
        "Date: Fri, 1 Jan 2010 00:10:00 +0100\nSubject: =?utf-8?Q?=C3=9Cbersicht?= and\n\t costs",
      ],
      letter("b", [overview, ledger_part("costs")]),
    ),
    posted(
      [
        "From: Bob <bob@example.org>\nTo: ann@example.org",
        "Date: Mon, 15 Jun 2009 10:00:00 +0000\nSubject: Agreed",
      ],
      container("signed", "s", [letter("c", [ledger_part("plan")]), signature]),
    ),
    posted(["From: cat@example.org\nTo: ann@example.org\nDate: some time ago"], letter("d", [
      budget,
    ])),
    posted(
      [
        "From: cat@example.org\nTo: ann@example.org",
        "Date: Mon, 2 Mar 2009 08:00:00 +0000\nSubject: Cut short",
      ],
      letter("f", [ledger_part("costs")]).replace("--f--", "The end is lost."),
    ),
    posted(
      [
        "From: Zoë <zoe@example.org>\nTo: ann@example.org",
        "Date: Tue, 5 Apr 2011 12:00:00 +0000\nSubject: =?utf-8?Q?New=0A=09costs=1B?=",
      ],
      letter("g", [ledger_part("costs")]),
    ),
  ]
}

// Two different files whose SHA-256 sums both begin with fd8f5df3.
pub fn twins() -> (Text, Text) {
  ("row\n".repeat(400) + "101931\n", "row\n".repeat(400) + "150461\n")
}
