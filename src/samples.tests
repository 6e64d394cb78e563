// Builds mail for the tests. A part is its headers, a blank line and its body.
import codec
import random

pub const words = "Content-Type: text/plain\n\nHello, here it is."

const usual_headers = "From: ann@example.org\nSubject: Hi"

pub fn message(part: Str, headers: Str = usual_headers) -> Text {
  "From ann@example.org Mon Jan  4 09:00:00 2010\n{headers}\n{part}\n"
}

// A message as it lies in a mailbox, with the blank line that follows it.
pub fn mail_with(parts: [Text], headers: Str = usual_headers) -> Text {
  message(multipart("mixed", parts), headers) + "\n"
}

pub fn multipart(subtype: Str, parts: [Text]) -> Text {
  // The parts' size tells this boundary from those that are nested in it.
  boundary = "b{parts.sum(part => part.size)}"
  inside = parts.map(part => "--{boundary}\n{part}\n").join("")
  "Content-Type: multipart/{subtype}; boundary={boundary}\n\n{inside}--{boundary}--"
}

pub fn base64_part(headers: Str, content: [u8]) -> Text {
  "{headers}\nContent-Transfer-Encoding: base64\n\n{codec.base64_wrapped(content, 76, "\n")}"
}

pub fn attachment(name: Str, content: [u8]) -> Text {
  base64_part(
    "Content-Type: application/pdf\nContent-Disposition: attachment;\n filename=\"{name}\"",
    content,
  )
}

pub fn sheet(name: Str, rows: Str) -> Text {
  base64_part("Content-Type: text/csv\nContent-Disposition: attachment; filename=\"{name}\"", rows)
}

pub fn page(html: Str) -> Text { "Content-Type: text/html\n\n{html}" }

pub fn forwarded(part: Str) -> Text { "Content-Type: message/rfc822\n\nSubject: Old\n{part}" }

// The caller encodes `part`.
pub fn encoded_forward(part: Str) -> Text {
  "Content-Transfer-Encoding: quoted-printable\n{forwarded(part)}"
}

// Returns bytes that don't compress, and that differ for each size.
pub fn noise(size: Size) -> List<u8> {
  var rng = random.new(u64(size))
  List.filled_by(size, _ => u8(rng.below(256)))
}

// Returns the rows of a sheet, which differ for each item.
pub fn ledger(item: Str) -> Text {
  List.filled_by(170, row => "{row},{item},{row * 37}\n").join("")
}

fn ledger_part(item: Str, parameter: Str = "") -> Text {
  name = if parameter.is_empty() { "filename=\"{item}.csv\"" } else { copy parameter }
  "Content-Type: text/csv\nContent-Disposition: attachment; {name}\n\n{ledger(item)}"
}

// Six messages to choose from. The third is signed, the fourth has its attachment in a forward and
// no readable date, and the fifth is defective.
pub fn archive() -> List<Text> {
  overview = ledger_part("plan", "filename*=utf-8''%C3%9Cbersicht%202010.csv")
  signature = "Content-Type: application/pgp-signature\n\nsig\n"
  budget = "Content-Type: message/rfc822\n\nFrom: Bob <bob@example.org>\n"
    + "Date: Tue, 1 Jul 2008 10:00:00 +0000\nSubject: Budget\n"
    + multipart("mixed", [words, ledger_part("budget")])
  [
    mail_with(
      [words, ledger_part("plan")],
      headers: "From: Ann <ann@example.org>\nTo: Bob <bob@example.org>\n"
        + "Date: Thu, 31 Dec 2009 23:30:00 -0800\nSubject: Plan",
    ),
    mail_with(
      [words, overview, ledger_part("costs")],
      headers: "From: =?iso-8859-1?Q?J=FCrgen?= <j@example.org>\nTo: ann@example.org\n"
        + "Cc: cat@example.org,\n bob@example.org\nDate: Fri, 1 Jan 2010 00:10:00 +0100\n"
        + "Subject: =?utf-8?Q?=C3=9Cbersicht?= and\n\t costs",
    ),
    message(
      multipart("signed", [multipart("mixed", [words, ledger_part("plan")]), signature]) + "\n",
      headers: "From: Bob <bob@example.org>\nTo: ann@example.org\n"
        + "Date: Mon, 15 Jun 2009 10:00:00 +0000\nSubject: Agreed",
    ),
    mail_with(
      [words, budget],
      headers: "From: cat@example.org\nTo: ann@example.org\nDate: some time ago",
    ),
    cut_short(
      mail_with(
        [words, ledger_part("costs")],
        headers: "From: cat@example.org\nTo: ann@example.org\n"
          + "Date: Mon, 2 Mar 2009 08:00:00 +0000\nSubject: Cut short",
      )
    ),
    mail_with(
      [words, ledger_part("costs")],
      headers: "From: Zoë <zoe@example.org>\nTo: ann@example.org\n"
        + "Date: Tue, 5 Apr 2011 12:00:00 +0000\nSubject: =?utf-8?Q?New=0A=09costs=1B?=",
    ),
  ]
}

// Spoils the last boundary, which makes the message defective.
pub fn cut_short(mail: Str) -> Text { mail.replace("--\n", "\n") }

// Two different files whose SHA-256 sums both begin with fd8f5df3.
pub fn twins() -> (Text, Text) {
  ("row\n".repeat(400) + "101931\n", "row\n".repeat(400) + "150461\n")
}

pub fn pdf_mail(name: Str, size: Size) -> Text { mail_with([words, attachment(name, noise(size))]) }

pub fn signed_mail() -> Text {
  message(multipart("signed", [attachment("deal.pdf", noise(12_000)), words])) + "\n"
}

pub fn broken_mail() -> Text { cut_short(pdf_mail("cut.pdf", 13_000)) }

// Six messages, of which three have something bulky to move.
pub fn office() -> Text {
  pdf_mail("plan.pdf", 10_000)
    + signed_mail()
    + pdf_mail("Copy of plan.pdf", 10_000)
    + broken_mail()
    + pdf_mail("small.pdf", 9999)
    + pdf_mail("plan.pdf", 11_000)
}

// The pieces of a mailbox, as careless programs leave them.
pub type Scrap =
  | mail
  | lone_file
  | unfinished_file
  | signed
  | broken
  | blank
  | crlf
  | from_line
  | stray

pub type Scraps = List<Scrap> where it.size <= 8

pub fn text_of(scrap: Scrap) -> Text {
  lone_file = message(attachment("scan.pdf", noise(1500)))
  match scrap {
    :mail => pdf_mail("plan.pdf", 1200)
    :lone_file => lone_file
    :unfinished_file => lone_file.trim_end()
    :signed => signed_mail()
    :broken => broken_mail()
    :blank => "\n"
    :crlf => pdf_mail("dos.pdf", 1500).replace("\n", "\r\n")
    :from_line => "From the start\n"
    :stray => ">From here on, [text]\n"
  }
}
