fn headers_in(lines: [u8]) -> Headers { headers_of(concat(["From x\n", lines, "\n\nTo: body\n"])) }

test "a header is unfolded, decoded and trimmed" {
  (written, seen) = each(
    ("  one\r\n\t two\u{a0}\u{1b}\u{2028}three ", "one two three"),
    ("=?utf-8?Q?New=0A=09costs=1B?=", "New costs"),
    ("Zoë and =?ISO-8859-1*de?q?J=FCrgen_M?=!", "Zoë and Jürgen M!"),
    ("=?utf-8?Q?a?=\n =?latin1?Q?b?= c =?utf-8?Q?d?=", "ab c d"),
    ("=?utf-8?Q?caf=C3?= =?UTF-8?B?qQ?=", "café"),
    ("=?utf-8?B?w6k=?= =?utf-8?Q?why not??=", "éwhy not?"),
    (`C:\users =?utf-8?Q?x?=`, `C:\users x`),
  )
  expect headers_in("Subject: {written}").subject == seen
}

test "a word that can't be decoded counts as written, and its neighbors are still decoded" {
  word = each(
    "=?x-unknown?Q?caf=E9?=",
    "=?utf-8?Q?caf=E9?=",
    "=?utf-8?B?!!!!?=",
    "=?utf-8?B?A?=",
    "=?utf-8?X?a?=",
    "=?utf-7?Q?+2AA-?=",
    "=?punycode?Q?a?=",
    "=?hex?Q?41?=",
    "=?utf-8?Q?unfinished",
  )
  expect headers_in("Subject: =?utf-8?Q?a?= {word} =?utf-8?Q?b?=").subject == "a {word} b"
}

test "raw bytes that aren't UTF-8 are Latin-1" {
  headers = headers_in(concat(["From: Zoë\nSubject: caf", [0xe9, 0x80], "5"]))
  expect headers.sender == "Zoë" and headers.subject == "café 5"
}

test "the first of a repeated header counts, but every person does" {
  lines = "FROM: a\nFrom: b\nBcc: f\nTo: c\nto: d\nCc: e\nReply-To: g\n"
    + "Subject:\nSubject: second\nDate: soon\nDate: 1 Jan 2010 10:00 +0000"
  expect headers_in(lines) == Headers { sender: "a", people: ["a", "b", "c", "d", "e", "f"] }
}

test "the day is the one that's written, whatever the time zone" {
  (written, day) = each(
    ("Thu, 31 Dec 2009 23:30:00 -0800", "2009-12-31"),
    ("Fri, 1 Jan 2010\n 00:10:00 +9999 (nowhere)", "2010-01-01"),
    ("(sent) 31 Dec 2008 23:59:60 GMT", "2008-12-31"),
    ("Mon Jan  4 09:00:00 2010", "2010-01-04"),
    ("29 Feb 2012", "2012-02-29"),
    ("4 Jan 99 09:00 EST", "1999-01-04"),
    ("4 Jan 100 09:00 EST", "2000-01-04"),
    ("Mon, 01 Jan 0001 00:00:00 +0000", "0001-01-01"),
  )
  expect headers_in("Date: {written}").day?.text() == day
}

test "a date with no real day isn't readable" {
  written = each("", "some time ago", "29 Feb 2010 09:00", "4 Jan 09:00", "4 Jan 99999999999 09:00")
  expect headers_in("Date: {written}").day is none
}

test "any bytes can be read as headers, and none can add a field or a line to a list" (
  charset: List<u8>,
  value: List<u8>,
) {
  word = concat(["=?", charset, each("?Q?", "?B?"), value, "?="])
  headers = headers_in(concat(["Subject: ", word, value, "\nDate: 1 Jan ", value]))
  expect headers.subject.bytes.all(byte => byte >= ' ') and not headers.subject.contains("  ")
}
