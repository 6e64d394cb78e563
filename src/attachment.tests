const abc_sum = "ba7816bf8f01cfea414140de5dae2223b00361a396177a9cb410ff61f20015ad"

fn stored_name(name: Str) -> Text {
  Attachment(name, "abc".bytes).file_name.replace(abc_sum, "SUM")
}

expect stored_name("Budget 2009 (final).v2.xlsx") == "Budget-2009-final-v2.SUM.xlsx"
expect stored_name("Отчёт.doc") == "Отчёт.SUM.doc"
expect stored_name("../../.ssh/authorized_keys") == "attachment.SUM.ssh-author"
expect stored_name("") == "attachment.SUM"
expect stored_name("é".repeat(200) + ".pdf") == "é".repeat(30) + ".SUM.pdf"
expect digest_in("notes.txt") is none and digest_in("a.abcd.txt") is none
expect digest_in(".{abc_sum}.tmp") is none

test "any name gives a plain file name that tells its digest" (name: Text, content: List<u8>) {
  attachment = Attachment(name, content)
  file_name = attachment.file_name
  expect digest_in(file_name) == attachment.digest
  expect file_name.size <= 140 and not file_name.starts_with("-")
  expect not file_name.bytes.any(byte => byte <= ' ' or byte is '/' | '\\' | ':')
}

test "a short name is the long one with just its first eight digits" (
  name: Text,
  content: List<u8>,
) {
  attachment = Attachment(name, content)
  digits = codec.hex(attachment.digest)
  expect attachment.short_name() == attachment.file_name.replace(digits, digits[..8])
}
