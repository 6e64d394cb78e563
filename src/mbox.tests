import system { FakeDisk }

with Fs, Disk, FileInfo, FileControl = FakeDisk.new()

fn rewritten(mailbox: Mbox, change: fn(Size, [u8]) -> List<u8> fails io.Error) -> Text {
  var out = List<u8>()
  mailbox.rewrite(piece => out.extend(piece), change)
  out.utf8_lossy()
}

fn bracketed(text: Str) -> Text {
  io.save("in", text)
  rewritten(Mbox.open("in"), (_, message) => concat(["<", message, ">"]))
}

test "each message is changed, and what lies between them is kept" {
  expect bracketed("junk\nFrom a\n\n>From b\n\nFrom c\nx\nFrom d\ny")
    == "junk\n<From a\n\n>From b\n>\n<From c\nx\n><From d\ny>"
}

test "an empty file is a mailbox, and other text isn't" {
  expect bracketed("") == ""
  expect bracketed("Subject: Hi\n\nHello\n") fails NotAMailbox { .. }
}

test "a mailbox larger than Python's buffer is read whole" {
  body = "line\n".repeat(300_000)
  expect bracketed("From a\n{body}\nFrom b\n{body}\n") == "<From a\n{body}>\n<From b\n{body}>\n"
}

test "mail that is delivered meanwhile is noticed" {
  io.save("in", "From a\n\n")
  expect rewritten(Mbox.open("in"), (_, message) => {
    io.append_lines("in", "From b\n\n")
    copy message
  }) fails io.Error { reason: :changed, .. }
}

test "a mailbox that is replaced or removed meanwhile is noticed" {
  io.save("in", "From a\n\n")
  is_removed = each(false, true)
  expect rewritten(Mbox.open("in"), (_, message) => {
    if is_removed { io.remove("in") } else { io.save("in", "From a\n\nFrom b\n\n") }
    copy message
  }) fails io.Error { reason: :changed, .. }
}

test "a file that takes the output's name meanwhile isn't replaced" {
  io.save("in", "From a\n\n")
  expect Mbox.open("in").save_rewritten("out", (_, message) => {
    io.create_new("out", replacing: none).add("mine")
    copy message
  }) fails io.Error { reason: :exists, .. }

  expect io.read("out") == "mine".bytes
}

test "a save that fails names the output by its whole path" {
  io.save("in", "From a\n\n")
  io.make_folders("mail")
  expect Mbox.open("in").save_rewritten("mail/out", (_, message) => {
    _ = io.create_new("mail/out", replacing: none)
    copy message
  }) fails io.Error { path: "mail/out", reason: :exists, .. }
}

test "a staged mailbox isn't saved if mail is delivered before a message is read again" {
  io.save("in", "From a\n\n")
  mailbox = Mbox.open("in")
  expect file_changes.save_many(batch => {
    mailbox.stage_rewritten(edit batch, "out", (_, message) => copy message)
    io.append_lines("in", "From b\n\n")
    _ = mailbox.message(0)
  }) fails io.Error { reason: :changed, .. }

  expect io.list_names(".") == ["in"]
}

test "chosen messages aren't saved if the mailbox changes meanwhile" {
  io.save("in", "From a\n\nFrom b\n\n")
  expect Mbox.open("in").save_chosen("out", [true, false], (_, message) => {
    io.append_lines("in", "From c\n\n")
    copy message
  }) fails io.Error { reason: :changed, .. }

  expect io.list_names(".") == ["in"]
}
