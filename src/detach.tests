import io
import system { FakeDisk }
import ./restore
import ./samples { message, noise }

with Fs, Disk, FileInfo, FileControl = FakeDisk.new()

// The mailbox and the folder are apart, so that syncing one can't make up for the other.
test "files that were only just copied into the folder survive a power cut" {
  mail = message(samples.attachment("a.pdf", noise(3000)))
  made = slimming.slim(mail, 0)
  io.save("in", each(copy mail.bytes, copy made.message))
  io.make_folders("files")
  for file in made.attachments {
    io.save("files/{file.file_name}", file.content, durable: false)
  }

  _ = detach("in", "slim", "files", 0)
  Disk.restart(each(0..10))
  _ = restore.restore("slim", "out", "files")
  expect io.read_text("out") == mail
}

test "files with short names that already slim messages need survive a power cut" {
  mail = message(samples.attachment("a.csv", samples.twins().0))
  io.save("in", slimming.slim(mail, 0).message)
  io.make_folders("files")
  io.save("files/a.fd8f5df3.csv", samples.twins().0, durable: false)

  expect detach("in", "slim", "files", 0).unrestorable.is_empty()
  Disk.restart(each(0..10))
  _ = restore.restore("slim", "out", "files")
  expect io.read_text("out") == mail
}
