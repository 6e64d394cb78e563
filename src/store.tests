import system { FakeDisk }
import ./samples { twins }

with Fs, Disk, FileInfo, FileControl = FakeDisk.new()

fn keep_all(files: [Attachment]) -> List<Kept> {
  var store = Store.open_to_add("files")
  files.map(file => store.keep(file))
}

fn Store.contents_of(self, digest: Digest) -> List<u8>? { @find(digest)?.file.content }

test "the same contents are stored once, across names and runs" {
  (first, renamed) = (Attachment("a.pdf", "abc".bytes), Attachment("b.doc", "abc".bytes))
  revised = Attachment("a.pdf", "abcd".bytes)
  expect keep_all([first, renamed]) == [:added, :repeated]
  expect keep_all([renamed, revised, first]) == [:found, :added, :repeated]
  expect io.list_names("files") == [copy first.file_name, copy revised.file_name].sorted()

  store = Store.open_to_read("files")
  expect store.contents_of(renamed.digest) == copy "abc".bytes
  expect store.contents_of(Attachment("", []).digest) is none
}

test "a file that someone has edited is neither trusted nor replaced" {
  file = Attachment("a.pdf", "abc".bytes)
  _ = keep_all([file])
  Fs.files["files/{file.file_name}"] = "edited".bytes
  expect keep_all([file]) fails AlteredFile { .. }
  expect io.read("files/{file.file_name}") == "edited".bytes
}

test "something of the user's that is named after a file isn't taken for it" {
  file = Attachment("plan.doc", "abc".bytes)
  _ = keep_all([file])
  name = file.file_name
  mine = each("~${name}", "{name}.txt", "A copy of {name}", name.replace(".doc", ".csv"))
  Fs.files["files/{mine}"] = "my own".bytes

  expect keep_all([file]) == [:found]
  store = Store.open_to_read("files")
  expect store.find(file.digest)?.name == name and store.contents_of(file.digest) == file.content
  expect Fs.files["files/{mine}"] == "my own".bytes
}

test "a folder that an archive was unpacked into isn't taken for the archive" {
  file = Attachment("photos.zip", "abc".bytes)
  io.make_folders("files/{file.file_name.replace(".zip", each("", ".zip_files"))}")
  expect Store.open_to_read("files").contents_of(file.digest) is none
  expect keep_all([file]) == [:added]
  expect Store.open_to_read("files").contents_of(file.digest) == file.content
}

test "an intact copy stands in for a file that has been edited" {
  file = Attachment("plan.doc", "abc".bytes)
  _ = keep_all([file])
  Fs.files["files/{file.file_name}"] = "edited".bytes
  Fs.files["files/{each("Copy of ", "saved ")}{file.file_name}"] = "abc".bytes
  expect keep_all([file]) == [:found]
  expect Store.open_to_read("files").contents_of(file.digest) == file.content
}

test "a file that was found, and had never been synced, survives a power cut" {
  file = Attachment("a.pdf", "abc".bytes)
  io.make_folders("files")
  io.save("files/{file.file_name}", file.content, durable: false)
  expect keep_all([file]) == [:found]
  Disk.restart(each(0..10))
  expect io.read("files/{file.file_name}") == file.content
}

test "a folder that a stopped run made, and never synced, survives a power cut" {
  file = Attachment("a.pdf", "abc".bytes)
  io.make_folders("files", durable: false)
  expect keep_all([file]) == [:added]
  Disk.restart(each(0..10))
  expect io.read("files/{file.file_name}") == file.content
}

test "files that share eight digits are told apart by their contents" {
  (first, second) = (Attachment("a.csv", twins().0.bytes), Attachment("b.csv", twins().1.bytes))
  io.make_folders("files")
  io.save("files/a.fd8f5df3.csv", first.content)
  expect Store.open_to_read("files").contents_of(second.digest) is none

  io.save("files/b.fd8f5df3.csv", second.content)
  io.save("files/~$b.fd8f5df3.csv", "my own")
  store = Store.open_to_read("files")
  expect store.contents_of(first.digest) == first.content
    and store.contents_of(second.digest) == second.content
}

test "an intact file stands in for an edited one, whichever has the short name" {
  file = Attachment("a.pdf", "abc".bytes)
  (short, long) = each(("abc", "edited"), ("edited", "abc"))
  io.make_folders("files")
  io.save("files/a.ba7816bf.pdf", short)
  io.save("files/{file.file_name}", long)
  expect Store.open_to_read("files").contents_of(file.digest) == file.content
}

test "the user's dated files aren't read, though their names look short" {
  file = Attachment("a.pdf", "abc".bytes)
  _ = keep_all([file])
  folder = io.Folder.open_to_edit("files")
  for name in ["scan.20240101.pdf", "minutes.20240101.txt"] {
    folder.save(name, "mine", mode: 0o200)
  }

  store = Store.open_to_read("files")
  expect store.contents_of(file.digest) == file.content
  expect folder.read("scan.20240101.pdf") fails io.Error { reason: :denied, .. }
}

test "the folder doesn't open if a file that shares its digest with another can't be read" {
  file = Attachment("a.pdf", "abc".bytes)
  _ = keep_all([file])
  io.Folder.open_to_edit("files").save("{file.file_name}.txt", "mine", mode: 0o200)
  expect Store.open_to_read("files") fails io.Error { reason: :denied, .. }
}

test "contents that have a short name aren't stored again, and survive a power cut" {
  io.make_folders("files")
  io.save("files/a.ba7816bf.pdf", "abc", durable: false)
  file = Attachment("b.doc", "abc".bytes)
  expect keep_all([file, file]) == [:found, :repeated]
  Disk.restart(each(0..10))
  expect io.list_names("files") == ["a.ba7816bf.pdf"]
    and io.read_text("files/a.ba7816bf.pdf") == "abc"
}

test "a different file with the same eight digits is neither used nor called altered" {
  io.make_folders("files")
  io.save("files/a.fd8f5df3.csv", twins().0)
  file = Attachment("a.csv", twins().1.bytes)
  expect keep_all([file]) == [:added]
  expect Store.open_to_read("files").contents_of(file.digest) == file.content
}

test "a file of the user's that has an attachment's eight digits doesn't hold up its long name" {
  io.make_folders("files")
  io.save("files/minutes.ba7816bf.txt", "my own")
  expect keep_all([Attachment("a.pdf", "abc".bytes)]) == [:added]
}
