import system { FakeDisk }

with Fs, Disk, FileInfo, FileControl = FakeDisk.new()

fn keep_all(files: [Attachment]) -> List<Kept> {
  var store = Store.open_to_add("files")
  files.map(file => store.keep(file))
}

test "the same contents are stored once, across names and runs" {
  (first, renamed) = (Attachment("a.pdf", "abc".bytes), Attachment("b.doc", "abc".bytes))
  revised = Attachment("a.pdf", "abcd".bytes)
  expect keep_all([first, renamed]) == [:added, :repeated]
  expect keep_all([renamed, revised, first]) == [:found, :added, :repeated]
  expect io.list_names("files") == [copy first.file_name, copy revised.file_name].sorted()

  store = Store.open_to_read("files")
  expect store.read(renamed.digest) == copy "abc".bytes
  expect store.read(Attachment("", []).digest) is none
}

test "a file that someone has edited is neither trusted nor replaced" {
  file = Attachment("a.pdf", "abc".bytes)
  _ = keep_all([file])
  Fs.files["files/{file.file_name}"] = "edited".bytes
  expect keep_all([file]) fails AlteredFile { .. }
  expect io.read("files/{file.file_name}") == "edited".bytes
}

test "something of the user's that is named after a file isn't taken for it" {
  file = Attachment("plan.doc", "abc".bytes)
  _ = keep_all([file])
  name = file.file_name
  mine = each("~${name}", "{name}.txt", "A copy of {name}", name.replace(".doc", ".csv"))
  Fs.files["files/{mine}"] = "my own".bytes

  expect keep_all([file]) == [:found]
  store = Store.open_to_read("files")
  expect store.names.by_digest.get(file.digest) == name and store.read(file.digest) == file.content
  expect Fs.files["files/{mine}"] == "my own".bytes
}

test "a folder that an archive was unpacked into isn't taken for the archive" {
  file = Attachment("photos.zip", "abc".bytes)
  io.make_folders("files/{file.file_name.replace(".zip", each("", ".zip_files"))}")
  expect Store.open_to_read("files").read(file.digest) is none
  expect keep_all([file]) == [:added]
  expect Store.open_to_read("files").read(file.digest) == file.content
}

test "an intact copy stands in for a file that has been edited" {
  file = Attachment("plan.doc", "abc".bytes)
  _ = keep_all([file])
  Fs.files["files/{file.file_name}"] = "edited".bytes
  Fs.files["files/{each("Copy of ", "saved ")}{file.file_name}"] = "abc".bytes
  expect keep_all([file]) == [:found]
  expect Store.open_to_read("files").read(file.digest) == file.content
}

test "a file that was found, and had never been synced, survives a power cut" {
  file = Attachment("a.pdf", "abc".bytes)
  io.make_folders("files")
  io.save("files/{file.file_name}", file.content, durable: false)
  expect keep_all([file]) == [:found]
  Disk.restart(each(0..10))
  expect io.read("files/{file.file_name}") == file.content
}

test "a folder that a stopped run made, and never synced, survives a power cut" {
  file = Attachment("a.pdf", "abc".bytes)
  io.make_folders("files", durable: false)
  expect keep_all([file]) == [:added]
  Disk.restart(each(0..10))
  expect io.read("files/{file.file_name}") == file.content
}
