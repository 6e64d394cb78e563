import system { FakeDisk }

with Fs, Disk, FileInfo, FileControl = FakeDisk.new()

fn keep_all(files: [Attachment]) -> List<Kept> {
  var store = Store.open_to_add("files")
  files.map(file => store.keep(file))
}

test "the same contents are stored once, across names and runs" {
  (first, renamed) = (Attachment("a.pdf", "abc".bytes), Attachment("b.doc", "abc".bytes))
  revised = Attachment("a.pdf", "abcd".bytes)
  expect keep_all([first, renamed]) == [:added, :repeated]
  expect keep_all([renamed, revised, first]) == [:found, :added, :repeated]
  expect io.list_names("files") == [copy first.file_name, copy revised.file_name].sorted()

  store = Store.open_to_read("files")
  expect store.read(renamed.digest) == copy "abc".bytes
  expect store.read(Attachment("", []).digest) is none
}

test "a file that someone has edited is neither trusted nor replaced" {
  file = Attachment("a.pdf", "abc".bytes)
  _ = keep_all([file])
  Fs.files["files/{file.file_name}"] = "edited".bytes
  expect keep_all([file]) fails AlteredFile { .. }
  expect io.read("files/{file.file_name}") == "edited".bytes
}
