// The folder of distinct files. A file is only ever added to it, and is never changed or removed.
import io
import sha256
import ./attachment { Attachment, Digest, FileNames }

// A person who opens a file from the folder shouldn't be able to save over it by accident.
const read_only = 0o400

pub type Store {
  folder: io.Folder,
  _lock: io.Lock,
  pub readonly names: FileNames,
  confirmed: Set<Digest> = Set(),  // the files that this run has written or compared
}

// A file in the folder no longer has the contents that its name stands for.
pub data AlteredFile { path: Text }

pub type Kept = added | found | repeated

// Waits for any other run that has the folder, since both might add the same file under two names.
pub fn Store.open_to_add(path: Path) -> Store {
  folder = io.Folder.open_or_create(path)
  lock = folder.lock()
  names = names_in(folder)
  Store { folder, _lock: lock, names }
}

pub fn Store.open_to_read(path: Path) -> Store {
  folder = io.Folder.open_to_read(path)
  lock = folder.lock(shared: true)
  names = names_in(folder)
  Store { folder, _lock: lock, names }
}

// People save things of their own here, and programs name those after the file that they came from,
// as in plan.DIGEST.pdf.txt or ~$plan.DIGEST.doc. So where names share a digest, contents decide.
fn names_in(folder: io.Folder) -> FileNames {
  var names: FileNames = Map()
  for entry in folder.list() {
    digest = digest_of(entry) else continue
    if not names.has(digest) or is_intact(folder, entry.name, digest) { names[digest] = entry.name }
  }

  names
}

fn digest_of(entry: io.Entry) -> Digest? {
  if entry.stat.kind is :file { attachment.digest_in(entry.name) } else { none }
}

fn is_intact(folder: io.Folder, name: Str, digest: Digest) -> Bool {
  sha256.sha256(folder.read(name)) == digest
}

// Once this returns, the folder has the attachment's contents, and will after a power cut.
pub fn Store.keep(edit self, file: Attachment) -> Kept {
  // Contents that the folder has are never saved again.
  claim if (old @names).has(file.digest) { io.Folder.save_new never called }
  claim if succeeds { @names.has(file.digest) }
  claim every digest: Digest {
    if (old @names).has(digest) { @names.has(digest) }
  }

  name = @names.get(file.digest) else {
    @folder.save_new(file.file_name, file.content, mode: read_only)
    @names[file.digest] = file.file_name
    @confirmed.add(file.digest)
    return :added
  }

  if @confirmed.has(file.digest) { return :repeated }
  if @folder.read(name) != file.content { fail AlteredFile { path: @folder.name_of(name) } }

  // Whatever put it there may have been stopped before it synced.
  @folder.sync(name)
  @folder.sync()
  @confirmed.add(file.digest)
  :found
}

// Returns none if the folder has no file by that digest.
pub fn Store.read(self, digest: Digest) -> List<u8>? { @folder.read(try @names.get(digest)) }
