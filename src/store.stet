// The folder of distinct files. A file is only ever added to it, and is never changed or removed.
import io
import sha256
import ./attachment { Attachment, Digest, Hashed, PlannedNames }
import ./candidates { Candidates, holds, reads_agree_with }

// A person who opens a file from the folder shouldn't be able to save over it by accident.
const read_only = 0o400

pub type Store {
  folder: io.Folder,
  _lock: io.Lock,
  taken: Set<Text>,                 // the name of every file, whatever it holds
  candidates: Candidates,           // among the files that were there at the start
  kept: Map<Digest, Text> = Map(),  // the files that this run has written or compared
  uses_short_names: Bool = false,   // for the files that this run adds
}
  claim every digest, name in @kept { attachment.is_name_for(name, digest) }

// An altered file has the very name that a new one needs.
pub data AlteredFile { path: Text }

pub type Kept = added | found | repeated

// Waits for any other run that has the folder, since both might add the same file under two names.
pub fn Store.open_to_add(path: Path, uses_short_names: Bool = false) -> Store {
  claim before file_names_in(_) { io.Folder.lock(shared: false) returned _ }
  claim if succeeds { is_freshly_listed(result) }

  folder = io.Folder.open_or_create(path)
  lock = folder.lock()
  names = file_names_in(folder)
  candidates = Candidates.among(folder, names)
  Store { folder, _lock: lock, taken: Set.of(names), candidates, uses_short_names }
}

pub fn Store.open_to_read(path: Path) -> Store {
  claim if succeeds { is_freshly_listed(result) }

  folder = io.Folder.open_to_read(path)
  lock = folder.lock(shared: true)
  names = file_names_in(folder)
  candidates = Candidates.among(folder, names)
  Store { folder, _lock: lock, taken: Set.of(names), candidates }
}

spec fn is_freshly_listed(store: Store) -> Bool {
  store.kept.is_empty() and any file_names_in(_) returned names {
    store.taken == Set.of(names)
      and any Candidates.among(_, given) returned found {
        given == names and identical(found, store.candidates)
      }
  }
}

// Leaves out folders and links.
fn file_names_in(folder: io.Folder) -> List<Text> {
  claim if succeeds {
    any io.Folder.list(listed, below) returned entries {
      listed.name == folder.name
        and below == ""
        and (every entry in entries { entry.stat.kind is not :file or result.has(entry.name) })
        and every name in result {
          any entry in entries { entry.name == name and entry.stat.kind is :file }
        }
    }
  }

  folder.list().filter_map(entry => if entry.stat.kind is :file { copy entry.name } else { none })
}

pub fn Store.is_taken(self, name: Str) -> Bool { @taken.has(name) }

// Returns the names of the files that may have these contents, with the likeliest last.
fn Store.names_for(self, digest: Digest) -> List<Text> {
  claim every name in result { attachment.is_name_for(name, digest) }
  claim every name in @candidates.for_digest(digest) { result.has(name) }
  claim if @kept.get(digest) is some(name) {
    result.has(name)
  } else {
    result == @candidates.for_digest(digest)
  }

  listed = @candidates.for_digest(digest)
  kept = @kept.get(digest) else return listed
  listed.filter(name => name != kept) + [kept]
}

pub data Found { name: Text, file: Hashed }

// Returns the file that has just these contents, if there is one. No name is taken on trust.
pub fn Store.find(self, digest: Digest) -> Found? {
  claim if succeeds and result is some(found) {
    sha256.sha256(found.file.content) == digest
      and attachment.is_name_for(found.name, digest)
      and @names_for(digest).has(found.name)
      and was_read(found.name, found.file.content)
  }

  // It reads only the files that may have them, and makes no more reads than there are of those.
  claim before io.Folder.read(_, name, _) { @names_for(digest).has(name) }
  claim io.Folder.read.calls.size <= @names_for(digest).size

  // If nothing changes meanwhile, an intact file is never passed over.
  claim every disk: Map<Text, List<u8>> {
    if succeeds and reads_agree_with(disk) and has_copy(self, disk, digest) { result is not none }
  }

  for name in reverse @names_for(digest) {
    file = Hashed(@folder.read(name))
    if file.digest == digest { return Found { name, file } }
  }

  none
}

spec fn has_copy(store: Store, disk: Map<Text, List<u8>>, digest: Digest) -> Bool {
  any name in store.names_for(digest) { holds(disk, name, digest) }
}

// Gives the attachment the name that its contents already have in the folder. New contents keep
// their long name if a different file has the short one, there or in `planned`.
pub fn Store.choose_name(self, edit file: Attachment, planned: PlannedNames) {
  if @kept.get(file.digest) is some(name) {
    file.rename(name)
  } else if @find(file.digest) is some(found) {
    file.rename(found.name)
  } else if @uses_short_names {
    short = file.short_name()
    if not planned.has(short) and not @has_different_file(short) { file.rename(short) }
  }
}

// A file whose contents do have the eight digits in its name is intact, and just a different one.
fn Store.has_different_file(self, short_name: Str) -> Bool {
  @is_taken(short_name)
    and attachment.is_name_for(short_name, sha256.sha256(@folder.read(short_name)))
}

// Once this returns, the folder has the attachment's contents, and will after a power cut.
pub fn Store.keep(edit self, file: Attachment) -> Kept {
  // Contents that the folder has are never saved again.
  claim if (old @kept).has(file.digest) { io.Folder.save_new never called }
  claim every disk: Map<Text, List<u8>> {
    if reads_agree_with(disk) and has_copy(old self, disk, file.digest) {
      io.Folder.save_new never called
    }
  }

  // A file under any other name than the one that's needed is never called altered.
  claim if fails AlteredFile(altered) {
    (old self).is_taken(file.file_name) and altered.path == @folder.name_of(file.file_name)
  }

  // The first time that a run meets some contents, it saves them, or else compares and syncs them.
  claim if succeeds and not (old @kept).has(file.digest) {
    @kept.get(file.digest) is some(name) and is_safely_in(name, file.content)
  }

  // Nothing is forgotten, and no other contents come to count as kept.
  claim identical(@candidates, old @candidates)
  claim every digest: Digest {
    @kept.has(digest) == ((old @kept).has(digest) or (succeeds and digest == file.digest))
  }

  if @kept.has(file.digest) { return :repeated }
  found = @find(file.digest) else {
    if @is_taken(file.file_name) { fail AlteredFile { path: @folder.name_of(file.file_name) } }

    @folder.save_new(file.file_name, file.content, mode: read_only)
    @taken.add(file.file_name)
    @kept[file.digest] = file.file_name
    return :added
  }

  if found.file.content != file.content { fail @folder.error(found.name, :changed) }

  // Whatever put it there may have been stopped before it synced.
  @folder.sync(found.name)
  @folder.sync()
  @kept[file.digest] = found.name
  :found
}

spec fn is_safely_in(name: Str, content: [u8]) -> Bool {
  (any io.Folder.save_new(_, saved, data, _, durable) returned _ {
    saved == name and data == content and durable
  }) or (was_read(name, content) and was_synced(name) and was_synced(""))
}

// Makes sure that the files it has by these digests will still be there after a power cut.
pub fn Store.sync(self, digests: Set<Digest>) {
  claim if succeeds {
    io.Folder.sync(path: "") returned _ and every digest in digests {
      every name in @names_for(digest) { was_synced(name) }
    }
  }

  for digest in digests {
    for name in @names_for(digest) { @folder.sync(name) }
  }

  @folder.sync()
}

spec fn was_read(name: Str, content: [u8]) -> Bool {
  any io.Folder.read(_, read_name, _) returned data { read_name == name and data == content }
}

spec fn was_synced(name: Str) -> Bool {
  any io.Folder.sync(_, synced) returned _ { synced == name }
}
