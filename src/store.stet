// The folder of distinct files. A file is only ever added to it, and is never changed or removed.
import io
import sha256
import ./attachment { Attachment, Digest, FileNames, Hashed, PlannedNames }

// A person who opens a file from the folder shouldn't be able to save over it by accident.
const read_only = 0o400

pub type Store {
  folder: io.Folder,
  _lock: io.Lock,
  pub readonly names: FileNames,
  confirmed: Set<Digest> = Set(),  // the files that this run has written or compared
  uses_short_names: Bool = false,  // for the files that this run adds
}
  claim every digest in @confirmed { @names.has(digest) }

// An altered file has the very name that a new one needs.
pub data AlteredFile { path: Text }

pub type Kept = added | found | repeated

// Waits for any other run that has the folder, since both might add the same file under two names.
pub fn Store.open_to_add(path: Path, uses_short_names: Bool = false) -> Store {
  claim before names_in(_) { io.Folder.lock(shared: false) returned _ }
  claim if succeeds {
    result.confirmed.is_empty()
      and any names_in(_) returned names { identical(names, result.names) }
  }

  folder = io.Folder.open_or_create(path)
  lock = folder.lock()
  names = names_in(folder)
  Store { folder, _lock: lock, names, uses_short_names }
}

pub fn Store.open_to_read(path: Path) -> Store {
  claim if succeeds {
    any names_in(_) returned names { identical(names, result.names) }
  }

  folder = io.Folder.open_to_read(path)
  lock = folder.lock(shared: true)
  names = names_in(folder)
  Store { folder, _lock: lock, names }
}

// People save things of their own here, and programs name those after the file that they came from,
// as in plan.DIGEST.pdf.txt or ~$plan.DIGEST.doc. So where names share a digest, contents decide.
// Files with short names aren't read yet, since any dated file, such as scan.20240101.pdf, has one.
fn names_in(folder: io.Folder) -> FileNames {
  // Every file in the folder whose name has a digest or eight digits is found, and nothing else is.
  claim if succeeds {
    any io.Folder.list(listed, below) returned entries {
      listed.name == folder.name
        and below == ""
        and are_names_of(entries, result)
        and are_short_names_of(entries, result)
    }
  }

  // If nothing changes meanwhile, an intact file is never passed over for one that isn't.
  claim every disk: Map<Text, List<u8>> {
    if succeeds and reads_agree_with(disk) {
      any io.Folder.list(_, _) returned entries { prefers_intact(entries, result, disk) }
    }
  }

  var names = FileNames()
  entries = folder.list()
  for at, entry in entries {
    invariant are_names_of(entries[..at], names)
    invariant are_short_names_of(entries[..at], names)
    invariant every disk: Map<Text, List<u8>> {
      if reads_agree_with(disk) { prefers_intact(entries[..at], names, disk) }
    }

    if entry.stat.kind is not :file { continue }
    if attachment.digest_in(entry.name) is some(digest) and names.has(digest) {
      if not is_intact(folder, entry.name, digest) {
        names.mark_taken(entry.name)
        continue
      }
    }

    names.add(entry.name)
  }

  names
}

spec fn stands_for(entry: io.Entry, digest: Digest) -> Bool {
  entry.stat.kind is :file and attachment.digest_in(entry.name) == digest
}

spec fn are_names_of(entries: [io.Entry], names: FileNames) -> Bool {
  (every entry in entries {
    if entry.stat.kind is :file and attachment.digest_in(entry.name) is some(digest) {
      names.has(digest)
    }
  })
    and every digest, name in names.by_digest {
      any entry in entries { entry.name == name and stands_for(entry, digest) }
    }
}

spec fn are_short_names_of(entries: [io.Entry], names: FileNames) -> Bool {
  (every entry in entries {
    if entry.stat.kind is :file and attachment.short_sum_in(entry.name) is not none {
      names.has_short(entry.name)
    }
  })
    and every _, short in names.by_short_sum {
      every name in short {
        any entry in entries { entry.name == name and entry.stat.kind is :file }
      }
    }
}

// `disk` has the contents of each file, by its name.
spec fn reads_agree_with(disk: Map<Text, List<u8>>) -> Bool {
  every io.Folder.read(_, name, _) returned content { disk.get(name) == content }
}

spec fn holds(disk: Map<Text, List<u8>>, name: Str, digest: Digest) -> Bool {
  disk.get(name) is some(content) and sha256.sha256(content) == digest
}

spec fn prefers_intact(entries: [io.Entry], names: FileNames, disk: Map<Text, List<u8>>) -> Bool {
  every digest, name in names.by_digest {
    every entry in entries {
      if stands_for(entry, digest) and holds(disk, entry.name, digest) { holds(disk, name, digest) }
    }
  }
}

fn is_intact(folder: io.Folder, name: Str, digest: Digest) -> Bool {
  sha256.sha256(folder.read(name)) == digest
}

pub data Found { name: Text, file: Hashed }

// Returns the file that has just these contents, if there is one. No name is taken on trust.
pub fn Store.find(self, digest: Digest) -> Found? {
  claim if succeeds and result is some(found) {
    sha256.sha256(found.file.content) == digest
      and attachment.is_name_for(found.name, digest)
      and (@names.by_digest.get(digest) == found.name or @names.short_for(digest).has(found.name))
      and was_read(found.name, found.file.content)
  }

  // Where no short name has these eight digits, no file is read but the one with the long name.
  claim if @names.short_for(digest).is_empty() { io.Folder.read.calls.size <= 1 }

  // If nothing changes meanwhile, an intact file is never passed over.
  claim every disk: Map<Text, List<u8>> {
    if succeeds and reads_agree_with(disk) and has_copy(@names, disk, digest) { result is not none }
  }

  if @names.by_digest.get(digest) is some(name) {
    file = Hashed(@folder.read(name))
    if file.digest == digest { return Found { name, file } }
  }

  // Of several intact copies the last is used, as with long names.
  for name in reverse @names.short_for(digest) {
    file = Hashed(@folder.read(name))
    if file.digest == digest { return Found { name, file } }
  }

  none
}

spec fn was_read(name: Str, content: [u8]) -> Bool {
  any io.Folder.read(_, read_name, _) returned data { read_name == name and data == content }
}

spec fn has_copy(names: FileNames, disk: Map<Text, List<u8>>, digest: Digest) -> Bool {
  (names.by_digest.get(digest) is some(name) and holds(disk, name, digest))
    or has_short_copy(names, disk, digest)
}

spec fn has_short_copy(names: FileNames, disk: Map<Text, List<u8>>, digest: Digest) -> Bool {
  any name in names.short_for(digest) { holds(disk, name, digest) }
}

// Gives the attachment the name that its contents already have in the folder. New contents keep
// their long name if a different file has the short one, there or in `planned`.
pub fn Store.choose_name(self, edit file: Attachment, planned: PlannedNames) {
  if @confirmed.has(file.digest) and @names.by_digest.get(file.digest) is some(name) {
    file.rename(name)
  } else if @find(file.digest) is some(found) {
    file.rename(found.name)
  } else if @uses_short_names {
    short = file.short_name()
    if not planned.has(short) and not @has_different_file(short) { file.rename(short) }
  }
}

// A file whose contents do have the eight digits in its name is intact, and just a different one.
fn Store.has_different_file(self, short_name: Str) -> Bool {
  @names.has_short(short_name)
    and attachment.is_name_for(short_name, sha256.sha256(@folder.read(short_name)))
}

// Once this returns, the folder has the attachment's contents, and will after a power cut.
pub fn Store.keep(edit self, file: Attachment) -> Kept {
  // Contents that the folder has are never saved again.
  claim if (old @confirmed).has(file.digest) { io.Folder.save_new never called }
  claim every disk: Map<Text, List<u8>> {
    if reads_agree_with(disk) and has_copy(old @names, disk, file.digest) {
      io.Folder.save_new never called
    }
  }

  // A file under any other name than the one that's needed is never called altered.
  claim if fails AlteredFile(altered) {
    (old @names).is_taken(file.file_name) and altered.path == @folder.name_of(file.file_name)
  }

  claim if succeeds { @names.has(file.digest) }
  claim every digest: Digest {
    if (old @names).has(digest) { @names.has(digest) }
  }

  // The first time that a run meets some contents, it saves them, or else compares and syncs them.
  claim if succeeds and not (old @confirmed).has(file.digest) {
    @names.by_digest.get(file.digest) is some(name) and is_safely_in(name, file.content)
  }

  claim every digest in @confirmed {
    (old @confirmed).has(digest) or (succeeds and digest == file.digest)
  }

  if @confirmed.has(file.digest) { return :repeated }
  found = @find(file.digest) else {
    if @names.is_taken(file.file_name) {
      fail AlteredFile { path: @folder.name_of(file.file_name) }
    }

    @folder.save_new(file.file_name, file.content, mode: read_only)
    @names.assign(file.digest, file.file_name)
    @confirmed.add(file.digest)
    return :added
  }

  if found.file.content != file.content { fail @folder.error(found.name, :changed) }

  // Whatever put it there may have been stopped before it synced.
  @folder.sync(found.name)
  @folder.sync()
  @names.assign(file.digest, found.name)
  @confirmed.add(file.digest)
  :found
}

spec fn is_safely_in(name: Str, content: [u8]) -> Bool {
  (any io.Folder.save_new(_, saved, data, _, durable) returned _ {
    saved == name and data == content and durable
  }) or (was_read(name, content) and was_synced(name) and was_synced(""))
}

// Makes sure that the files it has by these digests will still be there after a power cut.
pub fn Store.sync(self, digests: Set<Digest>) {
  claim if succeeds {
    io.Folder.sync(path: "") returned _ and every digest in digests {
      (if @names.by_digest.get(digest) is some(name) { was_synced(name) })
        and every name in @names.short_for(digest) { was_synced(name) }
    }
  }

  for digest in digests {
    if @names.by_digest.get(digest) is some(name) { @folder.sync(name) }
    for name in @names.short_for(digest) { @folder.sync(name) }
  }

  @folder.sync()
}

spec fn was_synced(name: Str) -> Bool {
  any io.Folder.sync(_, synced) returned _ { synced == name }
}
