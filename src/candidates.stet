// Says which of the folder's files may have some contents, going by the digits in their names. Only
// reading one can tell, since it may have been altered, or be the user's own.
import io
import sha256
import ./attachment { Digest }

pub type Candidates {
  long: Map<Digest, Text> = Map(),
  short: Map<List<u8>, List<Text>> = Map(),  // Different contents can have the same eight digits.
}
  claim every digest, name in @long { attachment.digest_in(name) == digest }
  claim every sum, names in @short {
    every name in names { attachment.short_sum_in(name) == sum }
  }

// People save things of their own here, and programs name those after the file that they came from,
// as in plan.DIGEST.pdf.txt or ~$plan.DIGEST.doc. So where names share a digest, contents decide.
// Files with short names aren't read yet, since any dated file, such as scan.20240101.pdf, has one.
pub fn Candidates.among(folder: io.Folder, names: [Text]) -> Candidates {
  // Every name that has a digest or eight digits is found, and nothing else is.
  claim if succeeds {
    are_long_names_of(names, result) and are_short_names_of(names, result)
  }

  // If nothing changes meanwhile, an intact file is never passed over for one that isn't.
  claim every disk: Map<Text, List<u8>> {
    if succeeds and reads_agree_with(disk) { prefers_intact(names, result, disk) }
  }

  var found = Candidates {}
  for at, name in names {
    invariant are_long_names_of(names[..at], found)
    invariant are_short_names_of(names[..at], found)
    invariant every disk: Map<Text, List<u8>> {
      if reads_agree_with(disk) { prefers_intact(names[..at], found, disk) }
    }

    if attachment.digest_in(name) is some(digest) {
      if not found.long.has(digest) or sha256.sha256(folder.read(name)) == digest {
        found.long[digest] = name
      }
    } else if attachment.short_sum_in(name) is some(sum) {
      found.short.get_or_insert(sum, []).push(name)
    }
  }

  found
}

// Returns the short names that have the digest's first eight digits, and then any long name.
pub fn Candidates.for_digest(self, digest: Digest) -> List<Text> {
  claim every name in result { attachment.is_name_for(name, digest) }
  claim if @long.get(digest) is some(name) { result.has(name) }
  claim if @short.get(attachment.short_sum_of(digest)) is some(names) {
    every name in names { result.has(name) }
  } else {
    result.size <= 1
  }

  var names: List<Text> = @short.get(attachment.short_sum_of(digest)) else []
  if @long.get(digest) is some(name) { names.push(name) }
  names
}

spec fn are_long_names_of(names: [Text], found: Candidates) -> Bool {
  (every name in names {
    if attachment.digest_in(name) is some(digest) { found.long.has(digest) }
  }) and every _, name in found.long { names.has(name) }
}

spec fn are_short_names_of(names: [Text], found: Candidates) -> Bool {
  (every name in names {
    if attachment.short_sum_in(name) is some(sum) {
      found.short.get(sum) is some(short) and short.has(name)
    }
  })
    and every _, short in found.short {
      every name in short { names.has(name) }
    }
}

spec fn prefers_intact(names: [Text], found: Candidates, disk: Map<Text, List<u8>>) -> Bool {
  every digest, chosen in found.long {
    every name in names {
      if attachment.digest_in(name) == digest and holds(disk, name, digest) {
        holds(disk, chosen, digest)
      }
    }
  }
}

// `disk` has the contents of each file, by its name.
pub spec fn reads_agree_with(disk: Map<Text, List<u8>>) -> Bool {
  every io.Folder.read(_, name, _) returned content { disk.get(name) == content }
}

pub spec fn holds(disk: Map<Text, List<u8>>, name: Str, digest: Digest) -> Bool {
  disk.get(name) is some(content) and sha256.sha256(content) == digest
}
