// The restore and fetch commands.
import io
import ./attachment { Attachment }
import ./filters { Filters }
import ./mbox { Mbox }
import ./notes { Files, Problem }
import ./slimming
import ./store { Store }

// A slim message that can't be restored. The first message is number 1.
pub type Unrestored { pub readonly number: Int, reason: Reason }

type Reason = damaged_note | missing_file(Text) | altered_file(Text)

// Whatever else the folder has with the same digits, only the note's own file can be altered.
pub fn Unrestored.new(number: Int, problem: Problem, store: Store) -> Unrestored {
  claim if result.reason is :altered_file(name) {
    problem == :needs_file(name) and store.is_taken(name)
  }

  claim if result.reason is :missing_file(name) {
    problem == :needs_file(name) and not store.is_taken(name)
  }

  reason: Reason = match problem {
    :damaged_note => :damaged_note
    :needs_file(name) if store.is_taken(name) => :altered_file(name)
    :needs_file(name) => :missing_file(name)
  }

  Unrestored { number, reason }
}

pub fn Unrestored.explanation(self) -> LogLine {
  match @reason {
    :damaged_note => "its notes are damaged"
    :missing_file(name) => "{name} is missing"
    :altered_file(name) => "{name} has been altered"
  }
}

pub data Summary { restored: Int = 0, unrestored: List<Unrestored> = [] }

// One lost file shouldn't keep a whole mailbox from its owner. So a message that can't be restored
// is copied with its notes, and can be restored from that copy once the file is found.
pub fn restore(slim: Path, restored: Path, folder: Path) -> Summary {
  // What's written in each message's place is what `restore_message` made of it.
  claim before mbox.write_message(written, _) {
    last mbox.read_range returned message
      and any restore_message(given, _, _, _) returned made { given == message and written == made }
  }

  claim before restore_message(_, number, _, _) { number == mbox.write_message.calls.size + 1 }

  // It never reports success for a part of the mailbox.
  claim if succeeds { Mbox.rewrite returned _ }

  mailbox = Mbox.open(slim)
  store = Store.open_to_read(folder)
  var summary = Summary {}
  mailbox.save_rewritten(restored, (index, message) => {
    restore_message(message, index + 1, store, edit summary)
  })

  summary
}

pub data Fetched { chosen: Int, messages: Int, summary: Summary }

pub data NoMatch {}

// Restores just the chosen messages, into a mailbox of their own.
pub fn fetch(slim: Path, out: Path, folder: Path, filters: Filters) -> Fetched {
  // What's written for each message is what restoring would write.
  claim before mbox.write_message(written, _) {
    last mbox.read_range returned message
      and any restore_message(given, _, _, _) returned made { given == message and written == made }
  }

  // The messages that are written are those that the filters chose, and there's at least one.
  claim if succeeds { Mbox.extract returned _ }
  claim before Mbox.extract(_, wanted, _, _) { last Filters.choose returned wanted }
  claim before Mbox.save_chosen(_, _, wanted, _) { wanted.has(true) }

  mailbox = Mbox.open(slim)
  store = Store.open_to_read(folder)
  chosen = filters.choose(mailbox)
  if not chosen.has(true) { fail NoMatch {} }

  var summary = Summary {}
  mailbox.save_chosen(out, chosen, (index, message) => {
    restore_message(message, index + 1, store, edit summary)
  })

  Fetched { chosen: chosen.count(is_chosen => is_chosen), messages: chosen.size, summary }
}

fn restore_message(message: [u8], number: Int, store: Store, edit summary: Summary) -> List<u8> {
  // A message that passed the check when it was slimmed comes back as it was, so long as the folder
  // still gives the files that were moved out of it.
  claim every original: List<u8> {
    every moved: List<Attachment> {
      if succeeds
          and slimming.restores_to(original, message, moved)
          and folder_gives(slimming.files_of(moved)) {
        result == original and summary.unrestored == old summary.unrestored
      }
    }
  }

  // Any message is either restored, or else copied as it is and listed by its number.
  claim if succeeds {
    if notes.restore returned _ {
      summary.unrestored == old summary.unrestored
        and any notes.restore(given, _) returned original {
          given == message and original == result
        }
    } else {
      result == message
        and summary.unrestored.size == old summary.unrestored.size + 1
        and summary.unrestored[summary.unrestored.size - 1].number == number
    }
  }

  // Whoever wrote its notes, one message never becomes two.
  claim if succeeds and result.contains("\nFrom ") { result == message }

  original = restore_from(store, message) catch Problem(problem) {
    summary.unrestored.push(Unrestored(number, problem, store))
    return copy message
  }

  if notes.is_slim(message) { summary.restored += 1 }
  original
}

// Whenever the folder has been asked for one of `files`, it has given that file.
spec fn folder_gives(files: Files) -> Bool {
  every Store.find(_, digest) returned found {
    not files.has(digest) or found?.file == files.get(digest)
  }
}

pub fn restore_from(store: Store, message: [u8]) -> List<u8> {
  claim every original: List<u8> {
    every checked: Files {
      if notes.rebuilds(message, checked, original) and folder_gives(checked) {
        fails io.Error or (succeeds and result == original)
      }
    }
  }

  needed = notes.files_needed(message)
  var files: Files = Map()
  for at, digest in needed {
    invariant every checked: Files {
      if folder_gives(checked) {
        every done in needed[..at] {
          not checked.has(done) or files.get(done) == checked.get(done)
        }
      }
    }

    if store.find(digest) is some(found) { files[digest] = take found.file }
  }

  prove every original: List<u8> {
    every checked: Files {
      if notes.rebuilds(message, checked, original) and folder_gives(checked) {
        notes.rebuilds(message, files, original)
      }
    }
  } by {
    notes.needs_no_other_files(message, checked, files, original)
  }

  notes.restore(message, files)
}
