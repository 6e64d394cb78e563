// The restore command.
import ./mbox { Mbox }
import ./notes { Files, Problem }
import ./store { Store }

// A message that is still slim in the restored mailbox. The first message is number 1.
pub data Unrestored { number: Int, problem: Problem }

pub data Summary { messages: Int = 0, restored: Int = 0, unrestored: List<Unrestored> = [] }

// One lost file shouldn't keep a whole mailbox from its owner. So a message that can't be restored
// is copied with its notes, and can be restored from that copy once the file is found.
pub fn restore(slim: Path, restored: Path, folder: Path) -> Summary {
  mailbox = Mbox.open(slim)
  store = Store.open_to_read(folder)
  var summary = Summary {}
  mailbox.save_rewritten(restored, message => {
    summary.messages += 1
    original = notes.restore(message, files_for(message, store)) catch Problem(problem) {
      summary.unrestored.push(Unrestored { number: summary.messages, problem })
      return copy message
    }

    if notes.is_slim(message) { summary.restored += 1 }
    original
  })

  summary
}

fn files_for(message: [u8], store: Store) -> Files {
  var files: Files = Map()
  for digest in notes.files_needed(message) {
    if store.read(digest) is some(content) { files[digest] = content }
  }

  files
}

pub fn Unrestored.complaint(self) -> LogLine {
  match @problem {
    :damaged_note => "message {@number} wasn't restored: its notes are damaged"
    :missing_file(name) => "message {@number} wasn't restored: {name} is missing"
    :altered_file(name) => "message {@number} wasn't restored: {name} has been altered"
  }
}
