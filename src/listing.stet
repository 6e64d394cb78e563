// The list command.
import io
import ./filters { Filters }
import ./labels
import ./mbox { Mbox }
import ./notes { Problem }
import ./restore { Unrestored }
import ./slimming { State }
import ./store { Store }

// If there's a folder, `unrestorable` has the listed messages that it can't restore.
pub data Listed { unrestorable: List<Unrestored> }

pub fn list(path: Path, folder: Path?, filters: Filters) -> Listed {
  claim never uses files except [files.read, io.Folder.lock]

  mailbox = Mbox.open(path)
  store = folder.map(given => Store.open_to_read(given))
  var unrestorable = List<Unrestored>()
  io.with_stdout(add => {
    for index, is_chosen in filters.choose(mailbox) {
      if not is_chosen { continue }
      message = mailbox.message(index)
      add(entry(index + 1, message, mailbox.size_without_blank_line(index, message)))
      if store is some(opened) {
        _ = restore.restore_from(opened, message) catch Problem(problem) {
          unrestorable.push(Unrestored(index + 1, problem, opened))
        }
      }
    }
  })

  Listed { unrestorable }
}

fn entry(number: Int, message: [u8], size: Int) -> Text {
  skeleton = notes.skeleton_of(message)
  headers = labels.headers_of(skeleton)
  day = headers.day?.text() else ""
  state = word_for(slimming.state_of(message))
  var lines = line(["{number}", day, "{size}", state, headers.sender, headers.subject])
  for at, file in labels.moved_from(skeleton) {
    lines.add(line(["{number}.{at + 1}", file.sent_name, file.stored_name]))
  }

  lines
}

table word_for(state: State) -> Str {
  :whole(_)  => "whole"
  :slim      => "slim"
  :signed    => "signed"
  :defective => "defective"
}

fn line(fields: [Text]) -> Text {
  fields.map(field => if field.is_empty() { "-" } else { field[..] }).join("\t") + "\n"
}
