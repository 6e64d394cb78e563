// The list command.
import io
import system
import ./labels
import ./mbox { Mbox }
import ./slimming { Outcome }

pub fn list(path: Path) {
  mailbox = Mbox.open(path)
  for index in 0..mailbox.message_count() {
    message = mailbox.message(index)
    io.write_stdout(entry(index + 1, message, mailbox.size_without_blank_line(index, message)))
  }
}

fn entry(number: Int, message: [u8], size: Int) -> Text {
  headers = labels.headers_of(message)
  day = headers.day?.text() else ""

  // No attachment is this large, so the message is only looked at.
  state = state_of(slimming.slim(message, min_size: system.no_limit).outcome)
  line(["{number}", day, "{size}", state, headers.sender, headers.subject])
}

table state_of(outcome: Outcome) -> Str {
  :already_slim                                   => "slim"
  :signed                                         => "signed"
  :defective                                      => "defective"
  :slimmed or :nothing_to_move or :not_restorable => "whole"
}

fn line(fields: [Text]) -> Text {
  fields.map(field => if field.is_empty() { "-" } else { field[..] }).join("\t") + "\n"
}
