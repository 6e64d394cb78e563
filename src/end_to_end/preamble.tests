// A byte order mark, or other text before the first message.
import server/scenarios { CommandResult, read_file, remove_file, run_command, write_file }
import /src/earlier { plan_file, whole_plan }
import /src/main { detach_command, with_mailbox }
import /src/samples { ledger, mail_with, message, sheet, words }
import /src/slimming

const mark = "\u{feff}"

test "every command sees the message after a byte order mark" with scenarios {
  costs = mail_with([words, sheet("costs.csv", ledger("costs"))])
  with_mailbox(whole_plan + costs, () => {
    expect run_command(detach_command).exit_code == 0
    write_file("marked", mark + (read_file("slim") else panic("it was written")))
    expect run_command("restore marked back files")
      == CommandResult { stdout: "Restored 2 of 2 slim messages.\n" }
    expect read_file("back") == mark + whole_plan + costs
    expect run_command("list marked") == run_command("list slim")
    expect run_command("fetch marked first files --message 1").exit_code == 0
    expect read_file("first") == whole_plan

    remove_file("files/{plan_file}")
    again = run_command("detach marked again files")
    expect again.exit_code == 1 and read_file("again") == read_file("marked")
    expect again.stderr
      == "detacher: message 1 is already slim and can't be restored: \"{plan_file}\" is missing\n"
  })
}

test "a byte order mark counts only at the very start of a mailbox" with scenarios {
  mail = ["First", "Second", "Third"].map(
    subject => message(
      "\nHello\n",
      headers: "From: ann@example.org\nSubject: {subject}\nMIME-Version: 1.0",
    )
  )
  with_mailbox("{mark}{mail[0]}{mark}{mail[1]}{mail[2]}", () => {
    expect run_command("list in") == CommandResult {
      stdout: "1\t-\t221\twhole\tann@example.org\tFirst\n2\t-\t108\twhole\tann@example.org\tThird\n",
    }
  })
}

// What an editor or an export may leave before the first message.
table Litter | text: Str {
  mark       | "\u{feff}"
  line_break | "\n"
  crlf       | "\r\n"
  spaces     | " \t"
  quote      | ">"
  zero       | "\u{0}"
  title      | "Exported mail\n"
}

type Preamble = List<Litter> where it.size <= 3

const preamble_warning = "detacher: the text before the first \"From \" line isn't a message\n"

test "whatever comes before a message, every command sees the message or warns" (start: Preamble)
    with scenarios {
  set_time_limit(120s)
  preamble = start.map(litter => litter.text).join("")
  text = preamble.trim_prefix(mark)
  is_seen = text.is_empty() or text.ends_with("\n")
  stderr = if is_seen and text.trim().is_empty() { "" } else { preamble_warning }
  with_mailbox(preamble + whole_plan + whole_plan, () => {
    for command in [detach_command, "restore slim back files", "fetch slim out files"] {
      run = run_command(command)
      expect run.exit_code == 0 and run.stderr == stderr
    }

    slim = slimming.slim(whole_plan, 0).message.utf8_lossy()
    expect read_file("slim") == preamble + (if is_seen { copy slim } else { whole_plan }) + slim
    expect read_file("back") == read_file("in")
    seen = if is_seen { 2 } else { 1 }
    expect read_file("out") == whole_plan.repeat(seen)
    listing = run_command("list in")
    expect listing.stdout.count("\n") == seen and listing.stderr == stderr
  })
}
