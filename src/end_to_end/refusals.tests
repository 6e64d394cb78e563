// Mistaken commands are refused, and nothing is overwritten (rule 6 in NOTES.md).
import sim
import server/scenarios { CommandResult, read_file, run_command, write_file }
import /src/earlier { slim_plan, whole_plan }
import /src/main { with_mailbox, with_office }
import /src/samples { office, pdf_mail }

test "mistakes are refused, and nothing is overwritten" with scenarios {
  with_office(() => {
    write_file("letter", "Dear Ann\n")
    (command, complaint) = each(
      ("detach in in files", "\"in\": it already exists"),
      ("detach in other files", "\"other\": it already exists"),
      ("restore in other .", "\"other\": it already exists"),
      ("restore in slim gone", "\"gone\": no such file or folder"),
      ("fetch in in .", "\"in\": it already exists"),
      ("fetch in other . --name plan", "\"other\": it already exists"),
      ("fetch in slim gone", "\"gone\": no such file or folder"),
      ("list letter", "letter isn't an mbox file"),
      ("detach gone slim files", "\"gone\": no such file or folder"),
      ("detach letter slim files", "letter isn't an mbox file"),
    )
    expect run_command(command) == CommandResult { exit_code: 2, stderr: "detacher: {complaint}\n" }
    expect read_file("in") == office() and read_file("other") == pdf_mail("renamed.pdf", 10_000)
    expect read_file("slim") is none
  })
}

test "listing refuses a folder that isn't there" with scenarios {
  with_mailbox(slim_plan, () => {
    expect run_command("list in gone")
      == CommandResult { exit_code: 2, stderr: "detacher: \"gone\": no such file or folder\n" }
  })
}

test "a filter that makes no sense is refused, and nothing is written" with scenarios {
  with_mailbox(whole_plan, () => {
    (option, value) = each(
      ("--message", "0"),
      ("--message", "0-2"),
      ("--message", "10-9"),
      ("--message", "99999999999999999999-99999999999999999998"),
      ("--message", "1-"),
      ("--message", "1-2-3"),
      ("--message", "+1"),
      ("--since", "2010-02-29"),
      ("--before", "2010-1-1"),
      ("--person", "''"),
      ("--subject", "''"),
      ("--name", "''"),
    )
    run = run_command("{each("list in", "fetch in out .", "detach in out files")} {option} {value}")
    expect run.exit_code == 2 and run.stdout == "" and run.stderr.contains(option)
    expect read_file("out") is none and run_command("list in files").stderr.contains("no such")
  })
}

test "a file that takes the output's name at any moment isn't replaced" with scenarios {
  with_office(() => {
    expect run_command("detach other slim files").exit_code == 0
    command = each("detach other out files", "restore slim out files", "fetch slim out files")
    operation = each(1..=45)
    (run, is_mine) = sim.pause_at_file_operation(
      operation,
      1m,
      () => run_command(command),
      _ => {
        is_free = read_file("out") is none
        if is_free { write_file("out", "mine") }
        is_free
      },
    )

    if operation == 45 { expect is_mine is none }  // So no operation was left out.
    if is_mine == true {
      expect read_file("out") == "mine"
      expect run == CommandResult { exit_code: 2, stderr: "detacher: \"out\": it already exists\n" }
    } else {
      expect run.exit_code == 0
    }
  })
}
