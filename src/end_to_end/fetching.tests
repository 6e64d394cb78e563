// A fetched mailbox has each chosen message once, and nothing else (rule 9 in NOTES.md).
import server/scenarios { CommandResult, read_file, read_file_bytes, run_command, write_file }
import /src/earlier { plan_contents, plan_file, slim_plan }
import /src/main { with_budget_lost, with_mailbox }
import /src/samples { Scraps, archive, text_of }

test "fetching writes just the chosen messages, and needs only their files" with scenarios {
  with_budget_lost(() => {
    expect run_command("fetch slim bob some --person BOB@")
      == CommandResult { stdout: "Fetched 3 of 6 messages.\nRestored 2 of 2 slim messages.\n" }
    expect read_file("bob") == archive()[..3].join("")
    expect run_command("list bob --since 2009-12-31 --name plan")
      == CommandResult { stdout: "1\t2009-12-31\t2586\twhole\tAnn <ann@example.org>\tPlan\n" }
  })
}

test "fetching writes nothing if nothing is chosen" with scenarios {
  with_budget_lost(() => {
    write_file("empty", "")
    expect run_command(each("fetch slim out some --subject budget", "fetch empty out some"))
      == CommandResult { exit_code: 2, stderr: "detacher: no message matches\n" }
    expect read_file("out") is none
  })
}

test "a message that an earlier release slimmed is fetched by its attachment's name"
    with scenarios {
  with_mailbox(slim_plan, () => {
    write_file("files/{plan_file}", plan_contents)
    expect run_command("fetch in out files --name plan.csv")
      == CommandResult { stdout: "Fetched 1 of 1 message.\nRestored 1 of 1 slim message.\n" }
    expect run_command("restore in all files").exit_code == 0
      and read_file("out") == read_file("all")
  })
}

type Position = Int where 1 <= it <= 6
type Ranges = List<(Position, Position)> where it.size <= 3

test "a fetched mailbox has each chosen message once and nothing else, however they're joined" (
  scraps: Scraps,
  ends: Ranges,
) with scenarios {
  set_time_limit(120s)
  mailbox = "no message's text\n" + text_of(:mail) + scraps.map(text_of).join("")
  ranges = ends.map(((a, b)) => (min(a, b), max(a, b)))
  var expected = List<u8>(), number = 0
  for line in mailbox.bytes.split_inclusive('\n') {
    if line.starts_with("From ") { number += 1 }
    if number > 0 and (ranges.is_empty() or ranges.any(range => range.0 <= number <= range.1)) {
      expected.extend(line)
    }
  }

  with_mailbox(mailbox, () => {
    expect run_command("detach in slim files --min-size 0").exit_code == 0
    filters = ranges.map(range => "--message {range.0}-{range.1}").join(" ")
    run = run_command("fetch slim out files {filters}")
    if expected.is_empty() {
      expect run.exit_code == 2 and read_file("out") is none
    } else {
      expect run.exit_code == 0 and read_file_bytes("out") == expected
    }
  })
}
