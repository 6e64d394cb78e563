// Kills, power cuts, failing disks and two runs at once (rules 4 and 5 in NOTES.md).
import server/scenarios { check_concurrent, power_loss, read_file, run_command, write_file }
import /src/main { detach_command, folder_contents, short_command, with_mailbox, with_office }
import /src/samples { archive, mail_with, office, pdf_mail, sheet, twins }

test "whatever fails, a slim mailbox can be restored, and a missing one can be made again"
    with scenarios {
  set_time_limit(120s)
  with_office(() => {
    simulate(() => { _ = run_command("detach in slim files") })
    if read_file("slim") is none { expect run_command("detach in slim files").exit_code == 0 }
    power_loss()
    if read_file("slim") is none { expect run_command("detach in slim files").exit_code == 0 }
    expect run_command("restore slim out files").exit_code == 0
    expect read_file("out") == office() and read_file("in") == office()
  })
}

// The mailbox and the folder are apart, so that syncing one can't make up for the other.
test "a slim mailbox elsewhere has its files after a power cut, and each just once" with scenarios {
  set_time_limit(120s)
  with_office(() => {
    write_file("mail/readme", "")
    command = "detach other mail/slim archive/files"
    simulate(() => { _ = run_command(command) })
    if read_file("mail/slim") is none { expect run_command(command).exit_code == 0 }
    report = run_command("detach in mail/second archive/files").stdout
    expect report.contains("already in the folder") and report.contains("11,000  bytes")

    power_loss()
    expect run_command("restore mail/slim first archive/files").exit_code == 0
    expect run_command("restore mail/second second archive/files").exit_code == 0
    expect read_file("first") == pdf_mail("renamed.pdf", 10_000) and read_file("second") == office()
  })
}

test "whatever fails, files that want the same short name are both kept, and each once"
    with scenarios {
  set_time_limit(120s)
  mailbox = mail_with([sheet("a.csv", twins().0), sheet("a.csv", twins().1)])
  with_mailbox(mailbox, () => {
    simulate(() => { _ = run_command(short_command) })
    if read_file("slim") is none { expect run_command(short_command).exit_code == 0 }
    power_loss()
    if read_file("slim") is none { expect run_command(short_command).exit_code == 0 }
    expect run_command("restore slim out files").exit_code == 0 and read_file("out") == mailbox
    expect folder_contents().count((name, _) => not name.starts_with(".")) == 2
  })
}

test "whatever fails, the restored mailbox is whole or missing" with scenarios {
  set_time_limit(120s)
  with_office(() => {
    expect run_command("detach in slim files").exit_code == 0
    simulate(() => { _ = run_command("restore slim out files") })
    if read_file("out") is some(restored) { expect restored == office() }
  })
}

test "whatever fails, the fetched mailbox is whole or missing" with scenarios {
  set_time_limit(120s)
  with_mailbox(archive().join(""), () => {
    expect run_command(detach_command).exit_code == 0
    simulate(() => { _ = run_command("fetch slim out files --person bob@") })
    if read_file("out") is some(fetched) { expect fetched == archive()[..3].join("") }
  })
}

table Concurrent | arguments: Str {
  first          | "detach in slim files"
  second         | "detach other other-slim files"
  short          | "detach other short-slim files --short-names"
  third          | "fetch in out files --message 1"
}

test "two commands at once act as if one ran after the other" with scenarios {
  set_time_limit(120s)
  (first, second) = (each(Concurrent.all), each(Concurrent.all))
  with_office(() => check_concurrent(first.arguments, second.arguments))
}

test "two runs at once can want the same short name" with scenarios {
  with_mailbox(mail_with([sheet("a.csv", twins().0)]), () => {
    write_file("other", mail_with([sheet("a.csv", twins().1)]))
    check_concurrent(short_command, "detach other other-slim files --min-size 1000 --short-names")
  })
}
