// Detaching a mailbox, and getting it back byte for byte (rule 1 in NOTES.md).
import server/scenarios { CommandResult, read_file, run_command, write_file }
import /src/main { folder_contents, with_mailbox, with_office }
import /src/samples {
  Scraps, broken_mail, forwarded, ledger, mail_with, multipart, office, pdf_mail, sheet,
  signed_mail, text_of, words,
}

const office_report = """
  Messages                     6
    slimmed                    3
    with nothing to move       1
    signed or encrypted        1
    defective                  1
  Attachments moved            3
    stored as new files        2
    repeats of those           1
  Original mailbox        91,114  bytes
  Slim mailbox            50,827  bytes
  Added to the folder     21,000  bytes
  Space saved             19,287  bytes (21%)

  """

test "detaching reports what it did" with scenarios {
  with_office(() => {
    expect run_command("detach in slim files") == CommandResult { stdout: office_report }
    slim = read_file("slim") else panic("it was written")
    expect office().size == 91_114 and slim.size == 50_827
    expect slim.contains(signed_mail()) and slim.contains(broken_mail())
    expect slim.contains(pdf_mail("small.pdf", 9999)) and read_file("in") == office()
    expect run_command("detach other other-slim files").stdout.contains("already in the folder")
  })
}

test "restoring gives back the whole mailbox, byte for byte" with scenarios {
  with_office(() => {
    expect run_command("detach other other-slim files").exit_code == 0
    expect run_command("detach in slim files").exit_code == 0
    expect run_command("restore slim out files")
      == CommandResult { stdout: "Restored 3 of 3 slim messages.\n" }
    expect read_file("out") == office()
  })
}

test "a bulky attachment moves out of a forward, and stays in a message that quotes our headers"
    with scenarios {
  menu = "Content-Type: text/csv\nContent-Transfer-Encoding: quoted-printable\n"
    + "Content-Disposition: attachment; filename=menu.csv\n\n"
    + "caf=C3=A9,tea,cake;=\n".repeat(800)
  quoting = mail_with(["\nX-Detacher-Was-Here: yes", sheet("plan.csv", ledger("plan").repeat(5))])
  mailbox = mail_with([words, forwarded(multipart("mixed", [words, menu]))]) + quoting
  with_mailbox(mailbox, () => {
    run = run_command("detach in slim files")
    report = run.stdout.words().list().join(" ")
    expect run.exit_code == 0
    expect report.starts_with("Messages 2 slimmed 1 that wouldn't restore exactly 1 Attachments")
    expect folder_contents().values() == ["café,tea,cake;".repeat(800)]
    expect read_file("slim")?.ends_with(quoting) == true
    expect run_command("restore slim out files").exit_code == 0 and read_file("out") == mailbox
  })
}

test "any mailbox comes back byte for byte, however its messages are joined" (scraps: Scraps)
    with scenarios {
  set_time_limit(120s)
  mailbox = text_of(:mail) + scraps.map(text_of).join("")
  with_mailbox(mailbox, () => {
    expect run_command("detach in slim files --min-size 0").stdout.contains("stored as new files")
    expect run_command("restore slim out files").exit_code == 0
    expect read_file("out") == mailbox
  })
}

test "an empty mailbox is detached and restored" with scenarios {
  with_office(() => {
    write_file("empty", "")
    expect run_command("detach empty slim files").exit_code == 0
    expect run_command("restore slim out files").exit_code == 0 and read_file("out") == ""
  })
}

test "both counts of restored messages have commas" with scenarios {
  with_office(() => {
    expect run_command("detach other slim files").exit_code == 0
    write_file("many", (read_file("slim") else panic("it was written")).repeat(1000))
    expect run_command("restore many out files").stdout
      == "Restored 1,000 of 1,000 slim messages.\n"
  })
}
