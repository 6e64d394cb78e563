// These tests run the real main, and the real Python, on a simulated machine.
import server/scenarios { CommandResult, check_concurrent, read_file, run_command, write_file }
import ./samples { attachment, message, multipart, noise, words }

fn mail_with(name: Str, size: Size) -> Text {
  message(multipart("mixed", [words, attachment(name, noise(size))])) + "\n"
}

fn signed_mail() -> Text {
  message(multipart("signed", [attachment("deal.pdf", noise(12_000)), words])) + "\n"
}

fn broken_mail() -> Text { mail_with("cut.pdf", 13_000).replace("--\n", "\n") }

fn office() -> Text {
  mail_with("plan.pdf", 10_000)
    + signed_mail()
    + mail_with("Copy of plan.pdf", 10_000)
    + broken_mail()
    + mail_with("small.pdf", 9999)
    + mail_with("plan.pdf", 11_000)
}

fn with_office(scene: fn()) {
  (first, second) = (office(), mail_with("renamed.pdf", 10_000))
  scenarios.run(
    main,
    autostart: false,
    files: [("in", first.bytes), ("other", second.bytes)],
    scene,
  )
}

const office_report = """
  Messages                     6
    slimmed                    3
    with nothing to move       1
    signed or encrypted        1
    defective                  1
  Attachments moved            3
    stored as new files        2
    repeats of those           1
  Original mailbox        91,114  bytes
  Slim mailbox            50,827  bytes
  Added to the folder     21,000  bytes
  Space saved             19,287  bytes (21%)

  """

test "detaching reports what it did" with scenarios {
  with_office(() => {
    expect run_command("detach in slim files") == CommandResult { stdout: office_report }
    slim = read_file("slim") else panic("it was written")
    expect office().size == 91_114 and slim.size == 50_827
    expect slim.contains(signed_mail()) and slim.contains(broken_mail())
    expect slim.contains(mail_with("small.pdf", 9999)) and read_file("in") == office()
    expect run_command("detach other other-slim files").stdout.contains("already in the folder")
  })
}

test "mistakes are refused, and nothing is overwritten" with scenarios {
  with_office(() => {
    write_file("letter", "Dear Ann\n")
    (command, complaint) = each(
      ("detach in in files", "\"in\": it already exists"),
      ("detach in other files", "\"other\": it already exists"),
      ("detach gone slim files", "\"gone\": no such file or folder"),
      ("detach letter slim files", "letter isn't an mbox file"),
    )
    expect run_command(command) == CommandResult { exit_code: 2, stderr: "detacher: {complaint}\n" }
    expect read_file("in") == office() and read_file("other") == mail_with("renamed.pdf", 10_000)
    expect read_file("slim") is none
  })
}

table Concurrent | arguments: Str {
  first          | "detach in slim files"
  second         | "detach other other-slim files"
}

test "two commands at once act as if one ran after the other" with scenarios {
  (first, second) = (each(Concurrent.all), each(Concurrent.all))
  with_office(() => check_concurrent(first.arguments, second.arguments))
}
