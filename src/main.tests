// Sets up a simulated machine that has the real main and the real Python. The tests that run
// commands on it are in end_to_end/, with a file for each subject.
import server/scenarios { main_host, run_command, write_file }
import ./attachment { Attachment }
import ./earlier { slim_thread, thread_files }
import ./samples { archive, ledger, office, pdf_mail }

pub const detach_command = "detach in slim files --min-size 1000"
pub const short_command = "detach in slim files --min-size 1000 --short-names"

// Leaves `mailbox` in "in".
pub fn with_mailbox(mailbox: Str, scene: fn()) {
  scenarios.run(main, autostart: false, files: [("in", mailbox.bytes)], scene)
}

// Leaves `office` in "in", and in "other" a message with its first file under another name.
pub fn with_office(scene: fn()) {
  (first, second) = (office(), pdf_mail("renamed.pdf", 10_000))
  scenarios.run(
    main,
    autostart: false,
    files: [("in", first.bytes), ("other", second.bytes)],
    scene,
  )
}

// Leaves the slim copy of `archive` in "slim", and all of its files but the budget in "some".
pub fn with_budget_lost(scene: fn()) {
  with_mailbox(archive().join(""), () => {
    expect run_command(detach_command).exit_code == 0
    for item in ["plan", "costs"] { write_file("some/{ledger_file(item)}", ledger(item)) }
    scene()
  })
}

pub fn ledger_file(item: Str) -> Text { Attachment("{item}.csv", ledger(item).bytes).file_name }

// Leaves `slim_thread` in "in", and its files in "files".
pub fn with_slim_thread(scene: fn()) {
  with_mailbox(slim_thread, () => {
    for name, contents in thread_files() { write_file("files/{name}", contents) }
    scene()
  })
}

// Returns the numbers of the messages that `list` prints, as in "1 3".
pub fn listed(arguments: Str) -> Text {
  run = run_command("list {arguments}")
  expect run.exit_code == 0 and run.stderr == ""
  run.stdout.lines().map(line => line.cut('\t').0).filter(number => not number.has('.')).join(" ")
}

// Returns the contents of each file in the folder, by its name.
pub fn folder_contents() -> Map<Text, Text> {
  var contents = Map<Text, Text>()
  main_host().edit_disk(disk => {
    for path, content in disk.files {
      if path.strip_prefix("files/") is some(name) { contents[name] = content.utf8_lossy() }
    }
  })

  contents
}
