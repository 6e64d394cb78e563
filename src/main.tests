// Sets up a simulated machine that has the real main and the real Python. The tests that run
// commands on it are in end_to_end/, with a file for each subject.
import codec
import sim
import server/scenarios {
  CommandResult, check_concurrent, main_host, power_loss, read_file, read_file_bytes, remove_file,
  run_command, write_file,
}
import ./attachment { Attachment }
import ./earlier {
  plan_contents, plan_file, slim_plan, slim_thread, thread_files, whole_plan, whole_thread,
}
import ./samples {
  Scraps, archive, ledger, mail_with, message, office, pdf_mail, sheet, text_of, twins, words,
}
import ./slimming

// Leaves `office` in "in", and in "other" a message with its first file under another name.
pub fn with_office(scene: fn()) {
  (first, second) = (office(), pdf_mail("renamed.pdf", 10_000))
  scenarios.run(
    main,
    autostart: false,
    files: [("in", first.bytes), ("other", second.bytes)],
    scene,
  )
}

test "mistakes are refused, and nothing is overwritten" with scenarios {
  with_office(() => {
    write_file("letter", "Dear Ann\n")
    (command, complaint) = each(
      ("detach in in files", "\"in\": it already exists"),
      ("detach in other files", "\"other\": it already exists"),
      ("restore in other .", "\"other\": it already exists"),
      ("restore in slim gone", "\"gone\": no such file or folder"),
      ("fetch in in .", "\"in\": it already exists"),
      ("fetch in slim gone", "\"gone\": no such file or folder"),
      ("list letter", "letter isn't an mbox file"),
      ("detach gone slim files", "\"gone\": no such file or folder"),
      ("detach letter slim files", "letter isn't an mbox file"),
    )
    expect run_command(command) == CommandResult { exit_code: 2, stderr: "detacher: {complaint}\n" }
    expect read_file("in") == office() and read_file("other") == pdf_mail("renamed.pdf", 10_000)
    expect read_file("slim") is none
  })
}

test "whatever fails, a slim mailbox can be restored, and a missing one can be made again"
    with scenarios {
  set_time_limit(120s)
  with_office(() => {
    simulate(() => { _ = run_command("detach in slim files") })
    if read_file("slim") is none { expect run_command("detach in slim files").exit_code == 0 }
    power_loss()
    if read_file("slim") is none { expect run_command("detach in slim files").exit_code == 0 }
    expect run_command("restore slim out files").exit_code == 0
    expect read_file("out") == office() and read_file("in") == office()
  })
}

// The mailbox and the folder are apart, so that syncing one can't make up for the other.
test "a slim mailbox elsewhere has its files after a power cut, and each just once" with scenarios {
  set_time_limit(120s)
  with_office(() => {
    write_file("mail/readme", "")
    command = "detach other mail/slim archive/files"
    simulate(() => { _ = run_command(command) })
    if read_file("mail/slim") is none { expect run_command(command).exit_code == 0 }
    report = run_command("detach in mail/second archive/files").stdout
    expect report.contains("already in the folder") and report.contains("11,000  bytes")

    power_loss()
    expect run_command("restore mail/slim first archive/files").exit_code == 0
    expect run_command("restore mail/second second archive/files").exit_code == 0
    expect read_file("first") == pdf_mail("renamed.pdf", 10_000) and read_file("second") == office()
  })
}

test "whatever fails, the restored mailbox is whole or missing" with scenarios {
  set_time_limit(120s)
  with_office(() => {
    expect run_command("detach in slim files").exit_code == 0
    simulate(() => { _ = run_command("restore slim out files") })
    if read_file("out") is some(restored) { expect restored == office() }
  })
}

table Concurrent | arguments: Str {
  first          | "detach in slim files"
  second         | "detach other other-slim files"
  short          | "detach other short-slim files --short-names"
  third          | "fetch in out files --message 1"
}

test "two commands at once act as if one ran after the other" with scenarios {
  set_time_limit(120s)
  (first, second) = (each(Concurrent.all), each(Concurrent.all))
  with_office(() => check_concurrent(first.arguments, second.arguments))
}

test "a file that takes the output's name at any moment isn't replaced" with scenarios {
  with_office(() => {
    expect run_command("detach other slim files").exit_code == 0
    command = each("detach other out files", "restore slim out files", "fetch slim out files")
    operation = each(1..=45)
    (run, is_mine) = sim.pause_at_file_operation(
      operation,
      1m,
      () => run_command(command),
      _ => {
        is_free = read_file("out") is none
        if is_free { write_file("out", "mine") }
        is_free
      },
    )

    if operation == 45 { expect is_mine is none }  // So no operation was left out.
    if is_mine == true {
      expect read_file("out") == "mine"
      expect run == CommandResult { exit_code: 2, stderr: "detacher: \"out\": it already exists\n" }
    } else {
      expect run.exit_code == 0
    }
  })
}

pub const detach_command = "detach in slim files --min-size 1000"

// Leaves `mailbox` in "in".
pub fn with_mailbox(mailbox: Str, scene: fn()) {
  scenarios.run(main, autostart: false, files: [("in", mailbox.bytes)], scene)
}

test "a list has a line for each message" with scenarios {
  with_mailbox(archive().join(""), () => {
    expect run_command("list in") == CommandResult {
      stdout: """
        1\t2009-12-31\t2586\twhole\tAnn <ann@example.org>\tPlan
        2\t2010-01-01\t5189\twhole\tJürgen <j@example.org>\tÜbersicht and costs
        3\t2009-06-15\t2702\tsigned\tBob <bob@example.org>\tAgreed
        4\t-\t3113\twhole\tcat@example.org\t-
        5\t2009-03-02\t2747\tdefective\tcat@example.org\tCut short
        6\t2011-04-05\t2776\twhole\tZoë <zoe@example.org>\tNew costs

        """,
    }
  })
}

test "a size leaves out just the blank line that ends the message" with scenarios {
  (ending, size) = each(("", 11), ("\n", 11), ("\r\n", 11), ("\n\n", 12), ("\r\n\n", 13))
  with_mailbox("From a\n\nHi\n{ending}".repeat(2), () => {
    expect run_command("list in").stdout == "1\t-\t{size}\twhole\t-\t-\n2\t-\t{size}\twhole\t-\t-\n"
  })
}

test "a message on which the reader fails is listed with its headers" with scenarios {
  mail = message("Content-ID: {"x".repeat(5001)}\n{words}")
  with_mailbox(mail, () => {
    expect run_command("list in")
      == CommandResult { stdout: "1\t-\t{mail.size}\tdefective\tann@example.org\tHi\n" }
  })
}

test "a slim message's notes are listed after it, unless they can't be read" with scenarios {
  with_mailbox(slim_plan.replace("Notes: 1", "Notes: 2") + slim_plan, () => {
    expect run_command("list in") == CommandResult {
      stdout: """
        1\t-\t897\tslim\toffice@example.org\tPlan
        2\t-\t897\tslim\toffice@example.org\tPlan
        2.1\tplan.csv\t{plan_file}

        """,
    }
  })
}

test "listing refuses a folder that isn't there" with scenarios {
  with_mailbox(slim_plan, () => {
    expect run_command("list in gone")
      == CommandResult { exit_code: 2, stderr: "detacher: \"gone\": no such file or folder\n" }
  })
}

// Returns the numbers of the messages that `list` prints, as in "1 3".
pub fn listed(arguments: Str) -> Text {
  run = run_command("list {arguments}")
  expect run.exit_code == 0 and run.stderr == ""
  run.stdout.lines().map(line => line.cut('\t').0).filter(number => not number.has('.')).join(" ")
}

// Filters, and the numbers of the messages that they choose from `archive`.
const choices: List<(Text, Text)> = [
  ("", "1 2 3 4 5 6"),
  ("--message 4-9 --message 1 --message 5", "1 4 5 6"),
  ("--message 2-2 --message 06-99999999999999999999", "2 6"),
  ("--message 7 --message 99999999999999999999", ""),
  ("--since 2010-01-01", "2 6"),
  ("--before 2010-01-01", "1 3 5"),
  ("--since 2011-01-01 --since 2009-06-15 --before 2010-01-02 --before 2000-01-01", "1 2 3"),
  ("--since 2011-01-01 --before 2010-01-01", ""),
  ("--person BOB@", "1 2 3"),
  ("--person JÜRGEN --person zoË", "2 6"),
  ("--person 'org> bob'", ""),
  ("--subject 'übersicht AND costs' --subject -x", "2"),
  ("--subject ' c'", "2 6"),
  ("--subject budget", ""),
  ("--name plan", "1 3"),
  ("--name 'übersicht 2' --name BUDGET", "2 4"),
  ("--name f1314549 --name moved --name utf-8", ""),
  ("--name costs --person cat@ --message 3-6", "5"),
]

test "a message is chosen if it meets every kind of filter, by any of its values" with scenarios {
  with_mailbox(archive().join(""), () => {
    expect run_command(detach_command).exit_code == 0
    (filters, numbers) = each(choices)
    expect listed("in {filters}") == numbers and listed("slim {filters}") == numbers
  })
}

test "case is ignored where a letter has several forms" with scenarios {
  with_mailbox("From a\nSubject: Straße οδός\n\n", () => {
    expect listed("in --subject {each("STRASSE", "straße", "ΟΔΌΣ", "Σ")}") == "1"
  })
}

test "a filter that makes no sense is refused, and nothing is written" with scenarios {
  with_mailbox(whole_plan, () => {
    (option, value) = each(
      ("--message", "0"),
      ("--message", "0-2"),
      ("--message", "10-9"),
      ("--message", "99999999999999999999-99999999999999999998"),
      ("--message", "1-"),
      ("--message", "1-2-3"),
      ("--message", "+1"),
      ("--since", "2010-02-29"),
      ("--before", "2010-1-1"),
      ("--person", "''"),
      ("--subject", "''"),
      ("--name", "''"),
    )
    run = run_command("{each("list in", "fetch in out .", "detach in out files")} {option} {value}")
    expect run.exit_code == 2 and run.stdout == "" and run.stderr.contains(option)
    expect read_file("out") is none and run_command("list in files").stderr.contains("no such")
  })
}

// Leaves the slim copy of `archive` in "slim", and all of its files but the budget in "some".
pub fn with_budget_lost(scene: fn()) {
  with_mailbox(archive().join(""), () => {
    expect run_command(detach_command).exit_code == 0
    for item in ["plan", "costs"] { write_file("some/{ledger_file(item)}", ledger(item)) }
    scene()
  })
}

test "fetching writes just the chosen messages, and needs only their files" with scenarios {
  with_budget_lost(() => {
    expect run_command("fetch slim bob some --person BOB@")
      == CommandResult { stdout: "Fetched 3 of 6 messages.\nRestored 2 of 2 slim messages.\n" }
    expect read_file("bob") == archive()[..3].join("")
    expect run_command("list bob --since 2009-12-31 --name plan")
      == CommandResult { stdout: "1\t2009-12-31\t2586\twhole\tAnn <ann@example.org>\tPlan\n" }
  })
}

test "fetching writes nothing if nothing is chosen" with scenarios {
  with_budget_lost(() => {
    write_file("empty", "")
    expect run_command(each("fetch slim out some --subject budget", "fetch empty out some"))
      == CommandResult { exit_code: 2, stderr: "detacher: no message matches\n" }
    expect read_file("out") is none
  })
}

test "a message that an earlier release slimmed is fetched by its attachment's name"
    with scenarios {
  with_mailbox(slim_plan, () => {
    write_file("files/{plan_file}", plan_contents)
    expect run_command("fetch in out files --name plan.csv")
      == CommandResult { stdout: "Fetched 1 of 1 message.\nRestored 1 of 1 slim message.\n" }
    expect run_command("restore in all files").exit_code == 0
      and read_file("out") == read_file("all")
  })
}

type Position = Int where 1 <= it <= 6
type Ranges = List<(Position, Position)> where it.size <= 3

test "a fetched mailbox has each chosen message once and nothing else, however they're joined" (
  scraps: Scraps,
  ends: Ranges,
) with scenarios {
  set_time_limit(120s)
  mailbox = "no message's text\n" + text_of(:mail) + scraps.map(text_of).join("")
  ranges = ends.map(((a, b)) => (min(a, b), max(a, b)))
  var expected = List<u8>(), number = 0
  for line in mailbox.bytes.split_inclusive('\n') {
    if line.starts_with("From ") { number += 1 }
    if number > 0 and (ranges.is_empty() or ranges.any(range => range.0 <= number <= range.1)) {
      expected.extend(line)
    }
  }

  with_mailbox(mailbox, () => {
    expect run_command("detach in slim files --min-size 0").exit_code == 0
    filters = ranges.map(range => "--message {range.0}-{range.1}").join(" ")
    run = run_command("fetch slim out files {filters}")
    if expected.is_empty() {
      expect run.exit_code == 2 and read_file("out") is none
    } else {
      expect run.exit_code == 0 and read_file_bytes("out") == expected
    }
  })
}

test "whatever fails, the fetched mailbox is whole or missing" with scenarios {
  set_time_limit(120s)
  with_mailbox(archive().join(""), () => {
    expect run_command(detach_command).exit_code == 0
    simulate(() => { _ = run_command("fetch slim out files --person bob@") })
    if read_file("out") is some(fetched) { expect fetched == archive()[..3].join("") }
  })
}

test "detaching slims only the chosen messages, and checks every slim one" with scenarios {
  with_mailbox(archive().join(""), () => {
    expect run_command("detach in old files --min-size 1000 --before 2010-01-01") == CommandResult {
      stdout: """
        Messages                    6
          slimmed                   1
          signed or encrypted       1
          defective                 1
          not chosen                3
        Attachments moved           1
          stored as new files       1
        Original mailbox       19,119  bytes
        Slim mailbox           17,407  bytes
        Added to the folder     2,238  bytes
        Space saved              -526  bytes (-2%)

        """,
    }

    expect run_command("detach old again other --min-size 1000 --name budget") == CommandResult {
      exit_code: 1,
      stdout: """
        Messages                    6
          slimmed                   1
          not chosen                5
        Attachments moved           1
          stored as new files       1
        Original mailbox       17,407  bytes
        Slim mailbox           15,363  bytes
        Added to the folder     2,578  bytes
        Space saved              -534  bytes (-3%)

        """,
      stderr: "detacher: message 1 is already slim and can't be restored: \"{ledger_file("plan")}\" is missing\n",
    }

    for item in ["plan", "costs", "budget"] {
      expect (read_file("files/{ledger_file(item)}") is not none) == (item == "plan")
      expect (read_file("other/{ledger_file(item)}") is not none) == (item == "budget")
    }
  })
}

test "fetching and detaching choose what listing does, whatever the folder holds" with scenarios {
  set_time_limit(120s)
  with_mailbox(archive().join(""), () => {
    expect run_command(detach_command).exit_code == 0
    (filters, numbers) = each(choices)
    chosen = numbers.words().filter_map(word => word.to_int())
    wanted = chosen.map(number => copy archive()[number - 1]).join("")
    write_file("bare/readme", "")
    for (mailbox, folder) in [("in", "bare"), ("slim", "bare"), ("slim", "files")] {
      out = "{mailbox}-{folder}"
      _ = run_command("fetch {mailbox} {out} {folder} {filters}")
      _ = run_command("restore {out} {out}-whole files")
      expect read_file("{out}-whole") == if chosen.is_empty() { none } else { some(wanted) }
    }

    _ = run_command("detach in partly new --min-size 1000 {filters}")
    partly = read_file("partly") else panic("it was written")
    for at, mail in archive() {
      expect partly.contains(mail) == (at + 1 is 3 | 5 or not chosen.has(at + 1))
    }

    expect run_command("restore partly out new").exit_code == 0
      and read_file("out") == read_file("in")
    report = run_command("detach slim again bare {filters}").stdout.words().list().join(" ")
    expect report.contains("not chosen {6 - chosen.size} Attachments") == (chosen.size < 6)
  })
}

// Leaves `slim_thread` in "in", and its files in "files".
pub fn with_slim_thread(scene: fn()) {
  with_mailbox(slim_thread, () => {
    for name, contents in thread_files() { write_file("files/{name}", contents) }
    scene()
  })
}

test "every command works with short names, and needs no option" with scenarios {
  with_slim_thread(() => {
    expect run_command("list in files") == CommandResult {
      stdout: """
        1\t2010-01-04\t797\tslim\tann@example.org\tPlan
        1.1\tplan.csv\tplan.ec0c5ec6.csv
        2\t2010-01-05\t1312\tslim\tbob@example.org\tRe: Plan
        2.1\tcopy of plan.csv\tplan.ec0c5ec6.csv
        2.2\tplan.csv\tplan.789388e5.csv
        3\t2010-01-06\t740\tslim\tcat@example.org\tData
        3.1\t-\tattachment.d1a864c9
        4\t2011-03-01\t4366\twhole\tann@example.org\tBudget

        """,
    }

    expect run_command("restore in back files")
      == CommandResult { stdout: "Restored 3 of 3 slim messages.\n" }
    expect read_file("back") == whole_thread
    expect run_command("fetch in bob files --name copy")
      == CommandResult { stdout: "Fetched 1 of 4 messages.\nRestored 1 of 1 slim message.\n" }
    expect read_file("bob") == "From {whole_thread.split_text("\nFrom ").list()[1]}\n"
    expect run_command("detach in again files") == CommandResult {
      stdout: """
        Messages                    4
          with nothing to move      1
          already slim              3
        Attachments moved           0
        Original mailbox        7,219  bytes
        Slim mailbox            7,219  bytes
        Added to the folder         0  bytes
        Space saved                 0  bytes (0%)

        """,
    }
  })
}

test "new notes give the short names that their files already have" with scenarios {
  with_slim_thread(() => {
    write_file("whole", whole_thread)
    run = run_command("detach whole slim files --min-size 1000 --before 2011-01-01")
    expect run.exit_code == 0 and not run.stdout.contains("stored as new files")
    expect read_file("slim") == slim_thread
  })
}

pub const short_command = "detach in slim files --min-size 1000 --short-names"

// Returns the contents of each file in the folder, by its name.
pub fn folder_contents() -> Map<Text, Text> {
  var contents = Map<Text, Text>()
  main_host().edit_disk(disk => {
    for path, content in disk.files {
      if path.strip_prefix("files/") is some(name) { contents[name] = content.utf8_lossy() }
    }
  })

  contents
}

test "new files get short names when that's asked for" with scenarios {
  with_mailbox(whole_thread, () => {
    expect run_command("{short_command} --before 2011-01-01") == CommandResult {
      stdout: """
        Messages                    4
          slimmed                   3
          not chosen                1
        Attachments moved           4
          stored as new files       3
          repeats of those          1
        Original mailbox       19,893  bytes
        Slim mailbox            7,219  bytes
        Added to the folder     7,990  bytes
        Space saved             4,684  bytes (23%)

        """,
    }

    expect read_file("slim") == slim_thread
    expect folder_contents() == thread_files()
  })
}

test "a file that has a long name keeps it, and gets no short copy" with scenarios {
  with_mailbox(slim_plan, () => {
    write_file("files/{plan_file}", plan_contents)
    expect run_command("restore in whole files").exit_code == 0
    expect run_command("detach whole slim files --min-size 1000 --short-names").exit_code == 0
    expect read_file("slim") == slim_plan and folder_contents().keys() == [plan_file]
  })
}

test "of two files that would have the same short name, the later gets its long one"
    with scenarios {
  (first, second) = (sheet("a.csv", twins().0), sheet("a.csv", twins().1))
  mailbox = each(mail_with([first, second]), mail_with([first]) + mail_with([second]))
  with_mailbox(mailbox, () => {
    if each(false, true) {
      write_file("earlier", mail_with([first]))
      expect run_command("detach earlier old files --min-size 1000 --short-names").exit_code == 0
    }

    expect run_command(short_command).exit_code == 0
    long = Attachment("a.csv", twins().1.bytes).file_name
    expect folder_contents() == Map.of_pairs([("a.fd8f5df3.csv", twins().0), (long, twins().1)])
    expect run_command("list slim").stdout.contains("\ta.csv\t{long}\n")
    expect run_command("restore slim out files").exit_code == 0 and read_file("out") == mailbox
  })
}

// An attachment that is one of the twins, under one of two names.
data Twin { is_first: Bool, is_renamed: Bool, starts_message: Bool }

data TwinRun { files: Twins, is_short: Bool }
type Twins = List<Twin> where it.size <= 4
type TwinRuns = List<TwinRun> where it.size <= 3

fn Twin.content(self) -> Text {
  if @is_first { twins().0 } else { twins().1 }
}

fn Twin.stem(self) -> Text {
  if @is_renamed { "b" } else { "a" }
}

fn TwinRun.mailbox(self) -> Text {
  var mailbox = "", parts: List<Text> = [words]
  for twin in @files {
    if twin.starts_message { mailbox.add(mail_with(replace(edit parts, [words]))) }
    parts.push(sheet("{twin.stem()}.csv", twin.content()))
  }

  mailbox + mail_with(parts)
}

test "any mix of runs stores each file once, names it in its notes and can restore it" (
  runs: TwinRuns,
) with scenarios {
  set_time_limit(120s)
  with_mailbox("", () => {
    var names = Map<Text, Text>()  // by contents
    for at, run in runs {
      write_file("in{at}", run.mailbox())
      option = if run.is_short { "--short-names" } else { "" }
      expect run_command("detach in{at} slim{at} files --min-size 0 {option}").exit_code == 0

      for twin in run.files {
        short = "{twin.stem()}.fd8f5df3.csv"
        long = "{twin.stem()}.{codec.hex(sha256.sha256(twin.content()))}.csv"
        name = if run.is_short and not names.values().has(short) { short } else { long }
        if not names.has(twin.content()) { names[twin.content()] = name }
      }

      expect folder_contents()
        == Map.of_pairs(names.map((content, name) => (copy name, copy content)))
      slim = read_file("slim{at}") else panic("it was written")
      expect slim.lines().filter_map(line => line.cut_text("was moved to ").1?.trim_suffix("]"))
        == run.files.map(twin => names[twin.content()][..])
    }

    for at, run in runs {
      expect run_command("restore slim{at} out{at} files").exit_code == 0
      expect read_file("out{at}") == run.mailbox()
    }
  })
}

test "whatever fails, files that want the same short name are both kept, and each once"
    with scenarios {
  set_time_limit(120s)
  mailbox = mail_with([sheet("a.csv", twins().0), sheet("a.csv", twins().1)])
  with_mailbox(mailbox, () => {
    simulate(() => { _ = run_command(short_command) })
    if read_file("slim") is none { expect run_command(short_command).exit_code == 0 }
    power_loss()
    if read_file("slim") is none { expect run_command(short_command).exit_code == 0 }
    expect run_command("restore slim out files").exit_code == 0 and read_file("out") == mailbox
    expect folder_contents().count((name, _) => not name.starts_with(".")) == 2
  })
}

test "two runs at once can want the same short name" with scenarios {
  with_mailbox(mail_with([sheet("a.csv", twins().0)]), () => {
    write_file("other", mail_with([sheet("a.csv", twins().1)]))
    check_concurrent(short_command, "detach other other-slim files --min-size 1000 --short-names")
  })
}

const mark = "\u{feff}"

test "every command sees the message after a byte order mark" with scenarios {
  costs = mail_with([words, sheet("costs.csv", ledger("costs"))])
  with_mailbox(whole_plan + costs, () => {
    expect run_command(detach_command).exit_code == 0
    write_file("marked", mark + (read_file("slim") else panic("it was written")))
    expect run_command("restore marked back files")
      == CommandResult { stdout: "Restored 2 of 2 slim messages.\n" }
    expect read_file("back") == mark + whole_plan + costs
    expect run_command("list marked") == run_command("list slim")
    expect run_command("fetch marked first files --message 1").exit_code == 0
    expect read_file("first") == whole_plan

    remove_file("files/{plan_file}")
    again = run_command("detach marked again files")
    expect again.exit_code == 1 and read_file("again") == read_file("marked")
    expect again.stderr
      == "detacher: message 1 is already slim and can't be restored: \"{plan_file}\" is missing\n"
  })
}

// What an editor or an export may leave before the first message.
table Litter | text: Str {
  mark       | "\u{feff}"
  line_break | "\n"
  crlf       | "\r\n"
  spaces     | " \t"
  quote      | ">"
  zero       | "\u{0}"
  title      | "Exported mail\n"
}

type Preamble = List<Litter> where it.size <= 3

const preamble_warning = "detacher: the text before the first \"From \" line isn't a message\n"

test "whatever comes before a message, every command sees the message or warns" (start: Preamble)
    with scenarios {
  set_time_limit(120s)
  preamble = start.map(litter => litter.text).join("")
  text = preamble.trim_prefix(mark)
  is_seen = text.is_empty() or text.ends_with("\n")
  stderr = if is_seen and text.trim().is_empty() { "" } else { preamble_warning }
  with_mailbox(preamble + whole_plan + whole_plan, () => {
    for command in [detach_command, "restore slim back files", "fetch slim out files"] {
      run = run_command(command)
      expect run.exit_code == 0 and run.stderr == stderr
    }

    slim = slimming.slim(whole_plan, 0).message.utf8_lossy()
    expect read_file("slim") == preamble + (if is_seen { copy slim } else { whole_plan }) + slim
    expect read_file("back") == read_file("in")
    seen = if is_seen { 2 } else { 1 }
    expect read_file("out") == whole_plan.repeat(seen)
    listing = run_command("list in")
    expect listing.stdout.count("\n") == seen and listing.stderr == stderr
  })
}

test "a word that breaks Python's decoder counts as written, and stops no search" with scenarios {
  word = "=?iso-2022-jp-2?Q?=1B.J=1BNA?="
  from_line = "From ann@example.org Mon Jan  4 09:00:00 2010\n"
  mailbox = "{from_line}From: eve@example.org\nSubject: {word}\n\nHello\n\n"
    + "{from_line}From: bob@example.org\nSubject: Plan\n\nHello\n\n"
  with_mailbox(mailbox, () => {
    expect run_command("list in") == CommandResult {
      stdout: "1\t-\t115\twhole\teve@example.org\t{word}\n2\t-\t89\twhole\tbob@example.org\tPlan\n",
    }

    expect listed("in --person bob") == "2" and listed("in --subject 1bna") == "1"

    // The reader still fails on a part that has such a name.
    write_file("named", mail_with([sheet(word, ledger("plan"))]))
    expect run_command("list named --name 1bna").stdout.contains("\tdefective\t")
  })
}

test "a stray line hides none of the headers after it" with scenarios {
  mailbox = [
    ">From ann\nTo: bob@example.org\nSubject: Delivered twice",
    "Subject: Badly\nfolded over\n three lines\nTo: bob@example.org\nSubject: Second subject",
    "Comments : hi\nTo : bob@example.org\nSubject: Spaces",
    "Comments: hi\r\r\nTo: bob@example.org\nSubject: Two CRs",
    ">From ann\nTo: cat@example.org\nSubject: Only in the body\n\nTo: bob@example.org",
  ].map(lines => "From x\n{lines}\nFrom: ann\nDate: 1 Mar 2010 09:00 +0000\n\nHello\n\n")
  with_mailbox(mailbox.join(""), () => {
    expect run_command("list in --person bob --before 2011-01-01") == CommandResult {
      stdout: """
        1\t2010-03-01\t108\tdefective\tann\tDelivered twice
        2\t2010-03-01\t137\tdefective\tann\tBadly
        3\t2010-03-01\t104\tdefective\tann\tSpaces
        4\t2010-03-01\t105\twhole\tann\tTwo CRs

        """,
    }

    expect run_command("fetch in out . --person bob").exit_code == 0
    expect read_file("out") == mailbox[..4].join("")
  })
}

test "a stray line hides no attachment's name" with scenarios {
  with_mailbox(whole_plan.replace_first("\nMIME", "\n>From ann\nMIME"), () => {
    expect listed("in --name plan.csv") == "1"
  })
}

test "a letter and its separate mark count as the one accented letter, on both sides"
    with scenarios {
  (joined, apart) = each(
    ("Übersicht", "U\u{308}bersicht"),
    ("café", "cafe\u{301}"),
    ("việt", "vie\u{302}\u{323}t"),
    ("ᾴ", "α\u{345}\u{301}"),
  )
  bare =
    apart.chars.filter(char => char is not '\u{300}'..='\u{36f}').map(char => "{char}").join("")
  mailbox = [joined, apart, bare]
    .map(text => mail_with([sheet(text, ledger("plan"))], headers: "Subject: {text}\nCc: {text}"))
    .join("")
  with_mailbox(mailbox, () => {
    expect run_command(detach_command).exit_code == 0
    search = "{each("in", "slim")} {each("--name", "--subject", "--person")}"
    expect listed("{search} {joined}") == "1 2"
      and listed("{search} {apart.upper_ascii()}") == "1 2"
    expect listed("{search} {bare}") == "3"
    expect run_command("list slim --message 2").stdout.contains("\t{apart}\n2.1\t{apart}\t")
  })
}

pub fn ledger_file(item: Str) -> Text { Attachment("{item}.csv", ledger(item).bytes).file_name }
