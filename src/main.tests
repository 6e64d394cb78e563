// Sets up a simulated machine that has the real main and the real Python. The tests that run
// commands on it are in end_to_end/, with a file for each subject.
import server/scenarios {
  CommandResult, main_host, read_file, read_file_bytes, remove_file, run_command, write_file,
}
import ./attachment { Attachment }
import ./earlier { plan_contents, plan_file, slim_plan, slim_thread, thread_files, whole_plan }
import ./samples {
  Scraps, archive, ledger, mail_with, message, office, pdf_mail, sheet, text_of, words,
}
import ./slimming

// Leaves `office` in "in", and in "other" a message with its first file under another name.
pub fn with_office(scene: fn()) {
  (first, second) = (office(), pdf_mail("renamed.pdf", 10_000))
  scenarios.run(
    main,
    autostart: false,
    files: [("in", first.bytes), ("other", second.bytes)],
    scene,
  )
}

pub const detach_command = "detach in slim files --min-size 1000"

// Leaves `mailbox` in "in".
pub fn with_mailbox(mailbox: Str, scene: fn()) {
  scenarios.run(main, autostart: false, files: [("in", mailbox.bytes)], scene)
}

test "a list has a line for each message" with scenarios {
  with_mailbox(archive().join(""), () => {
    expect run_command("list in") == CommandResult {
      stdout: """
        1\t2009-12-31\t2586\twhole\tAnn <ann@example.org>\tPlan
        2\t2010-01-01\t5189\twhole\tJürgen <j@example.org>\tÜbersicht and costs
        3\t2009-06-15\t2702\tsigned\tBob <bob@example.org>\tAgreed
        4\t-\t3113\twhole\tcat@example.org\t-
        5\t2009-03-02\t2747\tdefective\tcat@example.org\tCut short
        6\t2011-04-05\t2776\twhole\tZoë <zoe@example.org>\tNew costs

        """,
    }
  })
}

test "a size leaves out just the blank line that ends the message" with scenarios {
  (ending, size) = each(("", 11), ("\n", 11), ("\r\n", 11), ("\n\n", 12), ("\r\n\n", 13))
  with_mailbox("From a\n\nHi\n{ending}".repeat(2), () => {
    expect run_command("list in").stdout == "1\t-\t{size}\twhole\t-\t-\n2\t-\t{size}\twhole\t-\t-\n"
  })
}

test "a message on which the reader fails is listed with its headers" with scenarios {
  mail = message("Content-ID: {"x".repeat(5001)}\n{words}")
  with_mailbox(mail, () => {
    expect run_command("list in")
      == CommandResult { stdout: "1\t-\t{mail.size}\tdefective\tann@example.org\tHi\n" }
  })
}

test "a slim message's notes are listed after it, unless they can't be read" with scenarios {
  with_mailbox(slim_plan.replace("Notes: 1", "Notes: 2") + slim_plan, () => {
    expect run_command("list in") == CommandResult {
      stdout: """
        1\t-\t897\tslim\toffice@example.org\tPlan
        2\t-\t897\tslim\toffice@example.org\tPlan
        2.1\tplan.csv\t{plan_file}

        """,
    }
  })
}

// Returns the numbers of the messages that `list` prints, as in "1 3".
pub fn listed(arguments: Str) -> Text {
  run = run_command("list {arguments}")
  expect run.exit_code == 0 and run.stderr == ""
  run.stdout.lines().map(line => line.cut('\t').0).filter(number => not number.has('.')).join(" ")
}

// Filters, and the numbers of the messages that they choose from `archive`.
const choices: List<(Text, Text)> = [
  ("", "1 2 3 4 5 6"),
  ("--message 4-9 --message 1 --message 5", "1 4 5 6"),
  ("--message 2-2 --message 06-99999999999999999999", "2 6"),
  ("--message 7 --message 99999999999999999999", ""),
  ("--since 2010-01-01", "2 6"),
  ("--before 2010-01-01", "1 3 5"),
  ("--since 2011-01-01 --since 2009-06-15 --before 2010-01-02 --before 2000-01-01", "1 2 3"),
  ("--since 2011-01-01 --before 2010-01-01", ""),
  ("--person BOB@", "1 2 3"),
  ("--person JÜRGEN --person zoË", "2 6"),
  ("--person 'org> bob'", ""),
  ("--subject 'übersicht AND costs' --subject -x", "2"),
  ("--subject ' c'", "2 6"),
  ("--subject budget", ""),
  ("--name plan", "1 3"),
  ("--name 'übersicht 2' --name BUDGET", "2 4"),
  ("--name f1314549 --name moved --name utf-8", ""),
  ("--name costs --person cat@ --message 3-6", "5"),
]

test "a message is chosen if it meets every kind of filter, by any of its values" with scenarios {
  with_mailbox(archive().join(""), () => {
    expect run_command(detach_command).exit_code == 0
    (filters, numbers) = each(choices)
    expect listed("in {filters}") == numbers and listed("slim {filters}") == numbers
  })
}

test "case is ignored where a letter has several forms" with scenarios {
  with_mailbox("From a\nSubject: Straße οδός\n\n", () => {
    expect listed("in --subject {each("STRASSE", "straße", "ΟΔΌΣ", "Σ")}") == "1"
  })
}

// Leaves the slim copy of `archive` in "slim", and all of its files but the budget in "some".
pub fn with_budget_lost(scene: fn()) {
  with_mailbox(archive().join(""), () => {
    expect run_command(detach_command).exit_code == 0
    for item in ["plan", "costs"] { write_file("some/{ledger_file(item)}", ledger(item)) }
    scene()
  })
}

test "fetching writes just the chosen messages, and needs only their files" with scenarios {
  with_budget_lost(() => {
    expect run_command("fetch slim bob some --person BOB@")
      == CommandResult { stdout: "Fetched 3 of 6 messages.\nRestored 2 of 2 slim messages.\n" }
    expect read_file("bob") == archive()[..3].join("")
    expect run_command("list bob --since 2009-12-31 --name plan")
      == CommandResult { stdout: "1\t2009-12-31\t2586\twhole\tAnn <ann@example.org>\tPlan\n" }
  })
}

test "fetching writes nothing if nothing is chosen" with scenarios {
  with_budget_lost(() => {
    write_file("empty", "")
    expect run_command(each("fetch slim out some --subject budget", "fetch empty out some"))
      == CommandResult { exit_code: 2, stderr: "detacher: no message matches\n" }
    expect read_file("out") is none
  })
}

test "a message that an earlier release slimmed is fetched by its attachment's name"
    with scenarios {
  with_mailbox(slim_plan, () => {
    write_file("files/{plan_file}", plan_contents)
    expect run_command("fetch in out files --name plan.csv")
      == CommandResult { stdout: "Fetched 1 of 1 message.\nRestored 1 of 1 slim message.\n" }
    expect run_command("restore in all files").exit_code == 0
      and read_file("out") == read_file("all")
  })
}

type Position = Int where 1 <= it <= 6
type Ranges = List<(Position, Position)> where it.size <= 3

test "a fetched mailbox has each chosen message once and nothing else, however they're joined" (
  scraps: Scraps,
  ends: Ranges,
) with scenarios {
  set_time_limit(120s)
  mailbox = "no message's text\n" + text_of(:mail) + scraps.map(text_of).join("")
  ranges = ends.map(((a, b)) => (min(a, b), max(a, b)))
  var expected = List<u8>(), number = 0
  for line in mailbox.bytes.split_inclusive('\n') {
    if line.starts_with("From ") { number += 1 }
    if number > 0 and (ranges.is_empty() or ranges.any(range => range.0 <= number <= range.1)) {
      expected.extend(line)
    }
  }

  with_mailbox(mailbox, () => {
    expect run_command("detach in slim files --min-size 0").exit_code == 0
    filters = ranges.map(range => "--message {range.0}-{range.1}").join(" ")
    run = run_command("fetch slim out files {filters}")
    if expected.is_empty() {
      expect run.exit_code == 2 and read_file("out") is none
    } else {
      expect run.exit_code == 0 and read_file_bytes("out") == expected
    }
  })
}

test "detaching slims only the chosen messages, and checks every slim one" with scenarios {
  with_mailbox(archive().join(""), () => {
    expect run_command("detach in old files --min-size 1000 --before 2010-01-01") == CommandResult {
      stdout: """
        Messages                    6
          slimmed                   1
          signed or encrypted       1
          defective                 1
          not chosen                3
        Attachments moved           1
          stored as new files       1
        Original mailbox       19,119  bytes
        Slim mailbox           17,407  bytes
        Added to the folder     2,238  bytes
        Space saved              -526  bytes (-2%)

        """,
    }

    expect run_command("detach old again other --min-size 1000 --name budget") == CommandResult {
      exit_code: 1,
      stdout: """
        Messages                    6
          slimmed                   1
          not chosen                5
        Attachments moved           1
          stored as new files       1
        Original mailbox       17,407  bytes
        Slim mailbox           15,363  bytes
        Added to the folder     2,578  bytes
        Space saved              -534  bytes (-3%)

        """,
      stderr: "detacher: message 1 is already slim and can't be restored: \"{ledger_file("plan")}\" is missing\n",
    }

    for item in ["plan", "costs", "budget"] {
      expect (read_file("files/{ledger_file(item)}") is not none) == (item == "plan")
      expect (read_file("other/{ledger_file(item)}") is not none) == (item == "budget")
    }
  })
}

test "fetching and detaching choose what listing does, whatever the folder holds" with scenarios {
  set_time_limit(120s)
  with_mailbox(archive().join(""), () => {
    expect run_command(detach_command).exit_code == 0
    (filters, numbers) = each(choices)
    chosen = numbers.words().filter_map(word => word.to_int())
    wanted = chosen.map(number => copy archive()[number - 1]).join("")
    write_file("bare/readme", "")
    for (mailbox, folder) in [("in", "bare"), ("slim", "bare"), ("slim", "files")] {
      out = "{mailbox}-{folder}"
      _ = run_command("fetch {mailbox} {out} {folder} {filters}")
      _ = run_command("restore {out} {out}-whole files")
      expect read_file("{out}-whole") == if chosen.is_empty() { none } else { some(wanted) }
    }

    _ = run_command("detach in partly new --min-size 1000 {filters}")
    partly = read_file("partly") else panic("it was written")
    for at, mail in archive() {
      expect partly.contains(mail) == (at + 1 is 3 | 5 or not chosen.has(at + 1))
    }

    expect run_command("restore partly out new").exit_code == 0
      and read_file("out") == read_file("in")
    report = run_command("detach slim again bare {filters}").stdout.words().list().join(" ")
    expect report.contains("not chosen {6 - chosen.size} Attachments") == (chosen.size < 6)
  })
}

// Leaves `slim_thread` in "in", and its files in "files".
pub fn with_slim_thread(scene: fn()) {
  with_mailbox(slim_thread, () => {
    for name, contents in thread_files() { write_file("files/{name}", contents) }
    scene()
  })
}

pub const short_command = "detach in slim files --min-size 1000 --short-names"

// Returns the contents of each file in the folder, by its name.
pub fn folder_contents() -> Map<Text, Text> {
  var contents = Map<Text, Text>()
  main_host().edit_disk(disk => {
    for path, content in disk.files {
      if path.strip_prefix("files/") is some(name) { contents[name] = content.utf8_lossy() }
    }
  })

  contents
}

const mark = "\u{feff}"

test "every command sees the message after a byte order mark" with scenarios {
  costs = mail_with([words, sheet("costs.csv", ledger("costs"))])
  with_mailbox(whole_plan + costs, () => {
    expect run_command(detach_command).exit_code == 0
    write_file("marked", mark + (read_file("slim") else panic("it was written")))
    expect run_command("restore marked back files")
      == CommandResult { stdout: "Restored 2 of 2 slim messages.\n" }
    expect read_file("back") == mark + whole_plan + costs
    expect run_command("list marked") == run_command("list slim")
    expect run_command("fetch marked first files --message 1").exit_code == 0
    expect read_file("first") == whole_plan

    remove_file("files/{plan_file}")
    again = run_command("detach marked again files")
    expect again.exit_code == 1 and read_file("again") == read_file("marked")
    expect again.stderr
      == "detacher: message 1 is already slim and can't be restored: \"{plan_file}\" is missing\n"
  })
}

// What an editor or an export may leave before the first message.
table Litter | text: Str {
  mark       | "\u{feff}"
  line_break | "\n"
  crlf       | "\r\n"
  spaces     | " \t"
  quote      | ">"
  zero       | "\u{0}"
  title      | "Exported mail\n"
}

type Preamble = List<Litter> where it.size <= 3

const preamble_warning = "detacher: the text before the first \"From \" line isn't a message\n"

test "whatever comes before a message, every command sees the message or warns" (start: Preamble)
    with scenarios {
  set_time_limit(120s)
  preamble = start.map(litter => litter.text).join("")
  text = preamble.trim_prefix(mark)
  is_seen = text.is_empty() or text.ends_with("\n")
  stderr = if is_seen and text.trim().is_empty() { "" } else { preamble_warning }
  with_mailbox(preamble + whole_plan + whole_plan, () => {
    for command in [detach_command, "restore slim back files", "fetch slim out files"] {
      run = run_command(command)
      expect run.exit_code == 0 and run.stderr == stderr
    }

    slim = slimming.slim(whole_plan, 0).message.utf8_lossy()
    expect read_file("slim") == preamble + (if is_seen { copy slim } else { whole_plan }) + slim
    expect read_file("back") == read_file("in")
    seen = if is_seen { 2 } else { 1 }
    expect read_file("out") == whole_plan.repeat(seen)
    listing = run_command("list in")
    expect listing.stdout.count("\n") == seen and listing.stderr == stderr
  })
}

test "a word that breaks Python's decoder counts as written, and stops no search" with scenarios {
  word = "=?iso-2022-jp-2?Q?=1B.J=1BNA?="
  from_line = "From ann@example.org Mon Jan  4 09:00:00 2010\n"
  mailbox = "{from_line}From: eve@example.org\nSubject: {word}\n\nHello\n\n"
    + "{from_line}From: bob@example.org\nSubject: Plan\n\nHello\n\n"
  with_mailbox(mailbox, () => {
    expect run_command("list in") == CommandResult {
      stdout: "1\t-\t115\twhole\teve@example.org\t{word}\n2\t-\t89\twhole\tbob@example.org\tPlan\n",
    }

    expect listed("in --person bob") == "2" and listed("in --subject 1bna") == "1"

    // The reader still fails on a part that has such a name.
    write_file("named", mail_with([sheet(word, ledger("plan"))]))
    expect run_command("list named --name 1bna").stdout.contains("\tdefective\t")
  })
}

test "a stray line hides none of the headers after it" with scenarios {
  mailbox = [
    ">From ann\nTo: bob@example.org\nSubject: Delivered twice",
    "Subject: Badly\nfolded over\n three lines\nTo: bob@example.org\nSubject: Second subject",
    "Comments : hi\nTo : bob@example.org\nSubject: Spaces",
    "Comments: hi\r\r\nTo: bob@example.org\nSubject: Two CRs",
    ">From ann\nTo: cat@example.org\nSubject: Only in the body\n\nTo: bob@example.org",
  ].map(lines => "From x\n{lines}\nFrom: ann\nDate: 1 Mar 2010 09:00 +0000\n\nHello\n\n")
  with_mailbox(mailbox.join(""), () => {
    expect run_command("list in --person bob --before 2011-01-01") == CommandResult {
      stdout: """
        1\t2010-03-01\t108\tdefective\tann\tDelivered twice
        2\t2010-03-01\t137\tdefective\tann\tBadly
        3\t2010-03-01\t104\tdefective\tann\tSpaces
        4\t2010-03-01\t105\twhole\tann\tTwo CRs

        """,
    }

    expect run_command("fetch in out . --person bob").exit_code == 0
    expect read_file("out") == mailbox[..4].join("")
  })
}

test "a stray line hides no attachment's name" with scenarios {
  with_mailbox(whole_plan.replace_first("\nMIME", "\n>From ann\nMIME"), () => {
    expect listed("in --name plan.csv") == "1"
  })
}

test "a letter and its separate mark count as the one accented letter, on both sides"
    with scenarios {
  (joined, apart) = each(
    ("Übersicht", "U\u{308}bersicht"),
    ("café", "cafe\u{301}"),
    ("việt", "vie\u{302}\u{323}t"),
    ("ᾴ", "α\u{345}\u{301}"),
  )
  bare =
    apart.chars.filter(char => char is not '\u{300}'..='\u{36f}').map(char => "{char}").join("")
  mailbox = [joined, apart, bare]
    .map(text => mail_with([sheet(text, ledger("plan"))], headers: "Subject: {text}\nCc: {text}"))
    .join("")
  with_mailbox(mailbox, () => {
    expect run_command(detach_command).exit_code == 0
    search = "{each("in", "slim")} {each("--name", "--subject", "--person")}"
    expect listed("{search} {joined}") == "1 2"
      and listed("{search} {apart.upper_ascii()}") == "1 2"
    expect listed("{search} {bare}") == "3"
    expect run_command("list slim --message 2").stdout.contains("\t{apart}\n2.1\t{apart}\t")
  })
}

pub fn ledger_file(item: Str) -> Text { Attachment("{item}.csv", ledger(item).bytes).file_name }
