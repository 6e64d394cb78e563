// Files that are missing or altered, and the user's own that look like them (rules 5 and 7 in
// NOTES.md).
import server/scenarios { CommandResult, read_file, remove_file, run_command, write_file }
import /src/attachment { Attachment }
import /src/earlier { plan_contents, plan_file, slim_plan, thread_files, whole_plan, whole_thread }
import /src/main {
  detach_command, folder_contents, ledger_file, listed, short_command, with_budget_lost,
  with_mailbox, with_office, with_slim_thread,
}
import /src/samples { archive, mail_with, message, noise, office, sheet, signed_mail, twins, words }
import /src/slimming

test "a missing or altered file holds up only its own messages, until it's found" with scenarios {
  with_office(() => {
    expect run_command("detach in slim files").exit_code == 0
    (kept, lost) = (Attachment("plan.pdf", noise(10_000)), Attachment("plan.pdf", noise(11_000)))
    write_file("copies/{kept.file_name}", kept.content)
    fault = each("is missing", "has been altered")
    if fault == "has been altered" { write_file("copies/{lost.file_name}", "edited") }

    expect run_command("restore slim partly copies") == CommandResult {
      exit_code: 1,
      stdout: "Restored 2 of 3 slim messages.\n",
      stderr: "detacher: message 6 wasn't restored: \"{lost.file_name}\" {fault}\n",
    }

    expect run_command("restore partly out files")
      == CommandResult { stdout: "Restored 1 of 1 slim message.\n" }
    expect read_file("out") == office()
  })
}

const slim_plan_report = """
  Messages               1
    already slim         1
  Attachments moved      0
  Original mailbox     898  bytes
  Slim mailbox         898  bytes
  Added to the folder    0  bytes
  Space saved            0  bytes (0%)

  """

test "an already slim message is reported if its file is missing or altered" with scenarios {
  with_mailbox(slim_plan, () => {
    write_file("old/{plan_file}", plan_contents)
    fault = each("is missing", "has been altered")
    if fault == "has been altered" { write_file("files/{plan_file}", "changed\n") }

    expect run_command(detach_command) == CommandResult {
      exit_code: 1,
      stdout: slim_plan_report,
      stderr: "detacher: message 1 is already slim and can't be restored: \"{plan_file}\" {fault}\n",
    }

    expect read_file("slim") == slim_plan
    expect run_command("restore slim out old")
      == CommandResult { stdout: "Restored 1 of 1 slim message.\n" }
  })
}

test "a missing or altered file is reported by its short name" with scenarios {
  with_slim_thread(() => {
    path = "files/plan.789388e5.csv"
    fault = each("is missing", "has been altered")
    if fault == "is missing" {
      remove_file(path)
    } else {
      write_file(path, thread_files()["plan.789388e5.csv"] + "200,added,0\n")
    }

    reason = "\"plan.789388e5.csv\" {fault}\n"
    expect run_command("restore in back files") == CommandResult {
      exit_code: 1,
      stdout: "Restored 2 of 3 slim messages.\n",
      stderr: "detacher: message 2 wasn't restored: {reason}",
    }

    expect run_command("list in files").stderr == "detacher: message 2 can't be restored: {reason}"
    expect run_command("detach in again files").stderr
      == "detacher: message 2 is already slim and can't be restored: {reason}"
  })
}

test "a file with the same eight digits is never restored in place of a lost one" with scenarios {
  mailbox = mail_with([sheet("a.csv", twins().0)]) + mail_with([sheet("b.csv", twins().1)])
  with_mailbox(mailbox, () => {
    expect run_command(short_command).exit_code == 0
    expect folder_contents().keys().sorted() == ["a.fd8f5df3.csv", "b.fd8f5df3.csv"]
    fault = each("is missing", "has been altered")
    remove_file("files/a.fd8f5df3.csv")
    if fault == "has been altered" { write_file("files/a.fd8f5df3.csv", twins().1) }
    expect run_command("restore slim out files") == CommandResult {
      exit_code: 1,
      stdout: "Restored 1 of 2 slim messages.\n",
      stderr: "detacher: message 1 wasn't restored: \"a.fd8f5df3.csv\" {fault}\n",
    }
  })
}

test "listing checks only the chosen messages, and finds a name whose file is lost" with scenarios {
  with_budget_lost(() => {
    expect run_command("list slim some --name 'übersicht 2' --name BUDGET") == CommandResult {
      exit_code: 1,
      stdout: """
        2\t2010-01-01\t1588\tslim\tJürgen <j@example.org>\tÜbersicht and costs
        2.1\tÜbersicht 2010.csv\t{ledger_file("plan")}
        2.2\tcosts.csv\t{ledger_file("costs")}
        4\t-\t1069\tslim\tcat@example.org\t-
        4.1\tbudget.csv\t{ledger_file("budget")}

        """,
      stderr: "detacher: message 4 can't be restored: \"{ledger_file("budget")}\" is missing\n",
    }

    expect listed("slim some --name costs") == "2 5 6"
    expect run_command("list slim some --subject budget") == CommandResult {}
  })
}

test "a fetched message that can't be restored stays slim, and is named by its old number"
    with scenarios {
  with_budget_lost(() => {
    expect run_command("fetch slim out some --message 4-9 --message 1 --message 5")
      == CommandResult {
        exit_code: 1,
        stdout: "Fetched 4 of 6 messages.\nRestored 2 of 3 slim messages.\n",
        stderr: "detacher: message 4 wasn't restored: \"{ledger_file("budget")}\" is missing\n",
      }

    mail = archive()
    still_slim = slimming.slim(mail[3], 1000).message.utf8_lossy()
    expect read_file("out") == mail[0] + still_slim + mail[4] + mail[5]
  })
}

test "detaching stops at an altered file, and writes no mailbox" with scenarios {
  with_office(() => {
    path = "files/{Attachment("plan.pdf", noise(11_000)).file_name}"
    write_file(path, "edited")
    expect run_command("detach in slim files") == CommandResult {
      exit_code: 2,
      stderr: "detacher: \"{path}\" has been altered, so move it out of the folder and try again\n",
    }

    expect read_file("slim") is none and read_file(path) == "edited"
  })
}

test "detaching stops at an altered file with a short name only if it needs that name"
    with scenarios {
  with_slim_thread(() => {
    write_file("whole", whole_thread)
    path = "files/plan.789388e5.csv"
    write_file(path, "edited")
    expect run_command("detach whole slim files --min-size 1000 --short-names") == CommandResult {
      exit_code: 2,
      stderr: "detacher: {path} has been altered, so move it out of the folder and try again\n",
    }

    expect read_file("slim") is none and read_file(path) == "edited"
    expect run_command("detach whole slim files --min-size 1000").exit_code == 0
    expect run_command("restore in back files").exit_code == 0 and read_file(path) == "edited"
  })
}

test "asking for short names stops at an altered copy, unless it has another stem" with scenarios {
  with_mailbox(whole_plan, () => {
    name = "{each("plan", "renamed")}.57f2afea.csv"
    write_file("files/{name}", "edited")
    if name.starts_with("renamed") {
      expect run_command(short_command).exit_code == 0
      expect folder_contents()
        == Map.of_pairs([(name, "edited"), ("plan.57f2afea.csv", plan_contents)])
      return
    }

    expect run_command(short_command) == CommandResult {
      exit_code: 2,
      stderr: "detacher: files/{name} has been altered, so move it out of the folder and try again\n",
    }

    expect read_file("slim") is none and folder_contents() == Map.of_pairs([(name, "edited")])
  })
}

test "the user's own files in the folder are left alone, and hold nothing up" with scenarios {
  with_office(() => {
    expect run_command("detach in slim files").exit_code == 0
    plan = Attachment("plan.pdf", noise(10_000)).file_name
    mine = ["notes.txt", "~${plan}", "{plan}.txt", "{plan}_pages/1.png"]
    for name in mine { write_file("files/{name}", "my own") }

    expect run_command("restore slim out files").exit_code == 0 and read_file("out") == office()
    expect run_command("detach in again files").stdout.contains("already in the folder")
    expect read_file("again") == read_file("slim")
    expect mine.all(name => read_file("files/{name}") == "my own")
  })
}

test "a new note names an intact copy, where the file itself has been edited" with scenarios {
  with_mailbox(whole_plan, () => {
    copy_name = plan_file.replace("plan", "copy")
    before = Map.of_pairs([(copy plan_file, copy "edited"), (copy copy_name, copy plan_contents)])
    for name, text in before { write_file("files/{name}", text) }

    run = run_command(detach_command)
    expect run.exit_code == 0 and run.stdout.contains("already in the folder")
    expect read_file("slim")?.contains("was moved to {copy_name}]") == true
    expect folder_contents() == before
  })
}

test "a lost file is missing and is stored again, though the user's own is named after it"
    with scenarios {
  with_mailbox(whole_plan, () => {
    expect run_command(detach_command).exit_code == 0
    remove_file("files/{plan_file}")
    write_file("files/{plan_file}.txt", "My own remarks\n")
    expect run_command("restore slim back files") == CommandResult {
      exit_code: 1,
      stdout: "Restored 0 of 1 slim message.\n",
      stderr: "detacher: message 1 wasn't restored: \"{plan_file}\" is missing\n",
    }

    again = run_command("detach in again files --min-size 1000")
    expect again.exit_code == 0 and again.stdout.contains("stored as new files")
    expect read_file("again") == read_file("slim")
      and read_file("files/{plan_file}") == plan_contents
    expect read_file("files/{plan_file}.txt") == "My own remarks\n"
  })
}

// The two files of `twins`, which have the same eight digits.
type Sheet = first | second

fn Sheet.rows(self) -> Text {
  if self is :first { twins().0 } else { twins().1 }
}

fn Sheet.part(self) -> Text { sheet("{@name}.csv", @rows()) }

// What the folder has under a name that stands for a sheet.
type Holding = absent | intact | edited | twin

fn Holding.contents(self, file: Sheet) -> Text? {
  match self {
    :absent => none
    :intact => file.rows()
    :edited => "edited"
    :twin => if file is :first { Sheet.second.rows() } else { Sheet.first.rows() }
  }
}

test "only the very name that a note gives or a new file needs is called altered" (
  copies: [Holding; 5],
  is_short: Bool,
) with scenarios {
  set_time_limit(120s)
  (content, twin) = twins()
  (long, short) = (Attachment("a.csv", content.bytes).file_name, copy "a.fd8f5df3.csv")
  var before = Map<Text, Text>(), intact_names = List<Text>()
  for at, name in [copy long, copy short, "{long}.txt", "~${long}", "mine.fd8f5df3.txt"] {
    if copies[at].contents(:first) is some(text) { before[name] = text }
    if copies[at] is :intact { intact_names.push(name) }
  }

  mailbox = mail_with([sheet("a.csv", content)])
  options = if is_short { "--min-size 0 --short-names" } else { "--min-size 0" }
  with_mailbox(mailbox, () => {
    expect run_command("detach in slim elsewhere {options}").exit_code == 0
    write_file("files/readme", "")
    before["readme"] = ""
    for name, text in before { write_file("files/{name}", text) }

    noted = if is_short { copy short } else { copy long }
    fault = if before.has(noted) { "has been altered" } else { "is missing" }
    complaint = run_command("restore slim back files").stderr.replace("\"", "")
    expect complaint
      == if intact_names.is_empty() {
        "detacher: message 1 wasn't restored: {noted} {fault}\n"
      } else {
        ""
      }

    needed = if is_short and before.get(short) != twin { copy short } else { copy long }
    run = run_command("detach in again files {options}")
    if intact_names.is_empty() and before.has(needed) {
      expect run.exit_code == 2 and read_file("again") is none and folder_contents() == before
      expect run.stderr.replace("\"", "").starts_with("detacher: files/{needed} has been altered")
      return
    }

    var after = copy before
    if intact_names.is_empty() { after[needed] = content }
    expect run.exit_code == 0 and folder_contents() == after
    stored =
      run_command("list again").stdout.trim_end().cut_last('\t').1 else panic("it has a note")
    expect after.get(stored) == content
    expect run_command("restore again out files").exit_code == 0 and read_file("out") == mailbox
  })
}

// `holdings` is for the sheet's own name, and then for that of a copy that the user made.
fn fill_folder(file: Sheet, holdings: [Holding; 2]) {
  name = Attachment("{file.name}.csv", file.rows().bytes).file_name
  for at, path in ["files/{name}", "files/my-{name}"] {
    if holdings[at].contents(file) is some(text) { write_file(path, text) }
  }
}

type Letter =
  | fresh(Sheet)
  | slim(Sheet, Sheet)
  | wrong_recipe(Sheet)
  | hides_another(Sheet)
  | posing
  | signed

type Letters = List<Letter> where it.size <= 6

fn slim_mail(files: [Sheet]) -> Text {
  slimming.slim(mail_with(files.map(file => file.part())), 0).message.utf8_lossy()
}

fn mail_of(letter: Letter) -> Text {
  match letter {
    :fresh(file) => mail_with([file.part()])
    :slim(one, other) => slim_mail([one, other])
    :wrong_recipe(file) => {
      slim = slim_mail([file])
      start = slim.find_bytes("X-Detacher-Recipe:") else panic("it has a note")
      slim[..start + 40] + "AAAA" + slim[start + 44..]  // This is in the checksum of the body.
    }
    :hides_another(file) => slim_mail([file]) + "X-Detacher-Was-From boss\n\n"
    :posing => message("X-Detacher-Notes: 1\n{words}")
    :signed => signed_mail()
  }
}

test "detaching reports just the messages that restoring then refuses" (
  letters: Letters,
  holdings: [[Holding; 2]; 2],
) with scenarios {
  set_time_limit(120s)
  with_mailbox(letters.map(mail_of).join(""), () => {
    for file in Sheet.all { fill_folder(file, holdings[Int(file)]) }

    detached = run_command(detach_command)
    is_altered = holdings.map(held => held[0] is :edited | :twin and held[1] is not :intact)
    if letters.any(letter => letter is :fresh(file) and is_altered[Int(file)]) {
      expect detached.exit_code == 2 and read_file("slim") is none
      return
    }

    restored = run_command("restore slim out files")
    expect detached.exit_code == restored.exit_code
    expect detached.stderr
      == restored.stderr.replace("wasn't restored", "is already slim and can't be restored")
    slim = read_file("slim") else panic("it was written")
    expect letters.all(letter => letter is :fresh(_) or slim.contains(mail_of(letter)))
  })
}

test "listing with a folder reports just the messages that restoring refuses" (
  letters: Letters,
  holdings: [[Holding; 2]; 2],
) with scenarios {
  set_time_limit(120s)
  with_mailbox(letters.map(mail_of).join(""), () => {
    write_file("files/readme", "")
    for file in Sheet.all { fill_folder(file, holdings[Int(file)]) }

    restored = run_command("restore in out files")
    expect run_command("list in files") == CommandResult {
      exit_code: restored.exit_code,
      stdout: run_command("list in").stdout,
      stderr: restored.stderr.replace("wasn't restored", "can't be restored"),
    }
  })
}
