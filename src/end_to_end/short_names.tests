// Names with eight digits, and storing each file once whatever its name (rules 4 and 10 in
// NOTES.md).
import codec
import sha256
import server/scenarios { CommandResult, read_file, run_command, write_file }
import /src/attachment { Attachment }
import /src/earlier { plan_contents, plan_file, slim_plan, slim_thread, thread_files, whole_thread }
import /src/main { folder_contents, short_command, with_mailbox, with_slim_thread }
import /src/samples { mail_with, sheet, twins, words }

test "new files get short names when that's asked for" with scenarios {
  with_mailbox(whole_thread, () => {
    expect run_command("{short_command} --before 2011-01-01") == CommandResult {
      stdout: """
        Messages                    4
          slimmed                   3
          not chosen                1
        Attachments moved           4
          stored as new files       3
          repeats of those          1
        Original mailbox       19,893  bytes
        Slim mailbox            7,219  bytes
        Added to the folder     7,990  bytes
        Space saved             4,684  bytes (23%)

        """,
    }

    expect read_file("slim") == slim_thread
    expect folder_contents() == thread_files()
  })
}

test "every command works with short names, and needs no option" with scenarios {
  with_slim_thread(() => {
    expect run_command("list in files") == CommandResult {
      stdout: """
        1\t2010-01-04\t797\tslim\tann@example.org\tPlan
        1.1\tplan.csv\tplan.ec0c5ec6.csv
        2\t2010-01-05\t1312\tslim\tbob@example.org\tRe: Plan
        2.1\tcopy of plan.csv\tplan.ec0c5ec6.csv
        2.2\tplan.csv\tplan.789388e5.csv
        3\t2010-01-06\t740\tslim\tcat@example.org\tData
        3.1\t-\tattachment.d1a864c9
        4\t2011-03-01\t4366\twhole\tann@example.org\tBudget

        """,
    }

    expect run_command("restore in back files")
      == CommandResult { stdout: "Restored 3 of 3 slim messages.\n" }
    expect read_file("back") == whole_thread
    expect run_command("fetch in bob files --name copy")
      == CommandResult { stdout: "Fetched 1 of 4 messages.\nRestored 1 of 1 slim message.\n" }
    expect read_file("bob") == "From {whole_thread.split_text("\nFrom ").list()[1]}\n"
    expect run_command("detach in again files") == CommandResult {
      stdout: """
        Messages                    4
          with nothing to move      1
          already slim              3
        Attachments moved           0
        Original mailbox        7,219  bytes
        Slim mailbox            7,219  bytes
        Added to the folder         0  bytes
        Space saved                 0  bytes (0%)

        """,
    }
  })
}

test "new notes give the short names that their files already have" with scenarios {
  with_slim_thread(() => {
    write_file("whole", whole_thread)
    run = run_command("detach whole slim files --min-size 1000 --before 2011-01-01")
    expect run.exit_code == 0 and not run.stdout.contains("stored as new files")
    expect read_file("slim") == slim_thread
  })
}

test "a file that has a long name keeps it, and gets no short copy" with scenarios {
  with_mailbox(slim_plan, () => {
    write_file("files/{plan_file}", plan_contents)
    expect run_command("restore in whole files").exit_code == 0
    expect run_command("detach whole slim files --min-size 1000 --short-names").exit_code == 0
    expect read_file("slim") == slim_plan and folder_contents().keys() == [plan_file]
  })
}

test "of two files that would have the same short name, the later gets its long one"
    with scenarios {
  (first, second) = (sheet("a.csv", twins().0), sheet("a.csv", twins().1))
  mailbox = each(mail_with([first, second]), mail_with([first]) + mail_with([second]))
  with_mailbox(mailbox, () => {
    if each(false, true) {
      write_file("earlier", mail_with([first]))
      expect run_command("detach earlier old files --min-size 1000 --short-names").exit_code == 0
    }

    expect run_command(short_command).exit_code == 0
    long = Attachment("a.csv", twins().1.bytes).file_name
    expect folder_contents() == Map.of_pairs([("a.fd8f5df3.csv", twins().0), (long, twins().1)])
    expect run_command("list slim").stdout.contains("\ta.csv\t{long}\n")
    expect run_command("restore slim out files").exit_code == 0 and read_file("out") == mailbox
  })
}

// An attachment that is one of the twins, under one of two names.
data Twin { is_first: Bool, is_renamed: Bool, starts_message: Bool }

data TwinRun { files: Twins, is_short: Bool }
type Twins = List<Twin> where it.size <= 4
type TwinRuns = List<TwinRun> where it.size <= 3

fn Twin.content(self) -> Text {
  if @is_first { twins().0 } else { twins().1 }
}

fn Twin.stem(self) -> Text {
  if @is_renamed { "b" } else { "a" }
}

fn TwinRun.mailbox(self) -> Text {
  var mailbox = "", parts: List<Text> = [words]
  for twin in @files {
    if twin.starts_message { mailbox.add(mail_with(replace(edit parts, [words]))) }
    parts.push(sheet("{twin.stem()}.csv", twin.content()))
  }

  mailbox + mail_with(parts)
}

test "any mix of runs stores each file once, names it in its notes and can restore it" (
  runs: TwinRuns,
) with scenarios {
  set_time_limit(120s)
  with_mailbox("", () => {
    var names = Map<Text, Text>()  // by contents
    for at, run in runs {
      write_file("in{at}", run.mailbox())
      option = if run.is_short { "--short-names" } else { "" }
      expect run_command("detach in{at} slim{at} files --min-size 0 {option}").exit_code == 0

      for twin in run.files {
        short = "{twin.stem()}.fd8f5df3.csv"
        long = "{twin.stem()}.{codec.hex(sha256.sha256(twin.content()))}.csv"
        name = if run.is_short and not names.values().has(short) { short } else { long }
        if not names.has(twin.content()) { names[twin.content()] = name }
      }

      expect folder_contents()
        == Map.of_pairs(names.map((content, name) => (copy name, copy content)))
      slim = read_file("slim{at}") else panic("it was written")
      expect slim.lines().filter_map(line => line.cut_text("was moved to ").1?.trim_suffix("]"))
        == run.files.map(twin => names[twin.content()][..])
    }

    for at, run in runs {
      expect run_command("restore slim{at} out{at} files").exit_code == 0
      expect read_file("out{at}") == run.mailbox()
    }
  })
}
