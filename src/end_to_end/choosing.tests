// The filters choose the same messages for every command, whatever their headers (rule 8 in
// NOTES.md).
import server/scenarios { CommandResult, read_file, run_command, write_file }
import /src/earlier { whole_plan }
import /src/main { detach_command, ledger_file, listed, with_mailbox }
import /src/samples { archive, ledger, mail_with, message, sheet }

// Filters, and the numbers of the messages that they choose from `archive`.
const choices: List<(Text, Text)> = [
  ("", "1 2 3 4 5 6"),
  ("--message 4-9 --message 1 --message 5", "1 4 5 6"),
  ("--message 2-2 --message 06-99999999999999999999", "2 6"),
  ("--message 7 --message 99999999999999999999", ""),
  ("--since 2010-01-01", "2 6"),
  ("--before 2010-01-01", "1 3 5"),
  ("--since 2011-01-01 --since 2009-06-15 --before 2010-01-02 --before 2000-01-01", "1 2 3"),
  ("--since 2011-01-01 --before 2010-01-01", ""),
  ("--person BOB@", "1 2 3"),
  ("--person JÜRGEN --person zoË", "2 6"),
  ("--person 'org> bob'", ""),
  ("--subject 'übersicht AND costs' --subject -x", "2"),
  ("--subject ' c'", "2 6"),
  ("--subject budget", ""),
  ("--name plan", "1 3"),
  ("--name 'übersicht 2' --name BUDGET", "2 4"),
  ("--name f1314549 --name moved --name utf-8", ""),
  ("--name costs --person cat@ --message 3-6", "5"),
]

test "a message is chosen if it meets every kind of filter, by any of its values" with scenarios {
  with_mailbox(archive().join(""), () => {
    expect run_command(detach_command).exit_code == 0
    (filters, numbers) = each(choices)
    expect listed("in {filters}") == numbers and listed("slim {filters}") == numbers
  })
}

test "fetching and detaching choose what listing does, whatever the folder holds" with scenarios {
  set_time_limit(120s)
  with_mailbox(archive().join(""), () => {
    expect run_command(detach_command).exit_code == 0
    (filters, numbers) = each(choices)
    chosen = numbers.words().filter_map(word => word.to_int())
    wanted = chosen.map(number => copy archive()[number - 1]).join("")
    write_file("bare/readme", "")
    for (mailbox, folder) in [("in", "bare"), ("slim", "bare"), ("slim", "files")] {
      out = "{mailbox}-{folder}"
      _ = run_command("fetch {mailbox} {out} {folder} {filters}")
      _ = run_command("restore {out} {out}-whole files")
      expect read_file("{out}-whole") == if chosen.is_empty() { none } else { some(wanted) }
    }

    _ = run_command("detach in partly new --min-size 1000 {filters}")
    partly = read_file("partly") else panic("it was written")
    for at, mail in archive() {
      expect partly.contains(mail) == (at + 1 is 3 | 5 or not chosen.has(at + 1))
    }

    expect run_command("restore partly out new").exit_code == 0
      and read_file("out") == read_file("in")
    report = run_command("detach slim again bare {filters}").stdout.words().list().join(" ")
    expect report.contains("not chosen {6 - chosen.size} Attachments") == (chosen.size < 6)
  })
}

test "detaching slims only the chosen messages, and checks every slim one" with scenarios {
  with_mailbox(archive().join(""), () => {
    expect run_command("detach in old files --min-size 1000 --before 2010-01-01") == CommandResult {
      stdout: """
        Messages                    6
          slimmed                   1
          signed or encrypted       1
          defective                 1
          not chosen                3
        Attachments moved           1
          stored as new files       1
        Original mailbox       19,119  bytes
        Slim mailbox           17,407  bytes
        Added to the folder     2,238  bytes
        Space saved              -526  bytes (-2%)

        """,
    }

    expect run_command("detach old again other --min-size 1000 --name budget") == CommandResult {
      exit_code: 1,
      stdout: """
        Messages                    6
          slimmed                   1
          not chosen                5
        Attachments moved           1
          stored as new files       1
        Original mailbox       17,407  bytes
        Slim mailbox           15,363  bytes
        Added to the folder     2,578  bytes
        Space saved              -534  bytes (-3%)

        """,
      stderr: "detacher: message 1 is already slim and can't be restored: \"{ledger_file("plan")}\" is missing\n",
    }

    for item in ["plan", "costs", "budget"] {
      expect (read_file("files/{ledger_file(item)}") is not none) == (item == "plan")
      expect (read_file("other/{ledger_file(item)}") is not none) == (item == "budget")
    }
  })
}

test "a name is found however it's encoded, unless its charset is unknown" with scenarios {
  mailbox = [
    (
      "4 Jan 99 09:00 EST",
      "=?utf-8?Q?Caf=C3?= =?utf-8?Q?=A9_menu?=",
      "*0*=iso-8859-1''caf%E9;\n filename*1=.csv",
    ),
    ("4 Jan 100 09:00 EST", "=?x-unknown?Q?Caf=E9?=", "=\"=?iso-8859-1?Q?CAF=C9?=.csv\""),
    ("29 Feb 2012", "Unknown charset", "*=x-unknown''caf%E9.csv"),
    ("29 Feb 2010 09:00 +0000", "No such day", "=\"café.csv\""),
  ].map(
    ((date, subject, name)) => message(
      "Content-Disposition: attachment; filename{name}\n\nData\n",
      headers: "From: ann@example.org\nDate: {date}\nSubject: {subject}",
    )
  )
  with_mailbox(mailbox.join(""), () => {
    expect run_command("list in --name café.csv") == CommandResult {
      stdout: """
        1\t1999-01-04\t230\twhole\tann@example.org\tCafé menu
        2\t2000-01-04\t204\twhole\tann@example.org\t=?x-unknown?Q?Caf=E9?=
        4\t-\t179\twhole\tann@example.org\tNo such day

        """,
    }
  })
}

test "case is ignored where a letter has several forms" with scenarios {
  with_mailbox("From a\nSubject: Straße οδός\n\n", () => {
    expect listed("in --subject {each("STRASSE", "straße", "ΟΔΌΣ", "Σ")}") == "1"
  })
}

test "a letter and its separate mark count as the one accented letter, on both sides"
    with scenarios {
  (joined, apart) = each(
    ("Übersicht", "U\u{308}bersicht"),
    ("café", "cafe\u{301}"),
    ("việt", "vie\u{302}\u{323}t"),
    ("ᾴ", "α\u{345}\u{301}"),
  )
  bare =
    apart.chars.filter(char => char is not '\u{300}'..='\u{36f}').map(char => "{char}").join("")
  mailbox = [joined, apart, bare]
    .map(text => mail_with([sheet(text, ledger("plan"))], headers: "Subject: {text}\nCc: {text}"))
    .join("")
  with_mailbox(mailbox, () => {
    expect run_command(detach_command).exit_code == 0
    search = "{each("in", "slim")} {each("--name", "--subject", "--person")}"
    expect listed("{search} {joined}") == "1 2"
      and listed("{search} {apart.upper_ascii()}") == "1 2"
    expect listed("{search} {bare}") == "3"
    expect run_command("list slim --message 2").stdout.contains("\t{apart}\n2.1\t{apart}\t")
  })
}

test "a word that breaks Python's decoder counts as written, and stops no search" with scenarios {
  word = "=?iso-2022-jp-2?Q?=1B.J=1BNA?="
  from_line = "From ann@example.org Mon Jan  4 09:00:00 2010\n"
  mailbox = "{from_line}From: eve@example.org\nSubject: {word}\n\nHello\n\n"
    + "{from_line}From: bob@example.org\nSubject: Plan\n\nHello\n\n"
  with_mailbox(mailbox, () => {
    expect run_command("list in") == CommandResult {
      stdout: "1\t-\t115\twhole\teve@example.org\t{word}\n2\t-\t89\twhole\tbob@example.org\tPlan\n",
    }

    expect listed("in --person bob") == "2" and listed("in --subject 1bna") == "1"

    // The reader still fails on a part that has such a name.
    write_file("named", mail_with([sheet(word, ledger("plan"))]))
    expect run_command("list named --name 1bna").stdout.contains("\tdefective\t")
  })
}

test "a stray line hides none of the headers after it" with scenarios {
  mailbox = [
    ">From ann\nTo: bob@example.org\nSubject: Delivered twice",
    "Subject: Badly\nfolded over\n three lines\nTo: bob@example.org\nSubject: Second subject",
    "Comments : hi\nTo : bob@example.org\nSubject: Spaces",
    "Comments: hi\r\r\nTo: bob@example.org\nSubject: Two CRs",
    ">From ann\nTo: cat@example.org\nSubject: Only in the body\n\nTo: bob@example.org",
  ].map(lines => "From x\n{lines}\nFrom: ann\nDate: 1 Mar 2010 09:00 +0000\n\nHello\n\n")
  with_mailbox(mailbox.join(""), () => {
    expect run_command("list in --person bob --before 2011-01-01") == CommandResult {
      stdout: """
        1\t2010-03-01\t108\tdefective\tann\tDelivered twice
        2\t2010-03-01\t137\tdefective\tann\tBadly
        3\t2010-03-01\t104\tdefective\tann\tSpaces
        4\t2010-03-01\t105\twhole\tann\tTwo CRs

        """,
    }

    expect run_command("fetch in out . --person bob").exit_code == 0
    expect read_file("out") == mailbox[..4].join("")
  })
}

test "a stray line hides no attachment's name" with scenarios {
  with_mailbox(whole_plan.replace_first("\nMIME", "\n>From ann\nMIME"), () => {
    expect listed("in --name plan.csv") == "1"
  })
}
