// Messages that are already slim, and those whose notes are damaged or forged.
import server/scenarios { CommandResult, read_file, run_command, write_file }
import /src/earlier { slim_plan, whole_plan }
import /src/main { detach_command, with_mailbox, with_office }
import /src/samples { message, office, pdf_mail }

test "new mail can be detached from a slim mailbox, and one restore brings back both"
    with scenarios {
  with_office(() => {
    expect run_command("detach in slim files").exit_code == 0
    new_mail = pdf_mail("new.pdf", 15_000)
    write_file("grown", ((read_file("slim") else panic("it was written")).bytes) + new_mail)
    expect run_command("detach grown slimmer files").stdout.contains("already slim")
    expect run_command("restore slimmer out files").exit_code == 0
    expect read_file("out") == office() + new_mail
  })
}

test "a later message may supply an already slim message's file" with scenarios {
  with_mailbox(slim_plan + whole_plan, () => {
    expect run_command(detach_command) == CommandResult {
      stdout: """
        Messages                   2
          slimmed                  1
          already slim             1
        Attachments moved          1
          stored as new files      1
        Original mailbox       4,323  bytes
        Slim mailbox           1,796  bytes
        Added to the folder    2,260  bytes
        Space saved              267  bytes (6%)

        """,
    }

    expect run_command("restore slim out files").exit_code == 0
  })
}

test "an already slim message is reported if its notes are damaged" with scenarios {
  posing = whole_plan.replace_first("\n", "\nX-Detacher-Notes: 1\n")
  with_mailbox(posing, () => {
    expect run_command(detach_command) == CommandResult {
      exit_code: 1,
      stdout: """
        Messages                 1
          already slim           1
        Attachments moved        0
        Original mailbox     3,445  bytes
        Slim mailbox         3,445  bytes
        Added to the folder      0  bytes
        Space saved              0  bytes (0%)

        """,
      stderr: "detacher: message 1 is already slim and can't be restored: its notes are damaged\n",
    }

    expect read_file("slim") == posing
  })
}

test "a damaged note holds up only its own message, which is copied as it is" with scenarios {
  with_office(() => {
    expect run_command("detach other slim files").exit_code == 0
    slim = read_file("slim") else panic("it was written")
    damaged = slim.replace("X-Detacher-Recipe:", "X-Detacher-Recipe: AAAA")
    write_file("both", damaged + slim)
    expect run_command("restore both out files") == CommandResult {
      exit_code: 1,
      stdout: "Restored 1 of 2 slim messages.\n",
      stderr: "detacher: message 1 wasn't restored: its notes are damaged\n",
    }

    expect read_file("out") == damaged + pdf_mail("renamed.pdf", 10_000)
  })
}

test "mail that only poses as slim comes back as it was" with scenarios {
  with_office(() => {
    hidden = "X-Detacher-Was-From boss Mon Jan  4 09:00:00 2010\nFrom: boss\n\nPay them."
    spam = message("X-Detacher-Notes: 0\n\nHi\n\n{each(hidden, "X-Detacher-Was-Here")}")
    write_file("spam", spam)
    expect run_command("detach spam slim files").exit_code == 1
    run = run_command("restore slim out files")
    expect read_file("out") == spam
    expect run == CommandResult {
      exit_code: 1,
      stdout: "Restored 0 of 1 slim message.\n",
      stderr: "detacher: message 1 wasn't restored: its notes are damaged\n",
    }
  })
}
