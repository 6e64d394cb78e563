// Linked pictures, signed mail and odd parts stay in the mailbox (rules 2 and 3 in NOTES.md).
import server/scenarios { CommandResult, read_file, run_command }
import /src/attachment { Attachment }
import /src/earlier { whole_plan }
import /src/main { detach_command, folder_contents, with_mailbox }
import /src/samples { base64_part, ledger, mail_with, multipart, page, sheet, words }

fn picture(name: Str, more_headers: Str = "") -> Text {
  base64_part(
    "Content-Type: image/png\nContent-Disposition: attachment; filename=\"{name}\"{more_headers}",
    "PNG!".repeat(300),
  )
}

test "a picture stays if its name has a folder, its id is escaped or its link is soft-wrapped"
    with scenarios {
  forward = """
    Content-Type: message/rfc822
    Content-Transfer-Encoding: quoted-printable

    From: office@example.org
    Subject: Plan
    MIME-Version: 1.0
    Content-Type: text/html

    {"x".repeat(55)}<img src=3D"cid:abcd=
    efghijkl@b">

    """
  mailbox = mail_with([page("<img src=\"logo.png\">"), picture("images/logo.png")])
    + mail_with([page("<img src=\"logo.png\">"), picture(`C:\\pics\\logo.png`)])
    + mail_with([page("<img src=\"cid:a@b\">"), picture("p.png", "\nContent-ID: <a%40b>")])
    + mail_with([words, forward, picture("p.png", "\nContent-ID: <abcdefghijkl@b>")])
  with_mailbox(mailbox, () => {
    expect run_command(detach_command) == CommandResult {
      stdout: """
        Messages                    4
          with nothing to move      4
        Attachments moved           0
        Original mailbox        8,053  bytes
        Slim mailbox            8,053  bytes
        Added to the folder         0  bytes
        Space saved                 0  bytes (0%)

        """,
    }

    expect read_file("slim") == mailbox
  })
}

// This is фото.jpg in Windows-1251, as quoted-printable spells it.
const photo_link = "Content-Type: text/html; charset=windows-1251\n"
  + "Content-Transfer-Encoding: quoted-printable\n\n<img src=3D\"cid:=F4=EE=F2=EE.jpg\">\n"

test "a picture stays if it's linked to in an old charset or by its container, or has a location"
    with scenarios {
  wrapped = multipart("appledouble", ["Content-Type: application/applefile\n\nx", picture("p.png")])
  mailbox = mail_with(
    each(
      [photo_link, picture("p.png", "\nContent-ID: <%F4%EE%F2%EE.jpg>")],
      [page("<img src=\"cid:pic@x\">"), "Content-ID: <pic@x>\n{wrapped}"],
      [page("<img src=\"?id=5\">"), picture("p.png", "\nContent-Location: http://x/i.php?id=5")],
      [page("<img src=\"logo.png\">"), picture("p.png", "\nContent-Location: C:\\pics\\logo.png")],
      [page("<p>Hello</p>"), picture("p.png", "\nContent-Location: photo.png")],
    )
  )
  with_mailbox(mailbox, () => {
    expect run_command(detach_command).stdout.contains("with nothing to move")
    expect read_file("slim") == mailbox
  })
}

test "a location keeps no picture in mail that has no page, and no document" with scenarios {
  mailbox = mail_with([words, picture("photo.png", "\nContent-Location: photo.png")]) + mail_with([
    page("<p>Hello</p>"),
    "Content-Location: plan.csv\n{sheet("plan.csv", ledger("plan"))}",
  ])
  with_mailbox(mailbox, () => {
    expect run_command(detach_command).exit_code == 0 and folder_contents().size == 2
  })
}

test "a message is untouched if its second Content-Type says that it's signed" with scenarios {
  mailbox = whole_plan.replace_first("\n\n", "\nContent-Type: multipart/signed; boundary=\"x\"\n\n")
  with_mailbox(mailbox, () => {
    expect run_command(detach_command) == CommandResult {
      stdout: """
        Messages                   1
          signed or encrypted      1
        Attachments moved          0
        Original mailbox       3,470  bytes
        Slim mailbox           3,470  bytes
        Added to the folder        0  bytes
        Space saved                0  bytes (0%)

        """,
    }

    expect read_file("slim") == mailbox
  })
}

test "an attachment with a bare CR in its headers stays, and the next one moves" with scenarios {
  odd = sheet("plan.csv", ledger("plan")).replace_first("\n", "\r")
  costs = ledger("costs")
  with_mailbox(mail_with([words, odd, sheet("costs.csv", costs)]), () => {
    expect run_command(detach_command) == CommandResult {
      stdout: """
        Messages                   1
          slimmed                  1
        Attachments moved          1
          stored as new files      1
        Original mailbox       6,711  bytes
        Slim mailbox           3,991  bytes
        Added to the folder    2,408  bytes
        Space saved              312  bytes (4%)

        """,
    }

    expect read_file("slim")?.contains(odd) == true
    expect read_file("files/{Attachment("costs.csv", costs.bytes).file_name}") == costs
  })
}
