# Notes

## Open questions
- A byte order mark only counts at the very start of a mailbox. One in the middle, as after joining two
  mailboxes, still hides the message after it, and detaching doesn't check that one. Should it start a
  message too? That would renumber the messages after it.

## Rules that must always hold
1. Restoring gives me each message back as it was, so every attachment has its name, its position
   and its bytes.
2. The text of my messages, and any picture that it refers to, stay in the mailbox.
3. Signed messages, and those that the reader finds defective, are copied untouched.
4. However often a file was sent, and under whatever names, the folder holds it once.
5. There's never a slim mailbox whose files aren't safely in the folder, even after a power cut. The
   one exception is a message that was already slim, and that detaching reports it can't restore.
   So if detaching exits 0, every slim message that it wrote can be restored from that folder alone.
6. Nothing that I already have is overwritten or removed.
7. A missing or altered file is reported, and is never restored as if it were the original.
8. The same filters choose the same messages in a mailbox and in its slim copy, whether I list, fetch
   or detach, and whatever the folder holds. No message's headers can stop a search.
9. A fetched mailbox has each chosen message once, and nothing of any other.
10. A short name differs from the long one only in its number of digits.
11. The slim mailboxes and folders that I already have keep working, with nothing to convert.

## Other rules
- A mailbox is one mbox file, and not a Maildir or a PST.
- A UTF-8 byte order mark at the very start of a mailbox is text before the first message, and
  doesn't hide that message. If any other text there isn't just spaces, tabs and line or page breaks,
  every command warns on standard error, and goes on with the same exit code.
- "Bulky" means 10,000 decoded bytes or more, unless `--min-size` changes that.
- An inline photo that's never referred to moves, unless it's packed with the body in a
  multipart/related or multipart/alternative.
- Outlook's winmail.dat moves, though it may hold the formatted text and its pictures.
- ">From " keeps its ">" in a stored text file.
- Attachments move out of forwarded messages too. A forwarded message's own text stays.
- Plain text, HTML and XHTML count as the body unless they're marked as attachments. So do other
  text that has no name, and the parts of a multipart/alternative or multipart/related.
- A part stays if any part of the message, of whatever type, has a `cid:` link to it, or if HTML,
  XHTML, SVG or CSS seems to link to its Content-Location or, for a picture, to its name or id.
  Spaces, line breaks and the case of ASCII letters don't count. In doubt, it stays.
- So does everything inside a multipart or a forward that has a `cid:` link to it, at any depth.
- A picture that has a Content-Location stays, linked or not, if any part of its message is HTML,
  XHTML, SVG or CSS. That part may be an attachment, or in a forward.
- A picture is a part whose type is image/*, or that's named like one. Both of a part's names count,
  the one in its Content-Type and its filename.
- What follows the last slash or backslash in a picture's name counts as its name too.
- An id, a name or a location also matches a link that has the same bytes, whatever their charset.
  Each side counts both as written and with its percent escapes undone. For links, a `filename*`
  counts even beside a plain `filename`.
- A forward that's encoded, as in quoted-printable, is searched for links and signatures both as
  written and decoded. Its own attachments stay.
- "Signed" means S/MIME or PGP, anywhere in the message. Encrypted mail counts, since it may hide a
  signature. So does a file named *.p7m or *.p7s, and a part of any type that has the first line of
  a PGP message or signature in it.
- A DKIM header alone doesn't make a message signed. It won't verify in the slim mailbox, and will
  again once the message is restored.
- If any Content-Type header of any part gives a signed or encrypted type, the message is signed or
  encrypted. For everything else, a part's first Content-Type header counts.
- "Defective" means that Python's email module, with its default policy (compat32), lists a defect
  in any part, or that the reader fails on the message for any reason. So is one whose parts seem to
  overlap each other or its headers, as they can where some lines end in a bare CR, and one with a
  Content header of over 5,000 bytes.
- An attachment stays if its note would be no shorter, or if it's in an encoding other than base64,
  quoted-printable, 7bit, 8bit or binary, such as uuencode.
- An attachment stays if its headers, or the blank line after them, have a bare CR (one with no LF
  after it). The message's other attachments still move, unless it's defective.
- A message with an X-Detacher-Notes header is already slim. Detaching leaves it alone, and
  restoring brings back the message from before it was first slimmed. That is the one exception to
  rule 1.
- Detaching copies a message that isn't chosen untouched, and counts it only as "not chosen".
- Detaching checks each already slim message, chosen or not, against the folder as the run leaves
  it. One that restoring would refuse is named on standard error, in mailbox order, with restoring's
  reason. It's still copied and counted, and never stops the run, but the exit code is 1.
- A message whose own text has lines like our headers, as a forwarded slim message does, wouldn't
  restore exactly, and so is copied untouched.
- A mail program may delete or reorder slim messages, or add headers to them. They still restore,
  and keep those headers, apart from a Content-Length or Lines that measured the slim message, and a
  Content header on a message that's all one part.
- A message that can't be restored is copied with all its notes, and is named by its number on
  standard error. Restoring that copy later finishes the job.
- Notes have no key, since losing it would put every message at risk. So a stranger's message can
  pose as slim, and restoring can then change that one message, even its headers or a signed part.
- Notes count as damaged if a slim message has none, or if they'd restore to more than one message.
- A file is named STEM.SHA256.EXTENSION, from the first name that it was seen under. It's read-only,
  and all that we write is private to its owner.
- With `--short-names`, a new file's name has just the first eight digits, unless a different file
  already has that very name. Then it gets its long name. A file counts as different if its own SHA256
  begins with those digits, and otherwise as altered.
- Contents that the folder has keep their name, long or short, with the option or without. New notes
  give that name.
- A file with a short name is used only if its contents have the whole SHA256 that's needed. It's read
  only when contents with its eight digits are needed, and the run exits with 2 if it can't be.
- If no file has the contents that a note needs, its file "has been altered" if one by the very name
  that the note gives is there. Otherwise it "is missing".
- People may keep things of their own in the folder. Folders and links there are ignored. Any file
  that has the right digits in its name and the right contents is used, whatever else it's called.
- If the folder has no such file, detaching stores one. If an altered file has the very name that it
  needs, detaching stops and writes no mailbox. So it does if a link or a folder has that name, or if
  the system won't let it read a file that any message may need.
- A run fails if its mailbox is changed, replaced or moved while it's read. Files that a failed run
  stored stay in the folder, and the next run uses them.
- Many large messages take at most twice the memory that one does, counting Python's process.
- A run waits for any other that is adding to the same folder.
- The space saved is what the mailbox lost, less what this run added to the folder.
- Filters and `list` see headers and names unfolded, decoded and trimmed, with one space for each run
  of white space or control characters. Raw bytes are UTF-8, or else Latin-1. An encoded word or name
  counts as written if it can't be decoded, for any reason.
- For filters and `list`, a message's own headers run to its first blank line. A line there that isn't
  a header is skipped, with its indented continuations. Spaces and tabs may come before a colon, and
  a line may end in CR CR LF. None of this changes what's defective, or how a part's headers are read.
- The first of a repeated header counts, except that `--person` looks in all of them.
- A filter's TEXT is taken as typed, spaces and all. Case is ignored as Unicode folds it, so `ss`
  finds `ß`. A letter and its separate accent mark count as the one accented letter, in TEXT and in
  the mail, so `cafe` finds `café` in neither form. What's printed and stored keeps its own form.
- A Date is readable if it has a real day in one of mail's forms, with the month by name. It needs no
  time or zone. A year of two digits is from 1969 to 2068, and one of three counts from 1900.
- A `--since` that's later than `--before` isn't a mistake, and chooses nothing.
- `--name` looks in signed and defective messages, and in encoded forwards once they're decoded. If a
  slim message's notes are damaged, the names that it still has count.
- `list` shows a moved attachment's filename, or else the name in its Content-Type.
- Where a mailbox's lines end in CR LF, a size leaves out both bytes of the blank line.
- Fetching leaves out any text before the first message, and adds no blank line to a message that had
  none.
- `fetch`, and `list` with a folder, open it as restoring does, whatever is chosen. So they exit with 2
  if it's missing, or if they can't read a file that shares its SHA256 with another.
