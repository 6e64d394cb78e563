# Notes

## Rules that must always hold
1. Restoring gives me each message back as it was, so every attachment has its name, its position
   and its bytes.
2. The text of my messages, and any picture that it refers to, stay in the mailbox.
3. Signed messages, and those that the reader finds defective, are copied untouched.
4. However often a file was sent, and under whatever names, the folder holds it once.
5. There's never a slim mailbox whose files aren't safely in the folder, even after a power cut. The
   one exception is a message that was already slim, and that detaching reports it can't restore.
   So if detaching exits 0, every slim message that it wrote can be restored from that folder alone.
6. Nothing that I already have is overwritten or removed.
7. A missing or altered file is reported, and is never restored as if it were the original.
8. The same filters choose the same messages in a mailbox and in its slim copy, whether I list, fetch
   or detach, and whatever the folder holds. No message's headers can stop a search.
9. A fetched mailbox has each chosen message once, and nothing of any other.
10. A short name differs from the long one only in its number of digits.
11. The slim mailboxes and folders that I already have keep working, with nothing to convert.

## Other rules

### What moves
- An attachment's size is that of its decoded bytes. Attachments move out of forwarded messages too,
  and a forward's own text stays.
- Plain text, HTML and XHTML count as the body unless they're marked as attachments. So do other text
  that has no name, and the parts of a multipart/alternative or multipart/related. Any other inline
  photo moves unless it's linked to. Outlook's winmail.dat moves, though it may hold the formatted
  text and its pictures.
- A part stays if it may be linked to, and in doubt it stays. A page is a part in HTML, XHTML, SVG or
  CSS, even an attachment or one in a forward. These count as links:
  - a `cid:` link, in a part of any type, to the part or to a multipart or forward that holds it at
    any depth;
  - a page's link to its Content-Location or, for a picture, to its name or id;
  - any page in the message, for a picture that has a Content-Location.
- A link matches by its text or by its bytes, whatever their charset. Each side counts both as
  written and with its percent escapes undone. Spaces, line breaks and the case of ASCII letters
  don't count.
- A picture is a part whose type is image/*, or that's named like one. Both its filename and the name
  in its Content-Type count. For links, so do what follows the last slash or backslash in either, and
  a `filename*` beside a plain `filename`.
- A forward that's encoded, as in quoted-printable, is searched for links and signatures both as
  written and decoded. Its own attachments stay.
- An attachment stays if its note would be no shorter, if its encoding isn't base64, quoted-printable,
  7bit, 8bit or binary, or if its headers or the blank line after them have a bare CR (one with no LF
  after it). The message's other attachments still move.

### Messages that are copied untouched
- "Signed" means S/MIME or PGP, anywhere in the message. Encrypted mail counts, since it may hide a
  signature. So does a file named *.p7m or *.p7s, and a part of any type that has the first line of
  a PGP message or signature in it. Any of a part's Content-Type headers can make it signed, though
  only the first counts for everything else.
- A DKIM header alone doesn't make a message signed. It won't verify in the slim mailbox, and will
  again once the message is restored.
- "Defective" means that Python's email module, with its default policy (compat32), lists a defect
  in any part. So is a message whose parts seem to overlap each other or its headers, as they can
  where some lines end in a bare CR.
- A message whose own text has lines like our headers, as a forwarded slim message does, wouldn't
  restore exactly, and so is copied untouched.
- The report counts a message that isn't chosen only as "not chosen".

### Slim messages
- A message with an X-Detacher-Notes header is already slim. Detaching copies it, and restoring brings
  back the message from before it was first slimmed, which is the one exception to rule 1. Detaching
  checks each one, chosen or not, against the folder as the run leaves it. Those that restoring would
  refuse are named in mailbox order, with restoring's reasons, and never stop the run.
- A mail program may delete or reorder slim messages, or add headers to them. They still restore, and
  keep those headers, apart from a Content-Length or Lines that measured the slim message.
- Notes have no key, since losing it would put every message at risk. They count as damaged if a slim
  message has none, or if they'd restore to more than one message.

### The folder
- A file is named STEM.SHA256.EXTENSION, from the first name that it was seen under. It's read-only,
  and all that we write is private to its owner. ">From " keeps its ">" in a stored text file.
- Any file that has the right digits in its name and the whole SHA256 that's needed is used, whatever
  else it's called, and new notes give its name. Folders and links are ignored.
- If there's no such file, a note's file "has been altered" if one by that very name is there, and
  otherwise "is missing". Detaching stores a new file, but stops and writes no mailbox if an altered
  file, a link or a folder has the name that it needs. A file with that short name isn't altered, but
  just a different one, if its own SHA256 begins with those eight digits.
- A run exits with 2 if it can't read a file that any message may need. A file with a short name is
  read only when contents with its eight digits are needed. Whatever is chosen, `restore`, `fetch`,
  and `list` with a folder exit with 2 if the folder is missing, or if they can't read a file that
  shares its SHA256 with another.
- A run waits for any other that is adding to the same folder.
- The space saved is what the mailbox lost, less what this run added to the folder.

### The mailbox
- A run fails if its mailbox is changed, replaced or moved while it's read. Files that a failed run
  stored stay in the folder, and the next run uses them.
- Text before the first message is blank if it's just spaces, tabs and line or page breaks. The
  warning about any other leaves the exit code alone.
- Fetching leaves out any text before the first message, even a byte order mark, and adds no blank
  line to a message that had none.
- Many large messages take at most twice the memory that one does, counting Python's process.

### Filters and lists
- They see headers and names unfolded, decoded and trimmed, with one space for each run of white space
  or control characters. Raw bytes are UTF-8, or else Latin-1. An encoded word or name counts as
  written if it can't be decoded, for any reason.
- Among a message's own headers, they skip a line that isn't a header, with its indented
  continuations. Spaces and tabs may come before a colon, and a line may end in CR CR LF. The first
  of a repeated header counts, except that `--person` looks in all of them.
- A filter's TEXT is taken as typed, spaces and all. Case is ignored as Unicode folds it, so `ss`
  finds `ß`. A letter and its separate accent mark count as the one accented letter, so `cafe` finds
  `café` in neither form.
- A Date is readable if it has a real day in one of mail's forms, with the month by name. It needs no
  time or zone. A year of two digits is from 1969 to 2068, and one of three counts from 1900.
- A `--since` that's later than `--before` isn't a mistake, and chooses nothing.
- `--name` looks in signed and defective messages, and in encoded forwards once they're decoded. If a
  slim message's notes are damaged, the names that it still has count.
- `list` shows a moved attachment's filename, or else the name in its Content-Type. Where a mailbox's
  lines end in CR LF, a size leaves out both bytes of the blank line.
