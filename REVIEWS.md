# Reviews

## 2027-01-07, at a0dc56d

### What I tried
I ran the built tool on 24,000 generated messages, most with mangled headers or line ends. Each
mailbox came back byte for byte, nothing defective was slimmed, and the filters chose alike in the
slim copy. I also tried odd file names with `--short-names`, links and odd bytes in paths, an output
inside the folder, a mailbox that was cut short or added to during a run, slim mail that Python had
rewritten or whose line ends were changed, Ctrl-C and a kill, two runs at once, a 300 MB attachment,
3,000 attachments in one message, and many forms of date and charset. I found three bugs, and none
of them loses data.

### Bugs

**1. A picture that the body refers to is moved out, if its id or name is in an older charset.**

    { printf 'From ann\nContent-Type: multipart/mixed; boundary=B\n\n--B\n'
      printf 'Content-Type: text/html; charset=windows-1251\n\n<img src="cid:\364\356\362\356.jpg">\n--B\n'
      printf 'Content-Type: image/jpeg\nContent-ID: <\364\356\362\356.jpg>\nContent-Disposition: inline\n'
      printf 'Content-Transfer-Encoding: base64\n\n'; seq 5000 | base64; printf '\n--B--\n'; } > in
    tmp/main detach in slim files

- *Right:* the picture stays, by SPEC.md and rule 2. The link, `cid:фото.jpg`, has the very same bytes
  as the Content-ID.
- *Seen:* exit 0 and "slimmed 1". The picture is in the folder, so the slim message's `<img>` is
  broken, with no warning. Restoring brings it back.
- The same happens in KOI8-R, ISO-8859-2 (`zdjęcie.jpg`) and Shift_JIS, for a link by Content-Location
  or filename, and in a multipart/related if the picture is marked as an attachment. In UTF-8 and
  Latin-1 it stays, except that `cid:caf%E9.jpg` doesn't keep the Latin-1 id `<café.jpg>`.

**2. One message's header makes `list` and the filters panic, for the whole mailbox.**

    printf 'From ann\nSubject: =?iso-2022-jp-2?Q?=1B.J=1BNA?=\n\nHello\n\nFrom bob\nSubject: Plan\n\nHello\n' > in
    tmp/main list in

- *Right:* both messages are listed, with exit 0. NOTES.md says that an encoded word counts as written
  if its bytes don't fit its charset. Anyone can send such a message.
- *Seen:* a Python traceback ("RuntimeError: internal codec error"), a panic and exit 101. Neither
  message is listed. `list --subject`, `fetch --person`, `fetch --name` and `detach --before` end the
  same way, and write no mailbox. So does `--name` when the word is in an attachment's filename.
  Nothing says which message is at fault. `detach` with no filter works, and so does
  `fetch --message 2`.

**3. Some dates that mail's standard allows aren't read, so `--before` and `--since` skip them.**

    Date: Mon, 1 Mar 2010 09:00:00GMT
    Date: Mon , 1 Mar 2010 09:00:00 +0000
    Date: Mon(x), 1 Mar 2010 09:00 +0000
    Date: 1 Mar 2010 09 : 00 : 00 +0000
    Date: 1 Mar 050 09:00 +0000

- *Right:* the first four are 2010-03-01, since each is one of RFC 5322's older forms, and NOTES.md
  asks only for "a real day in one of mail's forms". The last is in 1950, since a year of three
  digits "counts from 1900".
- *Seen:* `list` shows `-` for the first four, and 2050-03-01 for the last. `--before 2020-01-01`
  chooses none of them.
- `Mon, 1 Mar 2010 3:00PM`, `Mon, 1 Mar 2010 +0000` and `Mon Mar  1 09:00:00 MET DST 2010` are undated
  too, though `Mon, 1 Mar 2010` is read. Those three aren't standard, so the owner may not mind.

### For the owner to decide
- **A stranger's notes can take far more memory than their message.** README.md says that posing as
  slim can change "that one message". But a 1.2 MB message with 2,000 notes for a 1 MB file, sent
  earlier, made a plain `detach` take 2.6 GB and 22 seconds, and count it as sound. Memory grows as
  notes times file size, so mail of ordinary size could stop every run. Should there be a limit?
- **Text before the first "From " line is passed over in silence.** If an editor puts a byte order mark
  on a slim mailbox, its first message is no longer seen. `restore` says "Restored 1 of 1" of two, and
  `detach` exits with 0 though the folder lacks that message's file. Should they warn?
- **`--short-names` can call your own file altered**, as NOTES.md asks about. I saw it stop with 2, and
  say to move the file out.
- **Ctrl-C can leave a hidden, unfinished copy in the folder**, named like
  `.plan.4d10d71a.pdf.….saving~`. The same command run again removes it, but it stays if that run
  leaves off `--short-names`. The ticket wants no extra file there.
- **`--name` misses a `filename*` that comes with a plain `filename`.** With `filename="resume.pdf";
  filename*=UTF-8''r%C3%A9sum%C3%A9.pdf`, `--name résumé` chooses nothing.
- **A TIFF isn't "named like" a picture.** scan.tif, sent as application/octet-stream, moves in spite
  of `<img src="scan.tif">`.

## 2027-01-07, second review, at 947944a

### What I tried
I looked where the review above didn't, and don't repeat its findings, which are all still open. I
tried a 5.4 GB mailbox, 200,000 messages, a folder of 40,000 files, memory over a long run, stray
lines among headers, more kinds of link and container, headers added to slim mail, odd arguments, and
odd entries in the folder. The first release's mailbox and folder still work, and a mailbox with long
names restores from a folder of short ones, and the other way round. On 600 messages that Python
wrote, the folder and the report's sizes matched my own count.

I found five bugs. Every mailbox that I restored as `detach` wrote it came back byte for byte.

### Bugs

**1. After one stray line, the filters and `list` see none of a message's headers.**

    printf 'From ann\n>From ann\nFrom: ann@example.org\nTo: bob@example.org\n' > in
    printf 'Date: 1 Mar 2010 09:00 +0000\nSubject: Plan\n\nHello\n\n' >> in
    printf 'From ann\nTo: bob@example.org\n\nHi\n' >> in
    mkdir files; tmp/main fetch in out files --person bob

- *Right:* both messages are fetched. README.md says that `--person` looks in "any From, To, Cc or Bcc
  header", and gives no exception for defective mail. Old mailboxes often have such a `>From` line,
  left by a second delivery.
- *Seen:* "Fetched 1 of 2 messages", exit 0 and no warning, so a search for someone's mail comes out
  short. `--subject`, `--before` and `--name` miss such a message too. `list` calls it `defective`,
  with `-` for its day, sender and subject.
- Every later header is lost in the same way after a folded line that lacks its indent, or after
  `Comments : hi`, though RFC 5322's older form allows that space. After a header that ends in
  CR CR LF they're lost too, and the message is listed as `whole`.

**2. Memory grows with the number of large messages, to gigabytes.**

    { printf 'From ann\nContent-Type: multipart/mixed; boundary=B\n\n--B\n\nHello\n--B\n'
      printf 'Content-Type: application/pdf\nContent-Transfer-Encoding: base64\n\n'
      head -c 18000000 /dev/urandom | base64; printf '%s\n\n' --B--; } > one
    for i in $(seq 100); do cat one; done > in
    tmp/main list in

- *Right:* `in` takes about as much memory as `one`, since README.md says "Only one message is in
  memory at a time". A scanner's mailbox looks like this.
- *Seen:* the Python process peaked at 2,187 MB (its VmHWM), against about 240 MB for `one`. With
  `detach` it took 1,635 MB. With 10 MB attachments, `detach` took 142 MB for one message, 405 MB for
  10, 935 MB for 100 and 1,328 MB for 400. The main process stays level, and so does `restore`.

**3. A picture that the body refers to is moved out, in two more cases.**

    { printf 'From ann\nContent-Type: multipart/related; boundary=B\n\n--B\n'
      printf 'Content-Type: text/html\n\n<img src="cid:pic@x">\n--B\n'
      printf 'Content-Type: multipart/appledouble; boundary=C\nContent-ID: <pic@x>\n\n--C\n'
      printf 'Content-Type: application/applefile\n\nx\n--C\nContent-Type: image/jpeg\n\n'
      seq 5000; printf '\n--C--\n--B--\n'; } > in
    tmp/main detach in slim files

- *Right:* the picture stays, by SPEC.md and rule 2. The link is to the container that old Mac mail
  wraps a file in, and NOTES.md says that a part with a `cid:` link to it stays.
- *Seen:* exit 0 and "slimmed 1", with a note where the JPEG was. Restoring brings it back.
- In a multipart/mixed, a picture also moves when the link to its Content-Location isn't spelled like
  that location's end. I saw it with `src="http://x/pic?size=2&amp;name=caf%E9"` for the location
  `http://x/pic?size=2&name=caf%E9`, and with `src="?id=5"` for `http://x/i.php?id=5`.

**4. Restoring drops a `Content-` header that a mail program added, if the message is all one part.**

    { printf 'From ann\nContent-Disposition: attachment; filename=a.csv\n\n'; seq 5000; } > in
    tmp/main detach in slim files
    sed '0,/^$/s//Content-Language: en\nStatus: RO\n/' slim > edited
    tmp/main restore edited out files

- *Right:* `out` has both new headers. NOTES.md says that added headers are kept, "apart from a
  Content-Length or Lines".
- *Seen:* exit 0, and `out` has Status but no Content-Language. It's the same with Content-Class, and
  when Python's mailbox module adds the header.

**5. Where lines end in CR LF, a stored file can gain two bytes, and so be stored twice.**

    { printf 'From ann\nContent-Disposition: attachment; filename=a.csv\n\n'; seq 5000; echo
      printf 'From bob\nContent-Type: multipart/mixed; boundary=B\n\n--B\n'
      printf 'Content-Disposition: attachment; filename=a.csv\n\n'; seq 5000; printf '\n--B--\n\n'
    } | sed 's/$/\r/' > in
    tmp/main detach in slim files

- *Right:* one file of 28,893 bytes, by rule 4. The blank line between messages is no part of the
  attachment, and the same two messages with LF give one file.
- *Seen:* two files. The first message's has 28,895 bytes, and ends with that blank line.

### For the owner to decide
- **A note can become a message's preferred version.** Some senders put an attachment last in a
  multipart/alternative. It moves, and its note is then the last alternative, as plain text. RFC 2046
  has a mail program show the last one that it can, so it may show the note and hide the message's
  text. I saw the slim message, but had no mail program to try. Should such an attachment stay?
- **A body line that begins with "From " splits its message**, even if a Content-Length covers it, as
  in the mailboxes that mutt writes. README.md leaves this to Python. `fetch --subject` then wrote
  "Hi Bob," without the "From now on, …" that followed, and exited with 0. Should it warn?
- **Some signed or encrypted mail is slimmed**, though NOTES.md says "anywhere in the message". A
  signed S/MIME message moves if it's attached as an .eml of type application/octet-stream. So does
  plan.pdf.pgp, if it has no armor. Each is stored whole, and restores.
- **A body in RTF moves.** A message that's just one inline application/rtf part, with no name, is left
  with only a note.
- **`list MAILBOX FOLDER` holds up `detach`** for as long as its output goes unread, as in a pager.
  NOTES.md only has a run wait for one that's adding. `detach` does say that it's waiting.
- **Some stored names are hard to use.** Accents and vowel signs that are separate marks are lost, so a
  Mac's résumé.pdf is stored as re-sume.….pdf, and हिन्दी.pdf as ह-न-द.….pdf. With `filename=""` and
  `name=plan.pdf`, the note has no name and the file no extension, though `list` shows plan.pdf.
