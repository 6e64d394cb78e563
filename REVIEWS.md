# Reviews

## 2027-01-07, at a0dc56d

### What I tried
I ran the built tool on 24,000 generated messages, most with mangled headers or line ends. Each
mailbox came back byte for byte, nothing defective was slimmed, and the filters chose alike in the
slim copy. I also tried odd file names with `--short-names`, links and odd bytes in paths, an output
inside the folder, a mailbox that was cut short or added to during a run, slim mail that Python had
rewritten or whose line ends were changed, Ctrl-C and a kill, two runs at once, a 300 MB attachment,
3,000 attachments in one message, and many forms of date and charset. I found three bugs, and none
of them loses data.

### Bugs

**1. A picture that the body refers to is moved out, if its id or name is in an older charset.**

    { printf 'From ann\nContent-Type: multipart/mixed; boundary=B\n\n--B\n'
      printf 'Content-Type: text/html; charset=windows-1251\n\n<img src="cid:\364\356\362\356.jpg">\n--B\n'
      printf 'Content-Type: image/jpeg\nContent-ID: <\364\356\362\356.jpg>\nContent-Disposition: inline\n'
      printf 'Content-Transfer-Encoding: base64\n\n'; seq 5000 | base64; printf '\n--B--\n'; } > in
    tmp/main detach in slim files

- *Right:* the picture stays, by SPEC.md and rule 2. The link, `cid:фото.jpg`, has the very same bytes
  as the Content-ID.
- *Seen:* exit 0 and "slimmed 1". The picture is in the folder, so the slim message's `<img>` is
  broken, with no warning. Restoring brings it back.
- The same happens in KOI8-R, ISO-8859-2 (`zdjęcie.jpg`) and Shift_JIS, for a link by Content-Location
  or filename, and in a multipart/related if the picture is marked as an attachment. In UTF-8 and
  Latin-1 it stays, except that `cid:caf%E9.jpg` doesn't keep the Latin-1 id `<café.jpg>`.

**2. One message's header makes `list` and the filters panic, for the whole mailbox.**

    printf 'From ann\nSubject: =?iso-2022-jp-2?Q?=1B.J=1BNA?=\n\nHello\n\nFrom bob\nSubject: Plan\n\nHello\n' > in
    tmp/main list in

- *Right:* both messages are listed, with exit 0. NOTES.md says that an encoded word counts as written
  if its bytes don't fit its charset. Anyone can send such a message.
- *Seen:* a Python traceback ("RuntimeError: internal codec error"), a panic and exit 101. Neither
  message is listed. `list --subject`, `fetch --person`, `fetch --name` and `detach --before` end the
  same way, and write no mailbox. So does `--name` when the word is in an attachment's filename.
  Nothing says which message is at fault. `detach` with no filter works, and so does
  `fetch --message 2`.

**3. Some dates that mail's standard allows aren't read, so `--before` and `--since` skip them.**

    Date: Mon, 1 Mar 2010 09:00:00GMT
    Date: Mon , 1 Mar 2010 09:00:00 +0000
    Date: Mon(x), 1 Mar 2010 09:00 +0000
    Date: 1 Mar 2010 09 : 00 : 00 +0000
    Date: 1 Mar 050 09:00 +0000

- *Right:* the first four are 2010-03-01, since each is one of RFC 5322's older forms, and NOTES.md
  asks only for "a real day in one of mail's forms". The last is in 1950, since a year of three
  digits "counts from 1900".
- *Seen:* `list` shows `-` for the first four, and 2050-03-01 for the last. `--before 2020-01-01`
  chooses none of them.
- `Mon, 1 Mar 2010 3:00PM`, `Mon, 1 Mar 2010 +0000` and `Mon Mar  1 09:00:00 MET DST 2010` are undated
  too, though `Mon, 1 Mar 2010` is read. Those three aren't standard, so the owner may not mind.

### For the owner to decide
- **A stranger's notes can take far more memory than their message.** README.md says that posing as
  slim can change "that one message". But a 1.2 MB message with 2,000 notes for a 1 MB file, sent
  earlier, made a plain `detach` take 2.6 GB and 22 seconds, and count it as sound. Memory grows as
  notes times file size, so mail of ordinary size could stop every run. Should there be a limit?
- **Text before the first "From " line is passed over in silence.** If an editor puts a byte order mark
  on a slim mailbox, its first message is no longer seen. `restore` says "Restored 1 of 1" of two, and
  `detach` exits with 0 though the folder lacks that message's file. Should they warn?
- **`--short-names` can call your own file altered**, as NOTES.md asks about. I saw it stop with 2, and
  say to move the file out.
- **Ctrl-C can leave a hidden, unfinished copy in the folder**, named like
  `.plan.4d10d71a.pdf.….saving~`. The same command run again removes it, but it stays if that run
  leaves off `--short-names`. The ticket wants no extra file there.
- **`--name` misses a `filename*` that comes with a plain `filename`.** With `filename="resume.pdf";
  filename*=UTF-8''r%C3%A9sum%C3%A9.pdf`, `--name résumé` chooses nothing.
- **A TIFF isn't "named like" a picture.** scan.tif, sent as application/octet-stream, moves in spite
  of `<img src="scan.tif">`.
