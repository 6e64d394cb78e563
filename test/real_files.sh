#!/bin/sh
# Checks how $PROGRAM treats real files, which a simulated disk can't show: the permissions of what it
# writes, a folder or a pipe that's given as a mailbox, and output that's closed or lost.
set -eu

{
  printf 'From ann\nContent-Disposition: attachment; filename=scan.pdf\n'
  printf 'Content-Type: application/pdf\nContent-Transfer-Encoding: base64\n\n'
  seq 5000 | base64
} > in

umask 022
"$PROGRAM" detach in slim files > report
seq 5000 | cmp - files/scan.*.pdf
"$PROGRAM" restore slim out files > report
cmp in out

# Mail stays private, and a stored file is read-only.
test "$(ls -ld files files/* slim | cut -c1-10 | paste -sd" " -)" = 'drwx------ -r-------- -rw-------'

# A file with a short name is read-only too, and is all that its folder holds.
"$PROGRAM" detach in short-slim short --short-names > report
test "$(ls -A short)" = "scan.$(seq 5000 | sha256sum | cut -c1-8).pdf"
test "$(ls -l short/* | cut -c1-10)" = '-r--------'

# A Maildir is refused for what it is.
"$PROGRAM" detach files other files 2>&1 | grep -q 'a folder'

# A pipe has no size, and mustn't pass for an empty mailbox.
code=0
cat in | "$PROGRAM" detach /dev/stdin piped files 2> errors || code=$?
test "$code" = 2
test ! -e piped

# A list ends quietly when its reader has had enough, but not when its output is lost.
yes 'From ann' | head -n 20000 > many
"$PROGRAM" list many 2> errors | head -n 1 > first
test -s first
test ! -s errors
code=0
"$PROGRAM" list in > /dev/full 2> errors || code=$?
test "$code" = 2
