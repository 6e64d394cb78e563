# Notes

## Open questions
- **Is a message with only a DKIM header "signed"?** We say no. Servers add one to nearly all mail,
  so almost nothing would be detached. It won't verify in the slim mailbox, and will again once
  the message is restored.
- **How large is "bulky"?** We say 10,000 decoded bytes or more, and `--min-size` changes that.
- **Which kind of mailbox?** We take one mbox file, and not a Maildir or a PST.
- **Does the body need an "inline" photo that it never refers to,** as a phone sends them? We say
  no, and move it, unless it's packed with the body in a multipart/related.

## Rules that must always hold
1. Restoring gives me each message back as it was, so every attachment has its name, its position
   and its bytes.
2. The text of my messages, and any picture that it refers to, stay in the mailbox.
3. Signed messages, and those that the reader finds defective, are copied untouched.
4. However often a file was sent, and under whatever names, the folder holds it once.
5. There's never a slim mailbox whose files aren't safely in the folder, even after a power cut.
6. Nothing that I already have is overwritten or removed.
7. A missing or altered file is reported, and is never restored as if it were the original.
