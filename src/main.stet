// detacher detach MAILBOX SLIM FOLDER [--min-size BYTES] [--short-names] [FILTERS]
// detacher restore SLIM RESTORED FOLDER
// detacher list MAILBOX [FOLDER] [FILTERS]
// detacher fetch MAILBOX OUT FOLDER [FILTERS]
//
// Exits with 1 if some messages can't be restored, and with 2 for any other failure.
import cli
import file_changes
import file_details
import io
import sha256
import system
import ./attachment
import ./detach
import ./filters { Filters }
import ./listing
import ./mbox
import ./restore { Unrestored }
import ./store

// Files are written in just two ways, and with each the system itself refuses a name that's taken.
claim never uses files except [
  files.read,
  io.Folder.open_or_create,
  io.Folder.lock,
  io.Folder.save_new,
  io.Folder.sync,
  system.Disk.open_to_change,
  file_details.folder_of,
  file_changes.save_many,
  file_changes.SaveBatch.stage,
]

claim before file_changes.SaveBatch.stage(_, _, _, options, _) { options.overwrite is :nothing }

// Each file that's added to the folder has its contents' SHA-256, or the start of it, in its name.
claim before io.Folder.save_new(_, name, content, _, _) {
  attachment.is_name_for(name, sha256.sha256(content))
}

// Moves bulky attachments out of an mbox file into a folder, and puts them back.
type Command =
  // write a slim copy of MAILBOX, and store the chosen messages' attachments in FOLDER
  | detach(mailbox: cli.File, slim: cli.File, folder: cli.File, DetachOptions, Filters)
  // write a copy of SLIM that has its attachments back from FOLDER
  | restore(slim: cli.File, restored: cli.File, folder: cli.File)
  // print a line for each chosen message and its notes, and check that FOLDER can restore them
  | list(mailbox: cli.File, folder: cli.File?, Filters)
  // write a mailbox of just the chosen messages, with their attachments back from FOLDER
  | fetch(mailbox: cli.File, out: cli.File, folder: cli.File, Filters)

data DetachOptions {
  min_size: Size = 10_000,  // leave attachments that are smaller than this
  short_names: Bool,        // name new files with 8 digits of their checksum, and not all 64
}

Command is cli.Cli
DetachOptions is cli.Cli { min_size as "--min-size BYTES" }

fn run(command: Command) -> u8 {
  // The exit code is never 0 if a message was listed as not restored, or as not restorable.
  claim if succeeds and result == 0 {
    every restore.restore returned summary { summary.unrestored.is_empty() }
  }

  claim if succeeds and result == 0 {
    every detach.detach returned detached { detached.unrestorable.is_empty() }
  }

  claim if succeeds and result == 0 {
    every listing.list returned listed { listed.unrestorable.is_empty() }
  }

  claim if succeeds and result == 0 {
    every restore.fetch returned fetched { fetched.summary.unrestored.is_empty() }
  }

  match command {
    :detach(mailbox, slim, folder, options, filters) => {
      detached = detach.detach(
        mailbox.path(),
        slim.path(),
        folder.path(),
        options.min_size,
        filters,
        options.short_names,
      )
      finish(detached.unrestorable, "is already slim and can't be restored", detached.report.text())
    }
    :restore(slim, restored, folder) =>
      finish_restoring(restore.restore(slim.path(), restored.path(), folder.path()))
    :list(mailbox, folder, filters) => {
      listed = listing.list(mailbox.path(), folder?.path(), filters)
      finish(listed.unrestorable, "can't be restored")
    }
    :fetch(mailbox, out, folder, filters) => {
      fetched = restore.fetch(mailbox.path(), out.path(), folder.path(), filters)
      io.write_stdout(
        "Fetched {fetched.chosen.with_commas()} of {fetched.messages.with_noun("message")}.\n"
      )
      finish_restoring(fetched.summary)
    }
  }
}

fn finish_restoring(summary: restore.Summary) -> u8 {
  slim_count = summary.restored + summary.unrestored.size
  slim_messages = slim_count.with_noun("slim message", "slim messages")
  report = "Restored {summary.restored.with_commas()} of {slim_messages}.\n"
  finish(summary.unrestored, "wasn't restored", report)
}

// Every command ends here. It names each message that failed, prints any report, and returns the
// exit code.
fn finish(failed: [Unrestored], verdict: LogLine, report: Str? = none) -> u8 {
  for message in failed {
    _ = io.report(1, "detacher: message {message.number} {verdict}: {message.explanation()}")
  }

  if report is some(text) { io.write_stdout(text) }
  if failed.is_empty() { 0 } else { 1 }
}

fn main() -> u8 {
  system.private_file_modes()  // Mail is private, whatever the umask says.
  command = cli.read<Command>("detacher") catch e { return cli.report(e) }
  run(command) catch e {
    match e {
      io.Error(failure) => io.report(2, "detacher: {failure}")
      mbox.NotAMailbox(file) => io.report(2, "detacher: {file.path} isn't an mbox file")
      restore.NoMatch(_) => io.report(2, "detacher: no message matches")
      store.AlteredFile(file) => io.report(
        2,
        "detacher: {file.path} has been altered, so move it out of the folder and try again",
      )
    }
  }
}
