// detacher detach MAILBOX SLIM FOLDER [--min-size BYTES]
import cli
import io
import system
import ./detach
import ./mbox
import ./store

// Moves bulky attachments out of an mbox file into a folder, and puts them back.
type Command =
  // write a slim copy of MAILBOX, and store its attachments in FOLDER
  | detach(mailbox: cli.File, slim: cli.File, folder: cli.File, DetachOptions)

data DetachOptions {
  min_size: Size = 10_000,  // leave attachments that are smaller than this
}

Command is cli.Cli
DetachOptions is cli.Cli { min_size as "--min-size BYTES" }

fn run(command: Command) -> u8 {
  match command {
    :detach(mailbox, slim, folder, options) => {
      report = detach.detach(mailbox.path(), slim.path(), folder.path(), options.min_size)
      io.write_stdout(report.text())
      0
    }
  }
}

fn main() -> u8 {
  system.private_file_modes()  // Mail is private, whatever the umask says.
  command = cli.read<Command>("detacher") catch e { return cli.report(e) }
  run(command) catch e {
    match e {
      io.Error(failure) => io.report(2, "detacher: {failure}")
      mbox.NotAMailbox(file) => io.report(2, "detacher: {file.path} isn't an mbox file")
      store.AlteredFile(file) => io.report(
        2,
        "detacher: {file.path} has been altered, so move it out of the folder and try again",
      )
    }
  }
}
