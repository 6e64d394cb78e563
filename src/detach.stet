// The detach command.
import ./attachment { Attachment }
import ./mbox { Mbox }
import ./report { Report }
import ./slimming { Slimming }
import ./store { Store }

pub fn detach(original: Path, slim: Path, folder: Path, min_size: Size) -> Report {
  // What's written in each message's place is what `slim` made of it, and its files are kept first.
  claim before mbox.write_message(written, _) {
    last mbox.read_range returned message and any slimming.slim(given, _, _) returned made {
      given == message and written == made.message and are_kept(made.attachments)
    }
  }

  // It never reports success for a part of the mailbox.
  claim if succeeds { Mbox.rewrite returned _ }

  mailbox = Mbox.open(original)
  var store = Store.open_to_add(folder), report = Report(mailbox.size)
  mailbox.save_rewritten(slim, message => {
    copy slim_and_store(message, min_size, edit store, edit report).message
  })

  report
}

spec fn are_kept(files: [Attachment]) -> Bool {
  every file in files {
    any Store.keep(_, kept) returned _ { kept == file }
  }
}

fn slim_and_store(
  message: [u8],
  min_size: Size,
  edit store: Store,
  edit report: Report,
) -> Slimming {
  // A message's files are in the folder before its notes are written anywhere.
  claim if succeeds {
    every file in result.attachments { store.names.has(file.digest) }
  }

  claim if succeeds {
    are_kept(result.attachments)
      and any slimming.slim(given, _, _) returned made { given == message and made == result }
  }

  made = slimming.slim(message, min_size, store.names)
  for file in made.attachments { report.add_attachment(store.keep(file), file.content.size) }

  report.add_message(made.outcome, message.size, made.message.size)
  made
}
