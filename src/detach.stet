// The detach command.
import file_changes
import ./attachment { Attachment, Digest }
import ./filters { Filters }
import ./mbox { Mbox }
import ./notes { Problem }
import ./report { Report }
import ./restore { Unrestored }
import ./slimming { Slimming }
import ./store { Store }

// `unrestorable` has the messages that were already slim, and that the folder can't restore. Anyone
// can send such a message, so it doesn't stop the run.
pub data Detached { report: Report, unrestorable: List<Unrestored> }

pub fn detach(
  original: Path,
  slim: Path,
  folder: Path,
  min_size: Size,
  filters: Filters = Filters {},
  uses_short_names: Bool = false,
) -> Detached {
  // What's written in a chosen message's place is what `slim` made of it, and its files are kept
  // first. Any other is written as it was read.
  claim before mbox.write_message(written, _) {
    last mbox.read_range returned message
      and last Filters.choose returned chosen
      and if chosen.get(mbox.write_message.calls.size) == true {
        any slimming.slim(given, _, _) returned made {
          given == message and written == made.message and are_kept(made.attachments)
        }
      } else {
        written == message
      }
  }

  // It never reports success for a part of the mailbox.
  claim if succeeds { Mbox.rewrite returned _ }

  // Messages that were already slim are checked before the mailbox appears, and no failure is lost.
  claim before check_already_slim(_, _) { file_changes.SaveBatch.commit never called }
  claim if succeeds and (result.report.has(:already_slim) or result.report.has(:not_chosen)) {
    any check_already_slim(_, _) returned failed { failed == result.unrestorable }
  }

  mailbox = Mbox.open(original)
  chosen = filters.choose(mailbox)
  var store = Store.open_to_add(folder, uses_short_names), report = Report(mailbox.size)
  unrestorable = file_changes.save_many(batch => {
    mailbox.stage_rewritten(edit batch, slim, (index, message) => {
      copy slim_and_store(message, chosen[index], min_size, edit store, edit report).message
    })

    // This comes last, since a later message may supply a file that an earlier one needs.
    may_have_slim = report.has(:already_slim) or report.has(:not_chosen)
    if may_have_slim { check_already_slim(mailbox, store) } else { [] }
  })

  Detached { report, unrestorable }
}

// Restores each slim message in memory, and returns those that fail. The others' files are synced,
// since someone may only just have copied them into the folder.
fn check_already_slim(mailbox: Mbox, store: Store) -> List<Unrestored> {
  claim if succeeds {
    any Store.sync(_, synced) returned _ {
      every index in 0..mailbox.message_count() { is_accounted_for(index, result, synced) }
    }
  }

  var unrestorable = List<Unrestored>(), needed = Set<Digest>()
  for index in 0..mailbox.message_count() {
    invariant every done in 0..index { is_accounted_for(done, unrestorable, needed) }

    message = mailbox.message(index)
    if not notes.is_slim(message) { continue }
    {
      _ = restore.restore_from(store, message)
      needed.extend(notes.files_needed(message))
    } catch Problem(problem) {
      unrestorable.push(Unrestored(index + 1, problem, store))
    }
  }

  store.sync(needed)
  unrestorable
}

// The message isn't slim, or it's listed by its number, or it was restored from files in `synced`.
spec fn is_accounted_for(index: Int, listed: [Unrestored], synced: Set<Digest>) -> Bool {
  any Mbox.message(_, asked) returned message {
    asked == index
      and (not notes.is_slim(message)
        or (any entry in listed { entry.number == index + 1 })
        or ((any restore.restore_from(_, given) returned _ { given == message })
          and notes.files_needed(message) returns needed
          and every digest in needed { synced.has(digest) }))
  }
}

spec fn are_kept(files: [Attachment]) -> Bool {
  every file in files {
    any Store.keep(_, kept) returned _ { kept == file }
  }
}

fn slim_and_store(
  message: [u8],
  is_chosen: Bool,
  min_size: Size,
  edit store: Store,
  edit report: Report,
) -> Slimming {
  // A message's files are in the folder before its notes are written anywhere.
  claim if succeeds and is_chosen {
    are_kept(result.attachments)
      and any slimming.slim(given, _, _) returned made { given == message and made == result }
  }

  claim if not is_chosen { Store.keep never called }
  claim if succeeds and not is_chosen { result.message == message and report.has(:not_chosen) }
  claim if succeeds and (old report).has(:not_chosen) { report.has(:not_chosen) }
  claim if succeeds {
    report.has(:already_slim)
      == ((old report).has(:already_slim) or (is_chosen and notes.is_slim(message)))
  }

  made = if is_chosen {
    slimming.slim(message, min_size, (edit file, planned) => store.choose_name(edit file, planned))
  } else {
    slimming.not_chosen(message)
  }

  for file in made.attachments { report.add_attachment(store.keep(file), file.content.size) }

  report.add_message(made.outcome, message.size, made.message.size)
  made
}
