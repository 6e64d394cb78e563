// Copies an mbox file a message at a time, so that only one message is ever in memory.
import io
import ./reader { Extent, Reader }

pub type Mbox { file: io.File, pub readonly size: Size, stat: io.Stat, messages: List<Extent> }

pub data NotAMailbox { path: Text }

pub fn Mbox.open(path: Path) -> Mbox {
  file = io.open(path)
  stat = file.stat()
  if stat.kind is :folder { fail file.error(:is_folder) }
  if stat.kind is not :file { fail file.error(:not_file) }
  size = file.size()
  messages = Reader.find_messages((at, most) => read_range(file, at, max(at, min(at + most, size))))
  if messages.is_empty() and size > 0 { fail NotAMailbox { path: file.name } }
  Mbox { file, size, stat, messages }
}

fn read_range(file: io.File, start: Size, end: Size) -> List<u8> {
  file.read_exact(start, end - start) else fail file.error(:changed)
}

// Passes the whole mailbox to `add`, with what `change` returns in place of each message. Fails if
// the file has changed since it was opened, as it would if mail were delivered.
fn Mbox.rewrite<E>(
  self,
  add: fn([u8]) fails io.Error,
  change: fn([u8]) -> List<u8> fails E | io.Error,
) {
  var at = 0
  for extent in @messages {
    add(read_range(@file, at, extent.start))
    add(change(read_range(@file, extent.start, extent.end)))
    at = extent.end
  }

  add(read_range(@file, at, @size))
  if @file.stat() != @stat { fail @file.error(:changed) }
}

// Saves the rewritten mailbox under a name that has to be free. It appears whole or not at all.
pub fn Mbox.save_rewritten<E>(self, path: Path, change: fn([u8]) -> List<u8> fails E | io.Error) {
  fail_if_taken(path)
  io.save_with(path, add => {
    @rewrite(add, change)
    fail_if_taken(path)  // A large mailbox takes minutes, so look again.
  })
}

fn fail_if_taken(path: Path) {
  if io.stat_no_follow(path) is not none { fail io.error(path, :exists) }
}
