// Copies an mbox file a message at a time, so that only one message is ever in memory.
import file_changes { SaveBatch, SaveOptions }
import file_details
import io
import system { Disk }
import ./reader { Extent, Reader }

const byte_order_mark = "\u{feff}"

pub type Mbox {
  path: Path,
  file: io.File,
  pub readonly size: Size,
  stat: io.Stat,
  messages: List<Extent>,
}

pub data NotAMailbox { path: Text }

// Warns if there's text before the first message, since that may be mail that no command will see.
pub fn Mbox.open(path: Path) -> Mbox {
  claim if succeeds {
    any io.File.size(_) returned whole { whole == result.size }
  }

  file = io.open(path)
  stat = file.stat()
  if stat.kind is :folder { fail file.error(:is_folder) }
  if stat.kind is not :file { fail file.error(:not_file) }
  size = file.size()

  // Python would take a mark for the start of the first line, so it's only shown what follows.
  has_mark = file.read_exact(0, byte_order_mark.size) == byte_order_mark.bytes
  start = if has_mark { byte_order_mark.size } else { 0 }
  messages = find_messages(file, start, size)
  if messages.is_empty() and size > 0 { fail NotAMailbox { path: file.name } }
  if messages.first() is some(first) and not is_blank(file, start, first.start) {
    Log.line("detacher: the text before the first \"From \" line isn't a message")
  }

  Mbox { path, file, size, stat, messages }
}

fn find_messages(file: io.File, start: Size, end: Size) -> List<Extent> {
  found = Reader.find_messages((offset, most) => {
    at = start + offset
    read_range(file, at, max(at, min(at + most, end)))
  })

  found.map(extent => Extent { start: start + extent.start, end: start + extent.end })
}

fn is_blank(file: io.File, start: Size, end: Size) -> Bool {
  var has_text = false
  file.read_with(at: start, max_bytes: end - start, chunk => {
    if not chunk.trim().is_empty() { has_text = true }
  })

  not has_text
}

fn read_range(file: io.File, start: Size, end: Size) -> List<u8> {
  claim if succeeds {
    any io.File.read_exact(_, at, size) returned got {
      at == start and size == end - start and got == result
    }
  }

  file.read_exact(start, end - start) else fail file.error(:changed)
}

// Fails if the file has been changed or replaced since it was opened, as when mail is delivered.
fn Mbox.check_unchanged(self) {
  if io.stat(@path) != @stat { fail @file.error(:changed) }
}

pub fn Mbox.message_count(self) -> Size { @messages.size }

pub fn Mbox.message(self, index: Size) -> List<u8> {
  message = read_range(@file, @messages[index].start, @messages[index].end)
  @check_unchanged()
  message
}

// Where the blank line after a message ends, or the message itself if it has none.
fn Mbox.gap_end(self, index: Size) -> Size { @messages.get(index + 1)?.start else @size }

// Python takes a blank line for part of the message if it ends in CR LF.
pub fn Mbox.size_without_blank_line(self, index: Size, message: [u8]) -> Int {
  has_gap = @messages[index].end < @gap_end(index)
  if not has_gap and message.ends_with("\n\r\n") { message.size - 2 } else { message.size }
}

// Passes the whole mailbox to `add`, with what `change` returns in place of each message. That is
// given the message's index too.
fn Mbox.rewrite<E>(
  self,
  add: fn([u8]) fails io.Error,
  change: fn(Size, [u8]) -> List<u8> fails E | io.Error,
) {
  // The file is read from start to end with nothing skipped, and each read is followed by a write.
  claim before read_range(_, start, _) { is_done_up_to(start) } except [add, change]
  claim if succeeds { is_done_up_to(@size) } except [add, change]
  claim before write_gap(gap, _) { last read_range returned gap } except [add, change]

  // No message is passed over as if it were a gap.
  claim if succeeds { write_message.calls.size == @messages.size } except [add, change]

  var at = 0
  for done, extent in @messages {
    invariant is_done_up_to(at) and write_message.calls.size == done

    write_gap(read_range(@file, at, extent.start), add)
    write_message(change(done, read_range(@file, extent.start, extent.end)), add)
    at = extent.end
  }

  write_gap(read_range(@file, at, @size), add)
  @check_unchanged()
}

spec fn is_done_up_to(at: Int) -> Bool {
  write_gap.calls.size + write_message.calls.size == read_range.calls.size
    and if read_range.calls.size == 0 {
      at == 0
    } else {
      last read_range(_, _, end) returned _ and end == at
    }
}

// Like `rewrite`, for just the chosen messages.
fn Mbox.extract<E>(
  self,
  chosen: [Bool],
  add: fn([u8]) fails io.Error,
  change: fn(Size, [u8]) -> List<u8> fails E | io.Error,
) {
  require chosen.size == @messages.size

  // The nth message that's read is the nth chosen one, and nothing else is read but the gap after
  // each.
  claim before read_range(_, start, end) {
    any index in 0..@messages.size {
      chosen.get(index) == true
        and write_gap.calls.size == count_chosen(chosen[..index])
        and if write_message.calls.size == write_gap.calls.size {
          start == @messages[index].start and end == @messages[index].end
        } else {
          start == @messages[index].end
            and end == if index + 1 < @messages.size { @messages[index + 1].start } else { @size }
        }
    }
  } except [add, change]

  claim before write_gap(gap, _) { last read_range returned gap } except [add, change]
  claim if succeeds {
    write_message.calls.size == count_chosen(chosen)
      and write_gap.calls.size == count_chosen(chosen)
      and read_range.calls.size == 2 * count_chosen(chosen)
  } except [add, change]

  for index, extent in @messages {
    invariant write_message.calls.size == count_chosen(chosen[..index])
      and write_gap.calls.size == write_message.calls.size
      and read_range.calls.size == 2 * write_message.calls.size

    if not chosen[index] { continue }
    write_message(change(index, read_range(@file, extent.start, extent.end)), add)
    write_gap(read_range(@file, extent.end, @gap_end(index)), add)
  }

  @check_unchanged()
}

spec fn count_chosen(chosen: [Bool]) -> Int { chosen.count(is_chosen => is_chosen) }

// A claim can't name the calls of `add`, so all output goes through these two.
fn write_gap(gap: [u8], add: fn([u8]) fails io.Error) { add(gap) }
fn write_message(message: [u8], add: fn([u8]) fails io.Error) { add(message) }

// Saves the rewritten mailbox under a name that has to be free. It appears whole or not at all.
pub fn Mbox.save_rewritten<E>(
  self,
  path: Path,
  change: fn(Size, [u8]) -> List<u8> fails E | io.Error,
) {
  file_changes.save_many(batch => @stage_rewritten(edit batch, path, change))
}

// The same, but it only appears when the batch is committed.
pub fn Mbox.stage_rewritten<E>(
  self,
  edit batch: SaveBatch,
  path: Path,
  change: fn(Size, [u8]) -> List<u8> fails E | io.Error,
) {
  stage_new(edit batch, path, add => @rewrite(add, change))
}

// Saves just the chosen messages in the same way, each with the blank line that follows it.
pub fn Mbox.save_chosen<E>(
  self,
  path: Path,
  chosen: [Bool],
  change: fn(Size, [u8]) -> List<u8> fails E | io.Error,
) {
  file_changes.save_many(batch => stage_new(edit batch, path, add => @extract(chosen, add, change)))
}

// Every mailbox is written here, under a name that has to be free.
fn stage_new<E>(
  edit batch: SaveBatch,
  path: Path,
  fill: fn(fn([u8]) fails io.Error) fails E | io.Error,
) {
  (folder, name) = free_place(path)
  batch.stage(folder, name, SaveOptions { overwrite: :nothing }, fill)
}

// Opens the folder that `path` is in, for that one name alone, which is all that our limits allow.
fn free_place(path: Path) -> (io.Folder, Text) {
  // The save would refuse the name too, but only after minutes of work.
  if io.stat_no_follow(path) is not none { fail io.error(path, :exists) }

  name = system.decode_file_name(path.name()?.bytes else fail io.error(path, :invalid))
  parent = path.display().strip_suffix(name) else fail io.error(path, :is_folder)
  folder_name = if parent.is_empty() { "." } else { parent }
  handle = match Disk.open_to_change(:path(path)) {
    :ok(opened) => opened
    :failed(reason) => fail io.error(path, reason)
  }

  (file_details.folder_of(io.File.of(handle, folder_name)), name)
}
