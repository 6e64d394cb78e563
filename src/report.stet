// Counts what detaching did, and the space that it saved.
import unicode
import ./slimming { Outcome }
import ./store { Kept }

data Tally { count: Int = 0, bytes: Int = 0 }

pub type Report {
  original_bytes: Int,
  removed_bytes: Int = 0,
  outcomes: Map<Outcome, Int> = Map(),
  files: Map<Kept, Tally> = Map(),
}

pub fn Report.new(original_bytes: Size) -> Report { Report { original_bytes } }

pub fn Report.add_message(edit self, outcome: Outcome, size_before: Size, size_after: Size) {
  @outcomes.increment(outcome)
  @removed_bytes += size_before - size_after
}

pub fn Report.add_attachment(edit self, kept: Kept, size: Size) {
  edit tally = @files.get_or_insert(kept, Tally {})
  tally.count += 1
  tally.bytes += size
}

pub fn Report.has(self, outcome: Outcome) -> Bool { @outcomes.has(outcome) }

fn Report.tally(self, kept: Kept) -> Tally { @files.get(kept) else Tally {} }

table label_of(kept: Kept) -> Str {
  :added    => "stored as new files"
  :found    => "already in the folder"
  :repeated => "repeats of those"
}

pub fn Report.text(self) -> Text {
  var rows: List<List<Text>> = [row("Messages", @outcomes.values().sum())]
  for outcome in Outcome.all {
    if @outcomes.get(outcome) is some(count) { rows.push(row("  {outcome.label}", count)) }
  }

  rows.push(row("Attachments moved", @files.values().sum(tally => tally.count)))
  for kept in Kept.all {
    if @files.get(kept) is some(tally) { rows.push(row("  {label_of(kept)}", tally.count)) }
  }

  added_bytes = @tally(:added).bytes
  saved_bytes = @removed_bytes - added_bytes
  share = if @original_bytes == 0 { "" } else { " ({saved_bytes * 100 / @original_bytes}%)" }
  rows.push(row("Original mailbox", @original_bytes, "bytes"))
  rows.push(row("Slim mailbox", @original_bytes - @removed_bytes, "bytes"))
  rows.push(row("Added to the folder", added_bytes, "bytes"))
  rows.push(row("Space saved", saved_bytes, "bytes{share}"))
  unicode.format_table(rows, [:left, :right])
}

fn row(label: Str, number: Int, unit: Str = "") -> List<Text> {
  [label, number.with_commas(), unit]
}
