// What earlier releases wrote, for the tests. Each folder in earlier/ has a whole mailbox, its slim
// copy and the files that were moved out. People keep theirs for years, so never regenerate these.

// One message, whose attachment plan.csv was stored under its long name.
pub const whole_plan: Str = embed "earlier/long_names/whole.mbox"
pub const slim_plan: Str = embed "earlier/long_names/slim.mbox"
pub const plan_file = "plan.57f2afeace8cb98198df520c349f58f026aad9e5b7fbbd3c40a86cdfa4388e75.csv"
pub const plan_contents: Str = embed "earlier/long_names/files/plan.57f2afeace8cb98198df520c349f58f026aad9e5b7fbbd3c40a86cdfa4388e75.csv"

// Four messages, of which the first three were slimmed with `--short-names`. The second has a
// renamed copy of the first one's file, and a revised one. The third's attachment has no name.
pub const whole_thread: Str = embed "earlier/short_names/whole.mbox"
pub const slim_thread: Str = embed "earlier/short_names/slim.mbox"
const stored_files = embed "earlier/short_names/files/"

// Returns the contents of each file that `slim_thread` needs, by its name.
pub fn thread_files() -> Map<Text, Text> {
  Map.of(stored_files, ((name, contents)) => (copy name, contents.utf8_lossy()))
}
