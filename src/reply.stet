// What the console answers. An answer is any number of indented lines, and then one that isn't
// indented, which begins with "ok" or "error". So a program can tell where each answer ends.
import unicode { Align }

pub data Reply { summary: Text, lines: List<Text> = [] }

// A command that's refused has changed nothing, unless its reason is `unsure`.
pub data Refusal { reason: Reason, summary: Text, lines: List<Text> = [] }

pub type Reason =
  | syntax    // The line isn't a command, or a value in it is out of range.
  | denied    // The client hasn't signed in.
  | missing   // Something that the command names doesn't exist.
  | broken    // The result would break a rule of the map. The lines say how.
  | conflict  // The command doesn't fit the map or the draft as they are.
  | stale     // The map or the draft has changed since the manager last saw it.
  | full      // A quota has been reached.
  | down      // The server can't do it for now.
  | unsure    // The disk failed, and the change may or may not have been saved.

pub fn ok(summary: Str, take lines: List<Text> = []) -> Reply { Reply { summary, lines } }

pub fn refusal(reason: Reason, summary: Str, take lines: List<Text> = []) -> Refusal {
  Refusal { reason, summary, lines }
}

pub fn Reply.encode(self) -> Text { encode(@lines, "ok {@summary}") }

pub fn Refusal.encode(self) -> Text { encode(@lines, "error {@reason.name}: {@summary}") }

fn encode(lines: [Text], last: Str) -> Text {
  var text = ""
  for line in lines { text.add("  {line}\n") }
  text.add("{last}\n")
  text
}

// Lines up rows under their headings, which are words. One that begins with > is for a column
// that's aligned to the right.
pub fn tabulate(headings: Str, take rows: List<List<Text>>) -> List<Text> {
  if rows.is_empty() { return [] }
  words = headings.words().list()
  rows.insert(0, words.map(word => copy word.trim_prefix(">")))
  alignments = words.map(word => if word.starts_with(">") { Align.right } else { Align.left })
  unicode.format_table(rows, alignments).lines().map(line => copy line)
}
