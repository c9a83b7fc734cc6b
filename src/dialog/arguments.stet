// The arguments that resume or replay a match, written so that they can be pasted into a shell.
import cli
import /src/notation { order_text }
import /src/session { Session }

// What the command line asked for that a session doesn't hold. `pattern` is the line's text.
pub data Given { pattern: Text, is_report: Bool, out: cli.File? }

// An `--out` whose name can't be printed exactly is left out, since it would name another file.
pub data Resumption { arguments: Text, is_out_left_out: Bool }

pub fn to_resume(session: Session, given: Given) -> Resumption {
  var options = "--line {given.pattern} --play {session.players.name}"
  if given.is_report { options.add(" --report") }
  name = given.out.map(file => printable_name(file)) else none
  if name is some(text) { options.add(" --out {file_argument(text)}") }
  Resumption {
    arguments: with_moves(options, session),
    is_out_left_out: given.out is not none and name is none,
  }
}

pub fn to_replay(session: Session, given: Given) -> Text {
  with_moves("--line {given.pattern}", session)
}

fn with_moves(options: Str, session: Session) -> Text {
  var text = "{options}"
  for order in session.orders() { text.add(" {order_text(order)}") }
  text
}

// Returns none unless the name would come out as it is. A terminal obeys a control character, and
// doesn't show it.
fn printable_name(file: cli.File) -> Text? {
  name = try file.setting().exact_bytes().into_text()
  if Terminal.is_terminal(:output) and name.chars.any(c => c.is_unsafe_to_print()) { return none }
  name
}

const needs_no_quotes =
  ascii_set_where(c => c is 'a'..='z' | 'A'..='Z' | '0'..='9' | '.' | '_' | '-' | '/')

// Writes a file's name so that a shell passes it on unchanged, and it isn't taken for an option.
fn file_argument(name: Str) -> Text {
  path = if name.starts_with("-") { "./{name}" } else { "{name}" }
  if path.bytes.all(byte => needs_no_quotes.has(byte)) { return path }
  "'{path.replace("'", `'\''`)}'"
}
