// The person's end of the dialog: the standard streams, and the signals that interrupt them.
import io
import sockets
import system
import tasks
import unicode

// How long a signal waits for output that nobody is reading, before it ends the program anyway.
const signal_grace = 1s

// Lets `work` finish after Ctrl-C, a terminate or a hangup, but with no more input. Returns whether
// one came, and if so, that signal ends the program.
pub fn catch_signals(work: fn() fails io.Error) -> Bool {
  (_, received) = sockets.until_signal([:int, :term, :hup], signal_grace, work)
  signal = received else return false
  Signals.exit_with_signal(signal)
  true
}

// Whether a signal has come, inside `catch_signals`.
pub fn is_interrupted() -> Bool { tasks.is_canceled() }

// Prints even after a signal. It isn't buffered, so all of it has appeared before a wait for input.
pub fn say(text: Str) { as_cleanup(() => io.write_stdout(text)) }

pub fn warn(message: Str) { io.print_error("nightshift: {message}") }

// Returns the next line that isn't blank, or none at the end of input or after a signal. It doesn't
// read ahead, so whatever follows the match is left for the next program.
pub fn read_line() -> Text? {
  loop {
    line = io.read_stdin_line(system.no_limit) catch e {
      // The person still gets the arguments to resume with.
      if e.reason != :canceled { warn("{e}") }
      return none
    }

    text = (try line).utf8_lossy()
    if not unicode.trim(text).is_empty() { return unicode.trim(text) }
  }
}
