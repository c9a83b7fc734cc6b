// What it takes to run the real main on a simulated machine.
//
// The tests that do so are in command/, which has a file for each feature. In each file the short
// tests come first, and any whole transcripts last.
import server/scenarios {
  CommandResult, becomes_true, main_host, read_file, run_command, start_command, write_file,
}

pub fn with_tool(scene: fn()) { scenarios.run(main, autostart: false, scene) }

pub fn refusal(message: Str) -> CommandResult {
  CommandResult { exit_code: 2, stderr: "nightshift: {message}\n" }
}
