// Leaving a match by quit or the end of input, and the arguments to resume it with.
import shlex
import server/scenarios { read_file, run_command, start_command }
import /src/main { with_tool }
import /src/session { Players }

test "leaving early gives the arguments to resume with, and writes no file" with scenarios {
  input = each("", "quit\n1-2\n")
  with_tool(() => {
    result = run_command("--play both --report -o m", input)
    expect result.exit_code == 3 and result.stderr == "" and read_file("m") is none
    expect result.stdout.ends_with(
      "\nResume with: --line SSSSS.SSSS.SSSSSSS.S --play both --report --out m\n"
    )
  })
}

test "the arguments to resume with keep --report and --out" with scenarios {
  (given, input, resumed) = each(
    (
      "--line SSS --play both --out match.svg",
      "3-4\nquit\n",
      "SSS --play both --out match.svg 3-4",
    ),
    (
      `-o "night's end.txt" --report --play amber --line SSSS.SS`,
      "5-4\n",
      `SSSS.SS --play amber --report --out 'night'\''s end.txt' 5-4 6-7`,
    ),
    ("--line SSS --play amber --out=-x.svg", "quit\n", "SSS --play amber --out ./-x.svg"),
    ("--line SSS --play cobalt --report", "quit\n", "SSS --play cobalt --report 5-6"),
  )
  with_tool(() => {
    result = run_command(given, input)
    expect result.exit_code == 3 and result.stderr == ""
    expect result.stdout.ends_with("\nResume with: --line {resumed}\n")
  })
}

test "on a terminal, a name with a control character is left out, with a warning" with scenarios {
  name = each("a\tb", "a\rb", "a\u{1b}[2Jb")
  with_tool(() => {
    tool = start_command("--line S --play amber --report -o '{name}'", has_terminal: true)
    tool.type_text("quit\n")
    expect tool.wait_for_exit(1s) == 3
    expect tool.stdout().lines().has("Resume with: --line S --play amber --report")
    expect tool.stderr().starts_with("nightshift: --out is left out")
  })
}

// Much of this means something to a shell, or to the command itself.
const name_pieces: List<Text> = [
  "a", "Z9", "_", ".svg", "-", "--report", " ", "'", "\"", "\\", "$HOME", "`", "*", "~", "#", "=",
  ";", "!", "+", "é", "夜", "\t", "\n",
]

type NamePieces = List<u8> where 1 <= it.size <= 5

test "a match that is left and resumed saves just what it would have saved in one sitting" (
  pieces: NamePieces,
  is_report: Bool,
  players: Players,
) with scenarios {
  name = pieces.map(piece => name_pieces[piece % name_pieces.size]).join("")
  if name == "-" { return }  // The command refuses this one.
  format = if is_report { "--report" } else { "" }
  with_tool(() => {
    var arguments = "{shlex.quote("--out={name}")} {format} --play {players.name} --line SSSSSS"
    for _ in 0..2 {
      left = run_command(arguments, input: "best\nquit\n")
      expect left.exit_code == 3 and left.stderr == "" and read_file(name) is none
      arguments = left.stdout.cut_text("Resume with: ").1 else panic("there are no arguments")
    }

    expect run_command(arguments, input: "best\n".repeat(6)).exit_code == 0
    expect read_file(name) == run_command("--line SSSSSS {format}").stdout
  })
}
