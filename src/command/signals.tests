// Leaving a match by a signal. test/signals.py sends real ones to the built program.
import unix { SignalKind }
import server/scenarios { becomes_true, read_file, start_command, write_file }
import /src/main { with_tool }
import /src/matches { ShortLength, random_pattern }
import /src/model { play_at_random }
import /src/session { Players }

test "Ctrl-C gives the arguments to resume with" with scenarios {
  with_tool(() => {
    tool = start_command("--line SSSS.SS --play amber")
    tool.type_text("5-4\n")
    expect becomes_true(1s, () => tool.stdout().contains("Beat 3."))
    tool.signal(:int)
    expect tool.wait_for_exit(1s) == 130
    expect tool.stdout().ends_with("9-10\n\nResume with: --line SSSS.SS --play amber 5-4 6-7\n")
  })
}

test "a signal creates and changes no file" with scenarios {
  (signal, out) = (each(SignalKind.int, :term, :hup), each("old", "new"))
  with_tool(() => {
    write_file("old", "an earlier match")

    // The move would end the match, if its line were finished.
    tool = start_command("--line S --play amber --out {out}")
    tool.type_text("1-2")
    expect tool.wait_for_exit(1s) is none
    tool.signal(signal)
    expect tool.wait_for_exit(100ms) == 128 + signal.number
    expect read_file("old") == "an earlier match" and read_file("new") is none
  })
}

test "a signal at any position prints what quit would, whatever is half typed" (
  length: ShortLength,
  players: Players,
  seed: u32,
  has_terminal: Bool,
) with scenarios {
  signal: SignalKind = each(:int, :term, :hup)
  half_typed = ["", "best", "undo", "resign", "quit", "3-"][seed / 7 % 6]
  model =
    play_at_random(random_pattern(length, seed), players.name, seed % 7, seed, options: " --out m")
  (played, some(arguments)) = model.output.cut_text("Resume with: ") else return
  with_tool(() => {
    tool = start_command(model.arguments, has_terminal: has_terminal)
    tool.type_text(model.input + half_typed)
    expect tool.wait_for_exit(1s) is none
    tool.signal(signal)
    expect tool.wait_for_exit(100ms) == 128 + signal.number
    printed = tool.stdout().replace("\r\n", "\n")
    expect printed.ends_with("\n\nResume with: {arguments}")
    expect has_terminal or printed == "{played}\nResume with: {arguments}"
  })
}
