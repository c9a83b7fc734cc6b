// What --out saves, how a save fails, and the check that --play makes before it starts.
import server/scenarios {
  CommandResult, becomes_true, main_host, read_file, run_command, start_command, write_file,
}
import /src/main { refusal, with_tool }

test "--out saves what would have been printed" with scenarios {
  with_tool(() => {
    expect run_command("--line SS.S --out m") == CommandResult {}
    expect read_file("m") == run_command("--line SS.S").stdout
    expect run_command("--line SS.S --out missing/m").exit_code == 1
  })
}

test "a match played in person is saved as its replay arguments would save it" with scenarios {
  format = each("", "--report")
  with_tool(() => {
    unsaved = run_command("--line SSS.SS --play amber {format}", input: "1-2\nbest\nbest\n")
    expect unsaved.stdout.ends_with("\nReplay with: --line SSS.SS 1-2 10-9 1-2 6-7 1-2 4-3\n")
    expect run_command("--line SSS.SS --play amber {format} -o m", input: "1-2\nbest\nbest\n")
      == CommandResult { stdout: unsaved.stdout }
    expect read_file("m") == run_command("--line SSS.SS {format} 1-2 10-9 1-2 6-7 1-2 4-3").stdout
  })
}

test "a failed save comes after the replay arguments" with scenarios {
  with_tool(() => {
    main_host().edit_disk(disk => { disk.free_bytes = 0 })
    result = run_command("--line S --play amber -o m.svg", input: "1-2\n")
    expect result.exit_code == 1 and result.stdout.ends_with("\nReplay with: --line S 1-2\n")
    expect result.stderr.contains("m.svg")
  })
}

test "a match that can't be printed stops, and isn't saved" with scenarios {
  with_tool(() => {
    tool = start_command("--line S --play amber -o m")
    expect becomes_true(1s, () => tool.stdout().contains("Amber may bow: 1-2"))
    tool.close_output()
    tool.type_text("1-2\n")
    expect tool.wait_for_exit(1s) == 1 and read_file("m") is none
  })
}

test "--play refuses a folder, or a name in a missing one, before it starts" with scenarios {
  with_tool(() => {
    write_file("saved/keep.txt", "keep\n")
    input = "best\nbest\nbest\n"
    expect run_command("--line SSS --play both --out nodir/x.svg", input) == CommandResult {
      exit_code: 1,
      stderr: "nightshift: \"nodir/x.svg\": no such file or folder\n",
    }

    expect run_command("--line SSS --play both --out saved", input)
      == CommandResult { exit_code: 1, stderr: "nightshift: \"saved\": it's a folder\n" }
    expect run_command("--line SSS --play both --out nodir/x.svg 2-3", input)
      == refusal("move 1 (2-3): that arm's team isn't on turn")

    result = run_command("--line SSS --play both --out saved/match.svg 3-4", input: "best\nbest\n")
    expect result.exit_code == 0
      and result.stdout.ends_with("\nReplay with: --line SSS 3-4 2-1 3-4\n")
    expect read_file("saved/match.svg") == run_command("--line SSS 3-4 2-1 3-4").stdout
    expect read_file("saved/keep.txt") == "keep\n"
  })
}

test "--play starts exactly when its match could be saved, and touches nothing to find out"
    with scenarios {
  name = each("", "folder/", "folder/../", "file/", "missing/", "missing/../")
    + each("folder", "file", "new", ".", "..")
    + each("", "/")
  with_tool(() => {
    write_file("file", "an earlier match")
    write_file("folder/file", "another")
    changes = main_host().edit_disk(disk => disk.changes_tried)
    left = run_command("--line S --play amber --report --out {name}", input: "quit\n")
    expect main_host().edit_disk(disk => disk.changes_tried) == changes

    if run_command("--line S --report --out {name}").exit_code == 0 {
      expect left.exit_code == 3 and left.stderr == ""
    } else {
      expect left.exit_code == 1 and left.stdout == "" and left.stderr.contains("folder")
    }
  })
}
