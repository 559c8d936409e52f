// These tests run the real main on a simulated machine.
import server/scenarios { CommandResult, read_file, read_file_bytes, run_command, write_file }

fn with_tool(scene: fn()) { scenarios.run(main, autostart: false, scene) }

test "the tool explains itself" with scenarios {
  with_tool(() => { expect run_command("--help").stdout.contains("ice trumpet") })
}

test "the help shows --given, for just the commands that take it" with scenarios {
  command = each("", "puzzle", "steps", "answer", "sound", "hint", "example", "book")
  with_tool(() => {
    expect run_command("{command} --help".trim()).stdout.contains("--given BREATH")
      == (command is "" | "puzzle" | "steps")
  })
}

test "what it makes is printed, or saved if there's a file to save it in" with scenarios {
  with_tool(() => {
    printed = run_command("steps easy 1")
    expect printed.exit_code == 0 and printed.stdout.starts_with("No. 1 · easy · Goat horn\n")
    expect run_command("steps easy 1 -o steps.txt") == CommandResult {}
    expect read_file("steps.txt") == printed.stdout
  })
}

test "each command makes its own thing, for the grade and number that it's given" with scenarios {
  piece = compose(:easy, 2)
  (command, expected) = each(
    ("example", sheets.example_sheet().into_bytes()),
    ("puzzle easy 2", sheets.puzzle_sheet_of(piece).into_bytes()),
    ("puzzle easy 2 --given 4TH", sheets.puzzle_sheet_of(piece, give(piece, "4th")).into_bytes()),
    ("answer easy 2", sheets.answer_sheet_of(piece).into_bytes()),
    ("steps easy 2", replies.walkthrough(piece).into_bytes()),
    ("sound easy 2", sound.record([8, 7, 6, 4, 1])),
  )
  with_tool(() => {
    expect run_command("{command} -o made") == CommandResult {}
    expect read_file_bytes("made") == expected
  })
}

test "a wrong command line exits with 2, and prints nothing" with scenarios {
  line = each(
    "",
    "steps",
    "steps easy",
    "steps tepid 1",
    "steps easy 0",
    "steps easy 1.5",
    "steps easy 1 --given",
    "puzzle easy 1 --given",
    "answer easy 1 --given 1st",
    "sound easy 1 --given 1st",
    "hint easy 1 --given 1st",
    "example --given 1st",
    "book b --given 1st",
    "sing",
    "book",
    "book b --each 0",
    "book b --from 9223372036854775807 --each 2",
  )
  with_tool(() => {
    result = run_command(line)
    expect result.exit_code == 2 and result.stdout == "" and result.stderr != ""
  })
}

test "a book whose numbers would run past the largest is refused for that" with scenarios {
  with_tool(() => {
    result = run_command("book b --from 9223372036854775807 --each 2")
    expect result.exit_code == 2 and result.stdout == "" and result.stderr.contains("largest")
  })
}

// A file is in the folder's way, so a count that's accepted gets no further than exiting with 1.
fn expect_count_checked(count: Int) {
  write_file("b", "mine")
  result = run_command("book b --each {count}")
  expect result.stdout == "" and result.exit_code == if 1 <= count <= 1000 { 1 } else { 2 }
  if count > 1000 {
    expect result.stderr.words().any(word => word.trim_chars(",") == "1000")
  }
}

test "a book takes just the counts from 1 to 1000" (count: Int) with scenarios {
  with_tool(() => expect_count_checked(count))
}

test "a book takes a count of 1 or 1000, and none beyond them" with scenarios {
  count = each(0, 1, 1000, 1001, Int.max_value())
  with_tool(() => expect_count_checked(count))
}

test "the help gives a book's limit" with scenarios {
  command = each("--help", "book --help")
  with_tool(() => { expect run_command(command).stdout.contains(" 1000") })
}

test "a file that can't be saved exits with 1" with scenarios {
  with_tool(() => {
    result = run_command("steps easy 1 -o nowhere/steps.txt")
    expect result.exit_code == 1 and result.stderr.contains("no such file or folder")
  })
}

test "a hint comes from the marks on standard input, and is printed or saved" with scenarios {
  (input, hint) = each(
    (
      "1st: crosses A\n2nd: crosses A\n3rd: crosses A\n4th: crosses A\n",
      "To melt A's 5 layers, the 5th breath must cross it.\n5th: crosses A\n",
    ),
    ("\n1st: misses A", "Line 2 is wrong about A.\n"),
  )
  with_tool(() => {
    expect run_command("hint easy 2", input: input) == CommandResult { stdout: hint }
    expect run_command("hint easy 2 -o hint.txt", input: input) == CommandResult {}
    expect read_file("hint.txt") == hint
  })
}

test "a refused line goes before a mistaken one, exits with 2, and makes nothing" with scenarios {
  command = each("hint easy 2", "hint easy 2 -o hint.txt")
  with_tool(() => {
    expect run_command(command, input: "1st: misses A\n\n6th: crosses A\n")
      == CommandResult { exit_code: 2, stderr: "trumpet: line 3: this puzzle has no 6th breath\n" }
    expect read_file("hint.txt") is none
  })
}

test "a given breath is spelled as in a mark, in either case" with scenarios {
  name = each("2nd", "2ND")
  with_tool(() => {
    expect run_command("steps easy 1 --given {name}").stdout.lines()[..5] == [
      "No. 1 · easy · Goat horn · 2nd breath given",
      "",
      "Given: the 2nd breath goes ABCEGHKMP to the bell.",
      "",
      " 1. To melt A's 5 layers, the 1st, 3rd, 4th and 5th breaths must cross it.",
    ]
  })
}

test "a breath that can't be given is named, exits with 2, and makes nothing" with scenarios {
  set_time_limit(120s)
  command = each("steps easy 1", "steps easy 1 -o made", "puzzle easy 1", "puzzle easy 1 -o made")
  name = each("third", "6th", "6TH", "0th", "2th", "3")
  stderr = "trumpet: can't give {name}: this puzzle's breaths are written 1st to 5th\n"
  with_tool(() => {
    expect run_command("{command} --given {name}") == CommandResult { exit_code: 2, stderr }
    expect read_file("made") is none
  })
}
