// These tests run the real main on a simulated machine.
import server/scenarios { becomes_true, run_command, start_command }

fn with_tool(scene: fn()) { scenarios.run(main, autostart: false, scene) }

test "the detective demonstrates any case" (number: u64, level: Level) with scenarios {
  culprit = mystery.deal(number, level, 2_000).culprit
  with_tool(() => {
    result = run_command("--watch --case {number} --level {level.name} --instructions 2000")
    expect result.exit_code == 0 and result.stdout.contains("> accuse {culprit.name}\n")
    expect result.stdout.contains("The murderer is {culprit.title()},")
    expect result.stdout.count("got a bit wrong") == level.herrings
    expect result.stdout.lines().all(line => line.size <= 80)
  })
}

test "a bad option is refused" with scenarios {
  options = each("--level absurd", "--case -1", "--instructions 1999", "--instructions 49000001")
  with_tool(() => {
    result = run_command(options)
    expect result.exit_code == 2 and result.stdout == ""
  })
}

test "the help lists each option on a line of its own" with scenarios {
  with_tool(() => {
    result = run_command("--help")
    expect result.exit_code == 0 and result.stdout.starts_with("usage: murder [options]\n")
    for option in ["--case N", "--level NAME", "--instructions N", "--watch"] {
      expect result.stdout.contains("\n  {option}  ")
    }
  })
}

const small_case = "--case 5 --instructions 2000"

test "typing the detective's moves wins the game" with scenarios {
  with_tool(() => {
    shown = run_command("--watch {small_case}").stdout
    moves = shown.lines().filter_map(line => line.cut_text(" left) > ").1)
    result = run_command(small_case, input: moves.join("\n"))
    expect result.exit_code == 0 and result.stdout.contains("YOU WIN.")
  })
}

test "the end of the input leaves the case open, and spoils nothing" with scenarios {
  with_tool(() => {
    result = run_command(small_case, input: "why\n3 b\n")
    expect result.exit_code == 0 and result.stdout.contains("The case stays open.")
    expect not result.stdout.contains("The murderer is")
  })
}

test "on a terminal, the prompt shows before anything is typed" with scenarios {
  with_tool(() => {
    process = start_command(small_case, has_terminal: true)
    expect becomes_true(1s, () => process.terminal_output().ends_with("(14 left) > "))
    process.type_text("why\n")
    expect becomes_true(1s, () => process.terminal_output().ends_with("(13 left) > "))
    process.type_text("quit\n")
    expect process.wait_for_exit(1s) == 0
  })
}

test "a reader that goes away ends the game with 141" with scenarios {
  with_tool(() => {
    process = start_command(small_case)
    process.close_output()
    expect process.wait_for_exit(1m) == 141
  })
}

const ending_of_case_547 = """
  The murderer is Jumpworth, the butler, who flipped bit 0 of the lantern at
  11:29 pm. The fatal bit's trail from the body is 4 questions long.

      "Thirty years of service, and never once a return value."

  """

// In this case `a` reaches the act in one question, and the fatal bit's trail takes four.
test "the ending says that its distance is the fatal bit's trail" with scenarios {
  (options, input) = each(("", "a\naccuse butler\n"), ("", "give up\n"), ("--watch", ""))
  with_tool(() => {
    result = run_command("--case 547 --level easy {options}", input: input)
    expect result.exit_code == 0 and result.stdout.ends_with("\n\n{ending_of_case_547}")
  })
}

// Plays a game, and returns the reply to each line.
fn replies_to(options: Str, lines: [Str]) -> List<Text> {
  result = run_command(options, input: lines.join("\n"))
  expect result.exit_code == 0

  // Every part but the last ends with a blank line and the start of the next prompt.
  parts = result.stdout.split_text(" left) > \n").list()
  parts[1..].map(part => Text(if part.ends_with("\n") { part } else { part.cut_last('\n').0 }))
}

const ending_of_case_2 = """
  The murderer is Old Stackpole, the gardener, who flipped bit 0 of the parcel
  at 10:15 pm. The fatal bit's trail from the body is 6 questions long.

      "They was going to sell my heap to the garbage collector."

  """

test "a suspect can be accused by the name that heads their testimony" with scenarios {
  with_tool(() => {
    expect replies_to("--case 2 --level easy", ["accuse Mrs Carry, the cook"])
      == ["Mrs Carry is led away, and is innocent. YOU LOSE.\n\n{ending_of_case_2}"]
  })
}

test "a name may have full stops and exclamation marks" with scenarios {
  with_tool(() => {
    replies = replies_to("--case 2 --level easy", [
      "code Mrs. Carry",
      "accuse Old Stackpole, the gardener!",
    ])
    expect replies[0].starts_with("The duties of Mrs Carry, the cook:\n")
    expect replies[1]
      == "You have no proof, but Old Stackpole bolts for the door. YOU WIN, by a lucky\nguess.\n\n{ending_of_case_2}"

    verdict = replies_to("--case 630 --level hard", ["accuse Dr.Checksum"])[0]
    expect verdict.starts_with("Dr Checksum is led away, and is innocent. YOU LOSE.\n")
    expect verdict.contains(
      "The murderer is Mrs Carry, the cook, who flipped bit 2 of the hatbox at 9:22\npm. The fatal bit's trail from the body is 14 questions long.\n"
    )
  })
}

test "a doubtful accusation is asked for again, for free" with scenarios {
  with_tool(() => {
    result = run_command(
      "--case 2 --level easy",
      input: "accuse gardener?\naccuse cook, butler\naccuse Polly Nomial, the cook\naccuse ...\naccuse, cook\na.\nquit\n",
    )
    expect result.stdout.count("(13 left) > \nName one of these, as in \"accuse butler\".\n") == 4
    expect result.stdout.count("(13 left) > \nI don't follow, Inspector.") == 2
    expect result.exit_code == 0 and result.stdout.ends_with("(13 left) > \nThe case stays open.\n")
  })
}

test "a repeated question shows its testimony again, and the next question goes to that"
    with scenarios {
  with_tool(() => {
    replies = replies_to("--case 2 --level easy", ["a", "b", "1a", "a", "notes", "quit"])
    expect replies[2] == "You've heard this already, so it's free.\n\n{replies[0]}"
    expect replies[3].starts_with("[4] Miss Parity, the governess, at 11:03 pm")
    expect replies[4] == """
      [1]  11:59 pm  Mrs Carry      wrote Lady Nibble            a:2 why:?
      [2]  11:30 pm  Colonel Panic  wrote the mustard            a:4 b:3 why:?
      [3]  11:11 pm  Polly Nomial   wrote the doorbell           a:? b:? why:?
      [4]  11:03 pm  Miss Parity    wrote the lantern            a:? b:? why:?

      """
  })
}

test "a hint, a refusal and the notes leave the next question where it was" with scenarios {
  with_tool(() => {
    replies = replies_to("--case 2 --level easy", [
      "a", "b", "1", "hint", "3c", "1b", "9", "notes", "why", "give up",
    ])
    expect replies[2].starts_with("[1] Mrs Carry, the cook, at 11:59 pm")
    expect replies[3].starts_with("Hercule Pointer: \"Look at testimony 3.")
    expect replies[4..7] == [
      "I don't follow, Inspector. Type help for a list.\n",
      "Testimony 1 has no lead \"b\".\n",
      "There's no testimony 9 in your notebook.\n",
    ]
    expect replies[8].starts_with("[4] The hall clock, at 11:59 pm (instruction 3,006,882)\n")
    expect replies[9].ends_with("> accuse gardener\n\n{ending_of_case_2}")
  })
}
