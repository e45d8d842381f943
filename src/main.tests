// These tests run the real main on a simulated machine.
import server/scenarios { becomes_true, run_command, start_command }
import ./command_line { Questions }
import ./dealing
import ./help
import ./mystery { Level }

fn with_tool(scene: fn()) { scenarios.run(main, autostart: false, scene) }

// All that a game printed, the reply to each line that was typed, and the number in each prompt.
data Transcript { screen: Text, replies: List<Text>, prompts: List<Int> }

fn played(options: Str, lines: [Str] = []) -> Transcript {
  result = run_command(options, input: lines.join("\n"))
  expect result.exit_code == 0
  screen = result.stdout

  // Every part but the last ends with a blank line and the start of the next prompt.
  parts = screen.split_text(" left) > \n").list()
  replies =
    parts[1..].map(part => Text(if part.ends_with("\n") { part } else { part.cut_last('\n').0 }))
  prompts =
    screen.lines().filter_map(line => line.strip_prefix("(")?.cut_text(" left) > ").0.to_int())
  Transcript { screen, replies, prompts }
}

fn is_won_with_proof(options: Str, moves: [Text]) -> Bool {
  played(options, [moves.join("\n")]).screen.contains("turns pale. YOU WIN.")
}

// His questions along the trail, and then his accusation.
fn detectives_moves(options: Str) -> List<Text> {
  shown = played("--watch {options}").screen
  shown.lines().filter_map(line => line.cut_text(" left) > ").1).map(move => Text(move))
}

// The message of a command line that's refused.
fn refusal(options: Str) -> Text {
  result = run_command(options)
  expect result.exit_code == 2 and result.stdout == ""
  result.stderr
}

const small_case = "--case 5 --instructions 2000"

const every_lead = List.filled_by(100, at => "{at + 1}a\n{at + 1}b\n{at + 1}why\n").join("")

const ending_of_case_2 = """
  The murderer is Old Stackpole, the gardener, who flipped bit 0 of the parcel
  at 10:15 pm. The fatal bit's trail from the body is 6 questions long.

      "They was going to sell my heap to the garbage collector."

  """

const ending_of_case_547 = """
  The murderer is Jumpworth, the butler, who flipped bit 0 of the lantern at
  11:29 pm. The fatal bit's trail from the body is 4 questions long.

      "Thirty years of service, and never once a return value."

  """

// ---- A whole game ----

test "the case in README.md goes as it's shown there" with scenarios {
  with_tool(() => {
    Transcript { screen, replies, prompts } =
      played("--case 3 --level easy", ["why", "a", "b", "b", "b", "hint", "accuse butler"])
    expect screen.starts_with("""
       .------------------------------------------.
       |     M U R D E R   O F   A   B Y T E      |
       |   [0] [1] [1] [0]   [1] [X] [0] [1]      |
       '------------------------------------------'
         Case 3, easy

      Midnight at Heapstead Hall. Lord Octet lies overwritten in the library, at
      0x14.

          in life    1010 0001
          in death   0000 0000

      The coroner: "Crushed. Somebody took the armchair for empty, and put
      something down on it. Never mind what it was. Find out why they did it, and
      which bit misled them."

      The household ran 3,006,912 instructions this evening, and the death depends
      on 219,307 of them. One of those is the murder: somebody flipped the fatal
      bit, and the rest passed it on. You have 13 questions.

      [1] Colonel Panic, at 11:59 pm (instruction 3,006,909)
          "Confounded impertinence! I was to copy the inkwell. Here is how I left
          Lord Octet."

                                   bit  7654 3210
          a    the inkwell              0000 0000
          =    Lord Octet               0000 0000
          why  ask what made them do it

      Type a letter from the left, or why, to follow a lead. Type help for more.

      """)
    expect replies[2] == """
      [4] Polly Nomial, the maid, at 11:18 pm (instruction 2,662,364)
          "Ooh, is there a body? I was to BLEND the marmalade, where my stencil
          has a 1, with the teapot, where it has a 0. Here is how I left the
          snuffbox."

                                   bit  7654 3210
          a    the marmalade            0001 0000
          b    the teapot               1010 0000
               the stencil              0110 1001
          =    the snuffbox             1000 0000
          why  ask what made them do it

      """
    expect replies[4] == """
      [6] Jumpworth, the butler, at 10:41 pm (instruction 2,349,152)
          "Very good, Inspector. I was to SHIFT the gravy left by 1, and fill the
          gap from the top of the decanter. Here is how I left the marmalade."

                                   bit  7654 3210
          a    the gravy                0001 0000
          b    the decanter             0010 1000
          =    the marmalade            1010 0000
          why  ask what made them do it

      """
    expect replies[5] == """
      Hercule Pointer: "Look at testimony 6. By this very account, bit 7 of the
      marmalade should be 0. Yet it is 1! I think that you know whom to accuse."

      """
    expect replies[6] == """
      You read the testimony aloud, and Jumpworth turns pale. YOU WIN.

      The murderer is Jumpworth, the butler, who flipped bit 7 of the marmalade at
      10:41 pm. The fatal bit's trail from the body is 5 questions long.

          "Thirty years of service, and never once a return value."

      """
    expect prompts == [13, 12, 11, 10, 9, 8, 7]
  })
}

// ---- The command line ----

test "a bad option is refused by name" with scenarios {
  (name, value) = each(
    ("--level", "absurd"),
    ("--case", "-1"),
    ("--instructions", "1999"),
    ("--instructions", "49000001"),
    ("--questions", "many"),
    ("--questions", "12.5"),
    ("--questions", ""),
  )
  with_tool(() => { expect refusal("{name} {value}").contains(name) })
}

test "a length that's out of range is told the range" with scenarios {
  with_tool(() => {
    expect refusal("--instructions 1999").contains("2000 to 49000000")
  })
}

test "the help lists each option on a line of its own, with its range" with scenarios {
  with_tool(() => {
    expect played("--help").screen == """
      usage: murder [options]
      Murder of a Byte, a whodunnit for people who enjoy debugging.
        --case N          which case to open, or else one at random
        --level NAME      how long the trail is (one of easy, normal, hard) (normal by default)
        --questions N     how many questions you get, in place of the level's (too few for the case's trail are refused) (4 to 99)
        --instructions N  about how long the evening is (2000 to 49000000) (3000000 by default)
        --watch           watch the detective solve the case
        -h, --help

      """
  })
}

// ---- The terminal ----

test "on a terminal, the prompt shows before anything is typed" with scenarios {
  with_tool(() => {
    process = start_command(small_case, has_terminal: true)
    expect becomes_true(1s, () => process.terminal_output().ends_with("(14 left) > "))
    process.type_text("why\n")
    expect becomes_true(1s, () => process.terminal_output().ends_with("(13 left) > "))
    process.type_text("quit\n")
    expect process.wait_for_exit(1s) == 0
  })
}

test "the end of the input leaves the case open, and spoils nothing" with scenarios {
  with_tool(() => {
    screen = played(small_case, ["why", "3 b\n"]).screen
    expect screen.contains("The case stays open.") and not screen.contains("The murderer is")
  })
}

test "lines may end in CR LF, and nothing is read after an exit" with scenarios {
  with_tool(() => {
    lines = ["cast", "code", "code nobody", "", "?", "01 WHY", "exit", "why", ""]
    replies = played("--case 1 --instructions 2304", [lines.join("\r\n")]).replies
    expect replies[0] == """
        butler     Jumpworth      fond of polishing the spoons
        cook       Mrs Carry      fond of shelling peas
        maid       Polly Nomial   fond of folding napkins
        colonel    Colonel Panic  fond of refighting old campaigns
        vicar      Reverend Void  fond of renumbering the hymns
        doctor     Dr Checksum    fond of counting pills
        governess  Miss Parity    fond of marking sums
        gardener   Old Stackpole  fond of pruning binary trees

      """

    name_wanted = "Name one of these, as in \"code butler\".\n{replies[0]}"
    expect replies[1..] == [
      name_wanted,
      name_wanted,
      "I don't follow, Inspector. Type help for a list.\n",
      help.guide,
      "[2] The hall clock, at 11:59 pm (instruction 3,704)\n    \"Tick, tock. I sent for Colonel Panic.\"\n\n",
      "The case stays open.\n",
    ]
  })
}

test "a reader that goes away ends the game with 141" with scenarios {
  with_tool(() => {
    process = start_command(small_case)
    process.close_output()
    expect process.wait_for_exit(1m) == 141
  })
}

// ---- The detective, and the ending ----

test "the detective demonstrates any case" (number: u64, level: Level) with scenarios {
  culprit = dealing.deal(number, level, 2_000).crime.culprit
  with_tool(() => {
    screen = played("--watch --case {number} --level {level.name} --instructions 2000").screen
    expect screen.contains("> accuse {culprit.name}\n")
    expect screen.contains("The murderer is {culprit.title()},")
    expect screen.count("got a bit wrong") == level.herrings
    expect screen.lines().all(line => line.size <= 80)
  })
}

test "the detective follows a trail into a pastime" with scenarios {
  with_tool(() => {
    expect played("--case 137 --level easy --watch").screen.ends_with("""
      Hercule Pointer: "We want bit 1 of the ledger, and that came from bit 7 of
      the gardener's tally."

      (9 left) > b

      [6] Old Stackpole, the gardener, at 10:37 pm (instruction 2,317,846)
          "Forty years I've been here. I was to ROTATE the gardener's tally left
          by 3. Here is how I left the gardener's tally."

                                   bit  7654 3210
          a    the gardener's tally     1110 0110
          =    the gardener's tally     1011 0111
          why  ask what made them do it

      Hercule Pointer: "By this very account, bit 7 of the gardener's tally should
      be 0. Yet it is 1!"

      (8 left) > accuse gardener

      The murderer is Old Stackpole, the gardener, who flipped bit 7 of the
      gardener's tally at 10:37 pm. The fatal bit's trail from the body is 5
      questions long.

          "They was going to sell my heap to the garbage collector."

      """)
  })
}

test "typing the detective's moves wins the game" with scenarios {
  with_tool(() => {
    expect is_won_with_proof(small_case, detectives_moves(small_case))
  })
}

// In this case `a` reaches the act in one question, and the fatal bit's trail takes four.
test "the ending says that its distance is the fatal bit's trail" with scenarios {
  (options, input) = each(("", "a\naccuse butler\n"), ("", "give up\n"), ("--watch", ""))
  with_tool(() => {
    screen = played("--case 547 --level easy {options}", [input]).screen
    expect screen.ends_with("\n\n{ending_of_case_547}")
  })
}

// ---- Questions, hints and notes ----

test "a repeated question shows its testimony again, and the next question goes to that"
    with scenarios {
  with_tool(() => {
    replies = played("--case 2 --level easy", ["a", "b", "1a", "a", "notes", "quit"]).replies
    expect replies[2] == "You've heard this already, so it's free.\n\n{replies[0]}"
    expect replies[3].starts_with("[4] Miss Parity, the governess, at 11:03 pm")
    expect replies[4] == """
      [1]  11:59 pm  Mrs Carry      wrote Lady Nibble            a:2 why:?
      [2]  11:30 pm  Colonel Panic  wrote the mustard            a:4 b:3 why:?
      [3]  11:11 pm  Polly Nomial   wrote the doorbell           a:? b:? why:?
      [4]  11:03 pm  Miss Parity    wrote the lantern            a:? b:? why:?

      """
  })
}

test "a hint, a refusal and the notes leave the next question where it was" with scenarios {
  with_tool(() => {
    replies = played("--case 2 --level easy", [
      "a", "b", "1", "hint", "3c", "1b", "9", "notes", "why", "give up",
    ]).replies
    expect replies[2].starts_with("[1] Mrs Carry, the cook, at 11:59 pm")
    expect replies[3].starts_with("Hercule Pointer: \"Look at testimony 3.")
    expect replies[4..7] == [
      "I don't follow, Inspector. Type help for a list.\n",
      "Testimony 1 has no lead \"b\".\n",
      "There's no testimony 9 in your notebook.\n",
    ]
    expect replies[8].starts_with("[4] The hall clock, at 11:59 pm (instruction 3,006,882)\n")
    expect replies[9].ends_with("> accuse gardener\n\n{ending_of_case_2}")
  })
}

test "a hint follows the trail from the body, even after a short cut to the murderer"
    with scenarios {
  with_tool(() => {
    Transcript { replies, prompts, .. } =
      played("--case 547 --level easy --questions 4", ["a", "hint", "accuse butler"])
    expect replies[1..] == [
      "Hercule Pointer: \"Look at testimony 1. This one only did as they were told.\nBut by whom? Ask 1why.\"\n",
      "You read the testimony aloud, and Jumpworth turns pale. YOU WIN.\n\n{ending_of_case_547}",
    ]
    expect prompts == [4, 3, 2]
  })
}

test "a value that nobody wrote has no lead to follow" with scenarios {
  with_tool(() => {
    lines = ["a", "a", "b", "a", "a", "b", "a", "notes"]
    Transcript { replies, prompts, .. } =
      played("--case 148 --level hard --instructions 2000", lines)
    expect replies[4].contains("the butler's tray[1]     1000 1011   untouched since six o'clock\n")
    expect replies[5] == "Testimony 6 has no lead \"b\".\n" and prompts[5..7] == [14, 14]
    expect replies[7] == """
      [1]  11:59 pm  Reverend Void  wrote Lady Nibble            a:2 why:?
      [2]  11:41 pm  Dr Checksum    wrote the lantern            a:3 b:? why:?
      [3]  11:37 pm  Jumpworth      wrote the decanter           a:? b:4 why:?
      [4]  11:09 pm  Jumpworth      wrote the butler's tally     a:5 why:?
      [5]  11:09 pm  Jumpworth      wrote the butler's tally     a:6 b:? why:?
      [6]  11:09 pm  Jumpworth      wrote the butler's trinket   a:7 why:?
      [7]  11:08 pm  Jumpworth      wrote the butler's finger    a:? why:?

      """
  })
}

test "asking why leads back to the start of the evening, and no further" with scenarios {
  with_tool(() => {
    options = "--case 18446744073709551615 --level easy --instructions 2000 --questions 16"
    replies = played(options, ["a\na{"\nwhy".repeat(15)}", "hint", "notes", "quit"]).replies
    time_to_accuse = "You have no questions left. Read your notes, and then accuse someone.\n"
    expect replies[15..18] == [
      "[17] The hall clock, at 6:00 pm (instruction 0)\n    \"Tick, tock. I began the evening.\"\n\n\n{time_to_accuse}",
      "Testimony 17 has no lead \"why\".\n",
      time_to_accuse,
    ]
    expect replies[18].lines()[15..] == [
      "[16]  6:00 pm  The hall clock tested the clock hand        a:? why:17",
      "[17]  6:00 pm  The hall clock made a call                 ",
    ]
  })
}

// The notes of a hard case whose questions have all been spent, and which had a reconstruction.
fn full_notes(questions: Int) -> Text {
  replies = played("--case 2 --level hard --questions {questions}", [
    "{every_lead}suppose 1 bit 0",
    "notes",
  ]).replies
  replies[replies.size - 2]
}

test "a hundredth testimony moves every testimony's line along by a space" with scenarios {
  with_tool(() => {
    supposed = "Had [1] left 0000 0010: Sir Little Endian dead"
    expect full_notes(98).lines()[98..]
      == ["[99]  9:52 pm  The hall clock made a call                  why:78", supposed]

    notes = full_notes(99)
    expect notes.starts_with("[1]   11:59 pm  ")
    expect notes.lines()[98..] == [
      "[99]   9:52 pm  The hall clock made a call                  why:78",
      "[100] 10:11 pm  The hall clock made a call                  why:51",
      supposed,
    ]
  })
}

// ---- Naming a suspect ----

test "a suspect can be accused by the name that heads their testimony" with scenarios {
  with_tool(() => {
    expect played("--case 2 --level easy", ["accuse Mrs Carry, the cook"]).replies
      == ["Mrs Carry is led away, and is innocent. YOU LOSE.\n\n{ending_of_case_2}"]
  })
}

test "a name may have full stops and exclamation marks" with scenarios {
  with_tool(() => {
    replies = played("--case 2 --level easy", [
      "code Mrs. Carry",
      "accuse Old Stackpole, the gardener!",
    ]).replies
    expect replies[0].starts_with("The duties of Mrs Carry, the cook:\n")
    expect replies[1]
      == "You have no proof, but Old Stackpole bolts for the door. YOU WIN, by a lucky\nguess.\n\n{ending_of_case_2}"

    verdict = played("--case 630 --level hard", ["accuse Dr.Checksum"]).replies[0]
    expect verdict.starts_with("Dr Checksum is led away, and is innocent. YOU LOSE.\n")
    expect verdict.contains(
      "The murderer is Mrs Carry, the cook, who flipped bit 2 of the hatbox at 9:22\npm. The fatal bit's trail from the body is 14 questions long.\n"
    )
  })
}

test "a doubtful accusation is asked for again, for free" with scenarios {
  with_tool(() => {
    Transcript { replies, prompts, .. } = played("--case 2 --level easy", [
      "accuse gardener?",
      "accuse cook, butler",
      "accuse Polly Nomial, the cook",
      "accuse ...",
      "accuse, cook",
      "a.",
      "quit",
    ])
    expect replies[..4].all(it => it.starts_with("Name one of these, as in \"accuse butler\".\n"))
    expect replies[4..6].all(it => it.starts_with("I don't follow, Inspector."))
    expect replies[6..] == ["The case stays open.\n"] and prompts == List.filled(7, 13)
  })
}

// ---- Reconstructions ----

const seen_already = "You've seen this already, so it's free.\n\n"

// A reconstruction's reply. Each of `guests` is a value and a state.
fn reconstruction_page(number: Int, byte: Str, size: Str, guests: [Str; 4], left: Int) -> Text {
  """
    Suppose that testimony {number} had left {byte}.
    The household acts it out, in {size} instructions.

        Lord Octet          {guests[0]}
        Lady Nibble         {guests[1]}
        Sir Little Endian   {guests[2]}
        Great-Aunt Ascii    {guests[3]}

    Reconstructions left: {left}

    """
}

const spared_in_case_7 = [
  "0101 0001   alive", "0010 1110   alive", "1100 0001   alive", "0111 0100   alive",
]

const killed_in_case_7 = [
  "0101 0001   alive", "0010 1110   alive", "1100 0001   alive", "1110 1111   dead",
]

test "a theory can be tried out, and is in the notes and the help" with scenarios {
  with_tool(() => {
    replies = played("--case 7", [
      "why",
      "a",
      "b",
      "suppose bit 6",
      "suppose 4 bit 7",
      "suppose 4 left 1111 0000",
      "notes",
      "help",
    ]).replies
    expect replies[3..6] == [
      reconstruction_page(4, "1011 1111", "3,006,923", killed_in_case_7, 2),
      reconstruction_page(4, "0111 1111", "3,006,922", spared_in_case_7, 1),
      reconstruction_page(4, "1111 0000", "3,006,923", killed_in_case_7, 0),
    ]
    expect replies[6].lines()[4..] == [
      "Had [4] left 1011 1111: Great-Aunt Ascii dead",
      "Had [4] left 0111 1111: nobody dead",
      "Had [4] left 1111 0000: Great-Aunt Ascii dead",
    ]
    expect replies[7].contains("""
      where the trail leads

      These rerun the evening, and cost one of your three reconstructions:
        suppose 3 bit 7             with that bit of testimony 3's result flipped
        suppose 3 left 0110 0011    with that as its result
      One change can spread, so even the right bit may not save the victim.

      These are free:
      """)
  })
}

test "a red herring or the murder can be undone, and a repeat is free with none left"
    with scenarios {
  with_tool(() => {
    replies = played("--case 7", [
      "why\na\nb\na\na\nwhy\nwhy\na\na\na",
      "suppose 6 bit 3",
      "suppose 6 bit 0",
      "suppose bit 2",
      "suppose 10 bit 5",
      "suppose 11 left 01100011",
      "suppose 7 bit 0",
      "suppose left 0110 0111",
      "6",
      "11",
      "accuse gardener",
    ]).replies
    expect replies[10..17] == [
      reconstruction_page(6, "1111 1111", "3,006,923", killed_in_case_7, 2),
      reconstruction_page(6, "1111 0110", "3,006,922", spared_in_case_7, 1),
      reconstruction_page(11, "0110 0011", "3,006,920", spared_in_case_7, 0),
      "You have no reconstructions left.\n",
      seen_already + replies[12],
      "Testimony 7 wrote nothing.\n",
      "That's just what happened.\n",
    ]
    expect replies[17] == replies[4]
      and replies[18] == replies[9]
      and replies[19].contains("YOU WIN.")
  })
}

test "a supposition that's refused is free, and none moves the next question" with scenarios {
  with_tool(() => {
    replies = played("--case 2 --level easy", [
      "suppose",
      "suppose 1",
      "suppose 9 bit 8",
      "suppose left 1000",
      "suppose left 10 000000",
      "suppose bit 2.",
      "suppose 0 bit 2",
      "suppose 2 bit 2",
      "suppose left 1000 0100",
      "a\nwhy\nwhy",
      "suppose bit 0",
      "  SUPPOSE  1  Bit 2 ",
      "suppose 1 left 1000 0000",
      "a",
      "notes",
    ]).replies
    expect replies[..6].all(
      reply => reply == "Try \"suppose 3 bit 7\" or \"suppose 3 left 0110 0011\".\n"
    )
    expect replies[6..9] == [
      "There's no testimony 0 in your notebook.\n",
      "There's no testimony 2 in your notebook.\n",
      "That's just what happened.\n",
    ]

    guests = ["1010 0010   alive", "1000 0000   alive", "0011 0100   alive", "1000 1011   alive"]
    page = reconstruction_page(1, "1000 0000", "3,006,886", guests, 2)
    expect replies[12..15] == ["Testimony 4 wrote nothing.\n", page, seen_already + page]
    expect replies[15].starts_with("[5] The hall clock, at 11:29 pm (instruction 2,756,306)\n")
    expect replies[16].lines()[5..] == ["Had [1] left 1000 0000: nobody dead"]
  })
}

test "another guest may die in the victim's place, and a repeated hint stays free" with scenarios {
  with_tool(() => {
    lines = ["a", "hint", "suppose bit 2", "suppose bit 0", "suppose 1 bit 0", "hint", "notes"]
    Transcript { replies, prompts, .. } = played("--case 17 --level easy", lines)
    (lord, lady, sir, aunt) =
      ("0111 1110   alive", "0110 0011   alive", "0110 1001   alive", "1001 1011   alive")
    expect replies[2..6] == [
      reconstruction_page(2, "0000 0000", "3,007,090", [lord, lady, sir, aunt], 2),
      reconstruction_page(2, "0000 0101", "3,007,090", [lord, "0100 0100   dead", sir, aunt], 1),
      reconstruction_page(1, "0100 0101", "3,007,090", ["0100 0101   dead", lady, sir, aunt], 0),
      replies[1],
    ]
    expect replies[6].lines()[2..] == [
      "Had [2] left 0000 0000: nobody dead",
      "Had [2] left 0000 0101: Lady Nibble dead",
      "Had [1] left 0100 0101: Lord Octet dead",
    ]
    expect prompts == [13, 12, 11, 11, 11, 11, 11, 11]
  })
}

test "a finger that strays from its tray may kill a second guest" with scenarios {
  with_tool(() => {
    replies = played("--case 50 --level hard", [
      "a\na\nb\na\na\na",
      "suppose left 1001 0101",
      "suppose left 1001 0110",
      "suppose left 0000 1011",
      "notes",
    ]).replies
    (lord, lady, sir, aunt) =
      ("0100 0001   alive", "1011 0001   alive", "0001 1101   dead", "0000 0000   alive")
    expect replies[6..9] == [
      reconstruction_page(7, "1001 0101", "3,006,917", [lord, "1001 1101   dead", sir, aunt], 2),
      reconstruction_page(7, "1001 0110", "3,006,917", [lord, lady, "1001 1101   dead", aunt], 1),
      reconstruction_page(7, "0000 1011", "3,006,917", [lord, lady, sir, aunt], 0),
    ]
    expect replies[9].lines()[7..] == [
      "Had [7] left 1001 0101: Lady Nibble, Sir Little Endian dead",
      "Had [7] left 1001 0110: Sir Little Endian dead",
      "Had [7] left 0000 1011: Sir Little Endian dead",
    ]
  })
}

test "reconstructions work when the questions are gone, and may shorten the evening"
    with scenarios {
  with_tool(() => {
    replies = played("--case 2 --level easy --instructions 2000", [
      "a\nwhy\nwhy{"\na".repeat(11)}",
      "suppose 5 bit 7",
      "suppose 2 bit 2",
    ]).replies
    (lord, lady, aunt) = ("0101 1000   alive", "0101 0110   alive", "1101 1001   alive")
    expect replies[13..16] == [
      "You have no questions left. Read your notes, and then accuse someone.\n",
      reconstruction_page(5, "1000 1011", "2,793", [lord, lady, "0000 0000   dead", aunt], 2),
      reconstruction_page(2, "0000 0100", "3,047", [lord, lady, "0000 0100   dead", aunt], 1),
    ]
  })
}

test "putting the fatal bit right may not save the victim, and the help warns of that"
    with scenarios {
  with_tool(() => {
    replies = played("--case 38 --level hard", [
      "why{"\na".repeat(5)}\nb\nb{"\na\nb".repeat(4)}",
      "suppose 12 bit 2",
      "suppose 11 bit 2",
      "help",
    ]).replies
    expect replies[16].lines()[3] == "    Lord Octet          1100 1110   dead"
    expect not replies[17].contains("dead")
    expect replies[18].contains("""
        suppose 3 left 0110 0011    with that as its result
      One change can spread, so even the right bit may not save the victim.

      """)
  })
}

// ---- Playing with --questions ----

test "asking for the level's own number changes nothing" (drawn: u64, level: Level) with scenarios {
  input = "why\na\nhint\nhelp\n{each("quit", "give up")}\n"
  options = "--case {each(7, drawn)} --level {level.name} --instructions 2000"
  with_tool(() => {
    usual = run_command(options, input: input)
    expect usual.exit_code == 0
    expect run_command("{options} --questions {level.questions}", input: input) == usual
  })
}

// The highest number that a testimony has on the page.
fn most_heard(page: Str) -> Int? {
  page.lines().filter_map(line => line.strip_prefix("[")?.cut(']').0.to_int()).max()
}

test "I get just as many questions as the opening says" (drawn: Questions) with scenarios {
  options = "--case 2 --level easy --questions {drawn}"
  with_tool(() => {
    if drawn < 6 {
      expect refusal(options) == too_few(6)
      return
    }

    Transcript { screen, prompts, .. } = played(options, [every_lead])
    expect screen.contains("You have {drawn} questions.\n")

    // The first testimony is free.
    expect most_heard(screen) == drawn + 1
    var counts = copy prompts
    counts.dedup()
    expect counts == List.filled_by(drawn + 1, spent => drawn - spent)
  })
}

test "thirty questions leave room for hints in a hard case" with scenarios {
  moves = "hint a hint a hint a hint b hint a hint a hint b hint a why a a why why a a b b notes"
  with_tool(() => {
    Transcript { screen, prompts, .. } =
      played("--case 50 --level hard --questions 30", [moves.replace(" ", "\n"), "accuse doctor"])
    expect screen.contains("\n   Case 50, hard\n")
    expect screen.contains("You have 30 questions.\n")
    expect prompts == List.filled_by(26, spent => 30 - spent) + [5]
    expect screen.contains("Dr Checksum turns pale. YOU WIN.\n")
  })
}

test "eight questions run out after eight, and what was free still is" with scenarios {
  with_tool(() => {
    Transcript { screen, prompts, .. } = played("--case 2 --level easy --questions 8", [
      "hint", "hint", "a", "why", "why", "a", "2a", "2b", "hint", "b", "1a", "suppose 2 bit 0",
      "notes", "accuse gardener",
    ])
    expect screen.contains("You have 8 questions.\n")
    expect prompts == [8, 7, 7, 6, 5, 4, 3, 2, 1, 0, 0, 0, 0, 0]
    expect screen.contains("(0 left) > \nYou have no questions left.")
    expect screen.contains("(0 left) > \nYou've heard this already, so it's free.")
    expect screen.contains("Reconstructions left: 2\n")
    expect screen.ends_with("YOU WIN, by a lucky\nguess.\n\n{ending_of_case_2}")
  })
}

test "the detective's prompts count down from the number that was chosen" with scenarios {
  with_tool(() => {
    watched = played("--questions 8 --watch --level easy --case 2")
    expect watched.prompts == [8, 7, 6, 5, 4, 3, 2]
    expect watched.screen.ends_with("> accuse gardener\n\n{ending_of_case_2}")

    given_up = played("--case 7 --instructions 2000 --questions 99", ["why", "give up"])
    expect given_up.screen.contains("You have 99 questions.\n")
    expect given_up.prompts == [99, 98] + List.filled_by(11, spent => 99 - spent)
  })
}

test "just enough questions will solve the case" with scenarios {
  (number, needed, ending) = each((2, 6, ending_of_case_2), (547, 4, ending_of_case_547))
  options = "--case {number} --level easy {each("", "--watch")}"
  with_tool(() => {
    screen = played("{options} --questions {needed}", ["hint", "give up"]).screen
    expect screen.contains("\n(0 left) > accuse ") and screen.ends_with(ending)
  })
}

test "just enough questions leave no room for a hint" with scenarios {
  with_tool(() => {
    replies = played("--case 2 --level easy --questions 6", ["hint\na\nb\nb\na\na\nb"]).replies
    expect replies[6] == "You have no questions left. Read your notes, and then accuse someone.\n"
  })
}

// ---- Which numbers --questions accepts ----

const out_of_range = "murder: --questions must be 4 to 99 (see --help)\n"

fn too_few(enough: Int) -> Text {
  "murder: --questions is too few to follow the trail, but {enough} are enough for any case at this level, with no hint or wrong turn (see --help)\n"
}

test "every number of questions from 4 to 99 is accepted for some case" with scenarios {
  with_tool(() => {
    for questions in 4..=99 {
      options = "--instructions 2000 --questions {questions}"
      expect Level.all.any(level => run_command("{options} --level {level.name}").exit_code == 0)
    }
  })
}

test "any whole number of questions outside 4 to 99 is told that range, at every level" (
  drawn: i128,
) with scenarios {
  edges: List<i128> = [-1, 0, 1, 3, 100, i128.min_value(), i128.max_value()]
  beyond_int: List<i128> = [9223372036854775808, 18446744073709551630, -18446744073709551630]
  options = "--level {each(Level.all).name} {each("", "--case 547", "--case 2 --watch")}"
  with_tool(() => {
    for questions in edges + beyond_int + [drawn] {
      if 4 <= questions <= 99 { continue }
      expect refusal("{options} --questions {questions}") == out_of_range
    }
  })
}

test "too few questions for the case's trail are refused" with scenarios {
  options = "--level easy {each("", "--watch")}"
  with_tool(() => {
    expect refusal("{options} --case 2 --questions 4") == too_few(6)
    expect refusal("{options} --case 2 --questions 5") == too_few(6)
    expect refusal("--case 7 --questions 8") == too_few(11)
  })
}

test "they're refused even if a short cut would reach the murderer" with scenarios {
  with_tool(() => {
    expect is_won_with_proof("--case 85 --level easy", ["b", "a", "accuse maid"])
    expect refusal("--case 85 --level easy --questions 4") == too_few(6)
  })
}

test "whoever does as a refusal advises can follow the trail to its end" (number: u64)
    with scenarios {
  level = each(Level.all)
  options = "--case {number} --level {level.name} --instructions 2000"
  with_tool(() => {
    moves = detectives_moves(options)
    trail = moves.size - 1
    expect is_won_with_proof("{options} --questions {trail}", moves)

    // Below the shortest trail of any level, there's no advice to follow.
    if trail == Level.easy.nearest { return }
    expect refusal("{options} --questions {trail - 1}") == too_few(level.farthest)
    advised = "{options} --questions {level.farthest}"
    expect is_won_with_proof(advised, moves)

    // It says "with no hint" because the longest trails leave no question to spare.
    expect is_won_with_proof(advised, ["hint"] + moves) == (trail < level.farthest)
  })
}

test "a random case fits the questions, if any at its level could" with scenarios {
  (level, fewest, message) =
    each(("easy", 4, Text(out_of_range)), ("normal", 8, too_few(11)), ("hard", 14, too_few(18)))
  options = "--level {level} --instructions 2000 --watch"
  with_tool(() => {
    expect refusal("{options} --questions {fewest - 1}") == message
    for _ in 0..5 {
      drawn = played("{options} --questions {fewest}")
      expect drawn.prompts == List.filled_by(fewest + 1, spent => fewest - spent)

      heading = drawn.screen.cut_text("   Case ").1 else panic("the opening has one")
      expect played("{options} --questions {fewest} --case {heading.cut(',').0}") == drawn
    }
  })
}
