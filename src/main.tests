// These tests run the real main on a simulated machine.
import server/scenarios { run_command }

fn with_tool(scene: fn()) { scenarios.run(main, autostart: false, scene) }

test "the detective demonstrates any case" (number: u64, level: Level) with scenarios {
  culprit = mystery.deal(number, level, 2_000).culprit
  with_tool(() => {
    result = run_command("--case {number} --level {level.name} --instructions 2000")
    expect result.exit_code == 0 and result.stdout.contains("> accuse {culprit.name}\n")
    expect result.stdout.contains("The murderer is {culprit.title()},")
    expect result.stdout.count("got a bit wrong") == level.herrings
    expect result.stdout.lines().all(line => line.size <= 80)
  })
}

test "a bad option is refused" with scenarios {
  options = each("--level absurd", "--case -1", "--instructions 1999", "--instructions 49000001")
  with_tool(() => {
    result = run_command(options)
    expect result.exit_code == 2 and result.stdout == ""
  })
}
