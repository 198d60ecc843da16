// The summary, the exit codes and the README's example. The other tests of the whole command are in
// command/, by subject.
import server/scenarios { CommandResult, run_command }
import ./command/tool { refusal, run_on, with_tool }

// Ann takes 41 steps to the far wall. Each tick costs 24 of 100,000, and the hutch gives 500.
test "a run ends with a summary" with scenarios {
  expected = """
    After 50 ticks:
    tortoise  wiring  squares  bumps  ticks charging  battery
    ann       car           5      1               0      99%
    bob       car           0      1              50      74%
    cat       car           0      0               0       0%

    On average:
    wiring  still going  squares  bumps  ticks charging  battery
    car     2 of 3             2      1              17      58%

    """

  with_tool(() => {
    expect run_command("corridor -n 50") == CommandResult { stdout: expected }
    followed = run_command("corridor -n 50 --follow bob").stdout
    expect followed.lines() == expected.lines()
      .filter(line => not line.starts_with("ann") and not line.starts_with("cat"))
  })
}

test "each kind of mistake has its exit code" with scenarios {
  with_tool(() => {
    expect run_command("wrong")
      == refusal(1, "line 3: expected a row of the map, made of # . * and H, but found '?'")
    expect run_command("corridor --follow dan") == refusal(2, "there's no tortoise called 'dan'")
    expect run_command("corridor --ticks -1").exit_code == 2
    expect run_command("missing") == refusal(3, "\"missing\": no such file or folder")
  })
}

const readme: [u8] = embed "../README.md"
const moths: [u8] = embed "../arenas/moths.txt"

test "the README's first run prints just what it shows" with scenarios {
  options = "--ticks 150 --explain --picture"
  printed = run_on(moths.utf8_lossy(), "{options} moths.png").stdout
  shown = printed.lines().map(line => if line.is_empty() { "" } else { "    {line}" }).join("\n")
  expect readme.contains("arenas/moths.txt {options} tmp/moths.png\n")
  expect readme.contains("prints this:\n\n{shown}\n\nA *tick*")
}
