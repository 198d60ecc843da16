// These tests run the real main on a simulated machine.
import file_details
import server/scenarios {
  CommandResult, main_host, read_file, read_file_bytes, run_command, write_file,
}

const corridor = """
  map
    ......
    ######
    H.....
  wiring car
    always -> left_motor 1
    always -> right_motor 1
  tortoise ann car at 0 0 facing 90
  tortoise bob car at 0 2 facing 270 battery 50
  tortoise cat car at 3 2 battery 0
  """

// It turns 4 degrees right in ticks 1 to 5, and then the delayed links make that about 10 degrees
// left.
const waltz = """
  map
    ...
    ...
    ...
  wiring dancer
    always -> left_motor 0.4
    battery -> right_motor 0.75 delay 5
    always -> left_motor -0.65 delay 5
    always -> lamp 1
  tortoise dot dancer at 1 1
  """

fn with_tool(scene: fn()) {
  scenarios.run(
    main,
    autostart: false,
    files: [("corridor", corridor), ("waltz", waltz), ("wrong", "map\n.\n?")],
    scene,
  )
}

fn refusal(exit_code: Int, message: Str) -> CommandResult {
  CommandResult { exit_code, stderr: "tortoises: {message}\n" }
}

// Ann takes 41 steps to the far wall. Each tick costs 24 of 100,000, and the hutch gives 500.
test "a run ends with a summary" with scenarios {
  expected = """
    After 50 ticks:
    tortoise  wiring  squares  bumps  ticks charging  battery
    ann       car           5      1               0      99%
    bob       car           0      1              50      74%
    cat       car           0      0               0       0%

    On average:
    wiring  still going  squares  bumps  ticks charging  battery
    car     2 of 3             2      1              17      58%

    """

  with_tool(() => {
    expect run_command("corridor -n 50") == CommandResult { stdout: expected }
    followed = run_command("corridor -n 50 --follow bob").stdout
    expect followed.lines() == expected.lines()
      .filter(line => not line.starts_with("ann") and not line.starts_with("cat"))
  })
}

test "each kind of mistake has its exit code" with scenarios {
  with_tool(() => {
    expect run_command("wrong")
      == refusal(1, "line 3: expected a row of the map, made of # . * and H, but found '?'")
    expect run_command("corridor --follow dan") == refusal(2, "there's no tortoise called 'dan'")
    expect run_command("corridor --ticks -1").exit_code == 2
    expect run_command("missing") == refusal(3, "\"missing\": no such file or folder")
  })
}

test "a picture is saved, but never over the arena file" with scenarios {
  with_tool(() => {
    expect run_command("corridor -n 5 -p out.png").exit_code == 0
    expect read_file_bytes("out.png") is some(file) and file[1..4] == "PNG".bytes
    expect run_command("corridor -p ./corridor")
      == refusal(2, "the picture would overwrite the arena file")
    expect read_file("corridor") == corridor
  })
}

test "each turn is explained by its links" with scenarios {
  expected = """
    What turned dot:
      ticks 1 to 5: right 20 degrees
        100%  always -> left_motor 0.4
      ticks 6 to 8: left 30 degrees
         75%  battery -> right_motor 0.75 delay 5
         25%  always -> left_motor -0.65 delay 5

    After 8 ticks:
    """

  with_tool(() => {
    expect run_command("waltz -n 8 --explain").stdout.starts_with(expected)
    expect run_command("waltz -n 1 --explain").stdout.contains("no turn of 5 degrees or more")
  })
}

test "the trace has a row for each tick" with scenarios {
  with_tool(() => {
    expect run_command("waltz -n 6 --trace out.csv").exit_code == 0
    rows = (read_file("out.csv") else panic("it was saved")).lines().map(row => copy row)
    expect rows.size == 7 and rows.all(row => row.count(",") == 12)
    expect rows[1]
      == "1,dot,1.501,1.475,4.0,99.9,40.0,0.0,100.0,0,4.0,always -> left_motor 0.4,"
        + "always -> left_motor 0.4 gave 40.0; always -> lamp 1 gave 100.0"
    expect rows[6].ends_with(
      ",-25.0,75.0,100.0,0,-10.0,"
        + "battery -> right_motor 0.75 delay 5; always -> left_motor -0.65 delay 5,"
        + "always -> left_motor 0.4 gave 40.0; battery -> right_motor 0.75 delay 5 gave 75.0; "
        + "always -> left_motor -0.65 delay 5 gave -65.0; always -> lamp 1 gave 100.0"
    )
  })
}

test "a trace that takes many tapes has each tick once, in order" with scenarios {
  ticks = each(0, 48, 97, 300)
  with_tool(() => {
    expect run_command("waltz -n {ticks} --trace out.csv").exit_code == 0
    trace = read_file("out.csv") else panic("it was saved")
    expect trace.lines()[1..].map(row => row.cut(',').0.to_int() else 0)
      == List.filled_by(ticks, tick => tick + 1)
  })
}

test "the trace overwrites neither the arena file nor the picture" with scenarios {
  with_tool(() => {
    expect run_command("waltz -t waltz") == refusal(2, "the trace would overwrite the arena file")
    expect run_command("waltz -t out -p ./out")
      == refusal(2, "the picture would overwrite the trace")
    expect read_file("waltz") == waltz
  })
}

fn make_link(target: Path, at: Path) {
  main_host().edit_disk((edit disk) => {
    with Fs, Disk, FileInfo, FileControl = edit disk { file_details.make_symlink(target, at) }
  })
}

test "the picture doesn't overwrite a new trace through a link" with scenarios {
  with_tool(() => {
    make_link("out", "link")
    expect run_command("waltz -n 1 -t out -p link")
      == refusal(2, "the picture would overwrite the trace")
  })
}

// On a Mac or a memory stick, names that differ only in their case are one file.
test "a run keeps all three of its files or is refused, however they're named" with scenarios {
  (trace, picture) = (each("out", "link", "alias"), each("new", "out", "OUT", "link", "alias"))
  (ignores_case, has_run_before) = (each(false, true), each(false, true))
  with_tool(() => {
    main_host().edit_disk(disk => { disk.ignores_case = ignores_case })
    make_link("out", "link")
    make_link("waltz", "alias")
    if has_run_before { write_file("out", "old") }

    are_apart = trace != "alias" and (picture == "new" or (picture == "OUT" and not ignores_case))
    exit_code = run_command("waltz -n 1 -t {trace} -p {picture}").exit_code
    expect exit_code == if are_apart { 0 } else { 2 }
    expect read_file("waltz") == waltz
    if are_apart {
      expect read_file("out") is some(rows) and rows.starts_with("tick,")
      expect read_file_bytes(picture) is some(file) and file[1..4] == "PNG".bytes
    }
  })
}

test "a turn ends when another source takes the lead" with scenarios {
  with_tool(() => {
    write_file("swerve", waltz.replace("right_motor 0.75", "right_motor -0.75"))
    story = run_command("swerve -n 8 --explain").stdout
    expect story.contains("ticks 1 to 5: right 20 degrees\n")
    expect story.contains("ticks 6 to 8: right 15 degrees\n    100%  battery -> right_motor")
  })
}
