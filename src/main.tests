// The summary and the exit codes. The other tests of the whole command are in command/, by subject.
import file_details
import io
import system
import unix
import server/scenarios {
  CommandResult, HostProcess, becomes_true, main_host, read_file, read_file_bytes, run_command,
  set_disk_fault, start_command, write_file,
}
import ./command/tool {
  corridor, files_on_disk, make_link, refusal, run_on, traced, waltz, with_tool,
}

// Ann takes 41 steps to the far wall. Each tick costs 24 of 100,000, and the hutch gives 500.
test "a run ends with a summary" with scenarios {
  expected = """
    After 50 ticks:
    tortoise  wiring  squares  bumps  ticks charging  battery
    ann       car           5      1               0      99%
    bob       car           0      1              50      74%
    cat       car           0      0               0       0%

    On average:
    wiring  still going  squares  bumps  ticks charging  battery
    car     2 of 3             2      1              17      58%

    """

  with_tool(() => {
    expect run_command("corridor -n 50") == CommandResult { stdout: expected }
    followed = run_command("corridor -n 50 --follow bob").stdout
    expect followed.lines() == expected.lines()
      .filter(line => not line.starts_with("ann") and not line.starts_with("cat"))
  })
}

test "each kind of mistake has its exit code" with scenarios {
  with_tool(() => {
    expect run_command("wrong")
      == refusal(1, "line 3: expected a row of the map, made of # . * and H, but found '?'")
    expect run_command("corridor --follow dan") == refusal(2, "there's no tortoise called 'dan'")
    expect run_command("corridor --ticks -1").exit_code == 2
    expect run_command("missing") == refusal(3, "\"missing\": no such file or folder")
  })
}

test "a picture is saved, but never over the arena file" with scenarios {
  with_tool(() => {
    expect run_command("corridor -n 5 -p out.png").exit_code == 0
    expect read_file_bytes("out.png") is some(file) and file[1..4] == "PNG".bytes
    expect run_command("corridor -p ./corridor")
      == refusal(2, "the picture would overwrite the arena file")
    expect read_file("corridor") == corridor
  })
}

test "the trace overwrites neither the arena file nor the picture" with scenarios {
  with_tool(() => {
    expect run_command("waltz -t waltz") == refusal(2, "the trace would overwrite the arena file")
    expect run_command("waltz -t out -p ./out")
      == refusal(2, "the picture would overwrite the trace")
    expect read_file("waltz") == waltz
  })
}

test "the picture doesn't overwrite a new trace through a link" with scenarios {
  with_tool(() => {
    make_link("out", "link")
    expect run_command("waltz -n 1 -t out -p link")
      == refusal(2, "the picture would overwrite the trace")
  })
}

// On a Mac or a memory stick, names that differ only in their case are one file.
test "a run keeps all three of its files or is refused, however they're named" with scenarios {
  (trace, picture) = (each("out", "link", "alias"), each("new", "out", "OUT", "link", "alias"))
  (ignores_case, has_run_before) = (each(false, true), each(false, true))
  with_tool(() => {
    main_host().edit_disk(disk => { disk.ignores_case = ignores_case })
    make_link("out", "link")
    make_link("waltz", "alias")
    if has_run_before { write_file("out", "old") }

    are_apart = trace != "alias" and (picture == "new" or (picture == "OUT" and not ignores_case))
    exit_code = run_command("waltz -n 1 -t {trace} -p {picture}").exit_code
    expect exit_code == if are_apart { 0 } else { 2 }
    expect read_file("waltz") == waltz
    if are_apart {
      expect read_file("out") is some(rows) and rows.starts_with("tick,")
      expect read_file_bytes(picture) is some(file) and file[1..4] == "PNG".bytes
    }
  })
}

const runner = """
  wiring runner
    always -> left_motor 1
    always -> right_motor 1
  """

test "a mistake in a put is refused, however short the run" with scenarios {
  arena = "map\n.....\n{runner}\ntortoise elmer runner at 0 0\n"
  (changes, message) = each(
    ("after 900 put elsie at 3 0", "line 7: there's no tortoise called 'elsie'"),
    (
      "after 9 put elmer at 3 0\nafter 9 put elmer at 1 0 facing 90",
      "line 8: line 7 already changes the place of elmer after tick 9",
    ),
  )

  expect run_on(arena + changes, "--ticks {each(0, 5)}") == refusal(1, message)
}

test "a crowd's member can be put on a charging place" with scenarios {
  arena = """
    map
      ......H
    wiring sitter
      always -> lamp 0.5
    crowd 1 sitter
    after 10 put sitter-1 at 6 0
    """

  expected = """
    After 210 ticks:
    tortoise  wiring  squares  bumps  ticks charging  battery
    sitter-1  sitter        0      0             200     100%

    On average:
    wiring  still going  squares  bumps  ticks charging  battery
    sitter  1 of 1             0      0             200     100%

    """

  expect run_on(arena, "--ticks 210") == CommandResult { stdout: expected }
}

test "being carried adds no squares, and begins a stage" with scenarios {
  arena = """
    map
      ..........
      ..........
      ..........
    wiring runner
      always -> left_motor 1
      always -> right_motor 1
    tortoise elmer runner at 0 0 facing 90
    after 50 put elmer at 0 2
    after 100 put elmer at 9 1
    """

  expected = """
    What turned elmer:
      after tick 50: put elmer at 0 2
      It made no turn of 5 degrees or more.

    After 100 ticks:
    tortoise  wiring  squares  bumps  ticks charging  battery
    elmer     runner       12      0               0      98%

    On average:
    wiring  still going  squares  bumps  ticks charging  battery
    runner  1 of 1            12      0               0      98%

    Ticks 1 to 50:
    wiring  still going  squares  bumps  ticks charging  battery
    runner  1 of 1             6      0               0      99%

    Ticks 51 to 100:
      after tick 50: put elmer at 0 2
    wiring  still going  squares  bumps  ticks charging  battery
    runner  1 of 1             6      0               0      98%

    """

  expect run_on(arena, "--ticks 100 --explain --stages") == CommandResult { stdout: expected }
}

test "a trial can be repeated from the same spot" with scenarios {
  arena = """
    map
      .......*..
      ..........
      ..........
      ..........
      ..........
      ..........
      ..........
    wiring gazer
      always -> left_motor 0.4
      always -> right_motor 0.4
      left_eye -> left_motor -0.7
      right_eye -> right_motor -0.7
    tortoise fond gazer at 1 5 facing 90
    after 100 put fond at 1 5 facing 90
    """

  expected = """
    What turned fond:
      ticks 1 to 89: left 44 degrees
        100%  left_eye -> left_motor -0.7
      after tick 100: put fond at 1 5 facing 90
      ticks 101 to 189: left 44 degrees
        100%  left_eye -> left_motor -0.7

    After 200 ticks:
    tortoise  wiring  squares  bumps  ticks charging  battery
    fond      gazer         6      0               0      99%

    On average:
    wiring  still going  squares  bumps  ticks charging  battery
    gazer   1 of 1             6      0               0      99%

    Ticks 1 to 100:
    wiring  still going  squares  bumps  ticks charging  battery
    gazer   1 of 1             3      0               0     100%

    Ticks 101 to 200:
      after tick 100: put fond at 1 5 facing 90
    wiring  still going  squares  bumps  ticks charging  battery
    gazer   1 of 1             3      0               0      99%

    """

  expect run_on(arena, "--ticks 200 --explain --stages") == CommandResult { stdout: expected }
}

test "a put ends just its own tortoise's turn, and facing another way isn't one" with scenarios {
  arena = """
    after 10   put  bea at 4 0   facing 180
    map
      .....
    wiring spinner
      always -> left_motor 0.1
      always -> right_motor -0.1
    tortoise al spinner at 0 0
    tortoise bea spinner at 2 0
    """

  expected = """
    What turned al:
      ticks 1 to 30: right 60 degrees
        100%  always -> left_motor 0.1 and always -> right_motor -0.1

    What turned bea:
      ticks 1 to 10: right 20 degrees
        100%  always -> left_motor 0.1 and always -> right_motor -0.1
      after tick 10: put bea at 4 0 facing 180
      ticks 11 to 30: right 40 degrees
        100%  always -> left_motor 0.1 and always -> right_motor -0.1

    After 30 ticks:
    tortoise  wiring   squares  bumps  ticks charging  battery
    al        spinner        0      0               0     100%
    bea       spinner        0      0               0     100%

    On average:
    wiring   still going  squares  bumps  ticks charging  battery
    spinner  2 of 2             0      0               0     100%

    """

  expect run_on(arena, "--ticks 30 --explain") == CommandResult { stdout: expected }
}

test "a tortoise's lamp shines from where it's put" with scenarios {
  arena = """
    map
      ...#...
      ...#...
      ...#...
    wiring torch
      always -> lamp 1
    wiring watcher
      right_eye -> left_motor 1
      right_eye -> right_motor -1
    tortoise glow torch at 5 1
    tortoise wes watcher at 0 1 facing 0
    after 5 put glow at 2 1
    after 5 lamp on 6 0
    after 12 put glow at 5 1
    """

  expected = """
    What turned glow:
      after tick 5: lamp on 6 0
      after tick 5: put glow at 2 1
      after tick 12: put glow at 5 1
      It made no turn of 5 degrees or more.

    What turned wes:
      after tick 5: lamp on 6 0
      ticks 6 to 12: right 20 degrees
        100%  right_eye -> left_motor 1 and right_eye -> right_motor -1

    After 20 ticks:
    tortoise  wiring   squares  bumps  ticks charging  battery
    glow      torch          0      0               0     100%
    wes       watcher        0      0               0     100%

    On average:
    wiring   still going  squares  bumps  ticks charging  battery
    torch    1 of 1             0      0               0     100%
    watcher  1 of 1             0      0               0     100%

    """

  expect run_on(arena, "--ticks 20 --explain") == CommandResult { stdout: expected }
}

test "a flat tortoise can be put down, and its links' memories come with it" with scenarios {
  arena = """
    map
      ........
      H.......
    wiring late
      always -> left_motor 1 delay 15
      always -> right_motor 1 delay 15
    tortoise flo late at 3 0 battery 0
    after 20 put flo at 0 1 facing 90
    """

  expected = """
    After 40 ticks:
    tortoise  wiring  squares  bumps  ticks charging  battery
    flo       late          2      0               4       2%

    On average:
    wiring  still going  squares  bumps  ticks charging  battery
    late    1 of 1             2      0               4       2%

    Ticks 1 to 20:
    wiring  still going  squares  bumps  ticks charging  battery
    late    0 of 1             0      0               0       0%

    Ticks 21 to 40:
      after tick 20: put flo at 0 1 facing 90
    wiring  still going  squares  bumps  ticks charging  battery
    late    1 of 1             2      0               4       2%

    """

  expect run_on(arena, "--ticks 40 --stages") == CommandResult { stdout: expected }
}

// Ann drives along the top row. She's across the line between two squares after tick 12.
test "a put that would land on another tortoise isn't made, and the pupil is told" with scenarios {
  put = "put cat at {each(1, 2)} 0 facing 90"
  (arena, notice) = (
    "{corridor}\nafter 12 {put}",
    "after tick 12: {put} (not done: another tortoise was in the way)\n",
  )

  expect traced(arena, 20) == traced(corridor, 20)
  expect run_on(arena, "-n 12") == run_on(corridor, "-n 12")
  expect run_on(arena, "-n 20 -f bob")
    == CommandResult { ..run_on(corridor, "-n 20 -f bob"), stderr: "tortoises: {notice}" }

  printed = run_on(arena, "-n 20 --explain --stages").stdout
  expect printed.contains("What turned cat:\n  {notice}")
  expect printed.contains("Ticks 13 to 20:\n  {notice}")
}

test "two tortoises can swap places" with scenarios {
  puts = "after 0 put bob at 3 2\nafter 0 put cat at 0 2"
  swapped = corridor.replace("bob car at 0", "bob car at 3").replace("cat car at 3", "cat car at 0")
  expect traced("{corridor}\n{puts}", 20) == traced(swapped, 20)
  expect run_on("{corridor}\n{puts}", "-n 20") == run_on(swapped, "-n 20")
}

test "a mistyped picture folder doesn't cost the older trace" with scenarios {
  with_tool(() => {
    write_file("out.csv", "old")
    expect run_command("waltz -n 5 --trace out.csv --picture nowhere/out.png")
      == refusal(3, "\"nowhere/out.png\": no such file or folder")
    expect read_file("out.csv") == "old"
  })
}

test "a picture that's named after a folder is refused before the first tick" with scenarios {
  with_tool(() => {
    write_file("pictures/note.txt", "x")
    expect run_command("waltz --ticks 1000000000000 --picture pictures")
      == refusal(3, "\"pictures\": it's a folder")
  })
}

test "an arena's mistakes and wrong options are reported before the picture's folder"
    with scenarios {
  with_tool(() => {
    expect run_command("wrong --picture nowhere/out.png") == run_command("wrong")
    expect run_command("waltz -f dan --picture nowhere/out.png") == run_command("waltz -f dan")
    expect run_command("waltz -t waltz --picture nowhere/out.png") == run_command("waltz -t waltz")
  })
}

// Returns why a file can't be saved, if it can't.
fn try_saving(path: Path) -> io.Error? {
  main_host().run_function(() => {
    io.save(path, "") catch e { return e }
    none
  })
}

test "a picture that can't be saved costs no file, however it's named" with scenarios {
  folder = each("", "nowhere/", "folder/", "folder/nowhere/", "to_folder/", "waltz/", "locked/")
  name = each("new.png", "folder", "folder/", "to_folder", "to_nowhere", "old.png")
  with_tool(() => {
    for path in ["out.csv", "old.png", "folder/note", "locked/old.png"] { write_file(path, "old") }
    make_link("folder", "to_folder")
    make_link("nowhere/new.png", "to_nowhere")
    main_host().edit_disk((edit disk) => {
      with Fs, Disk, FileInfo, FileControl = edit disk { file_details.chmod("locked", 0o555) }
    })

    before = files_on_disk()
    result = run_command("waltz -n 5 --trace out.csv --picture {folder}{name}")
    after = files_on_disk()
    if try_saving(system.any_path("{folder}{name}")) is some(failure) {
      expect result == refusal(3, "{failure}")
      expect after == before
    } else {
      expect result == run_command("waltz -n 5")
    }
  })
}

fn stop_with(signal: unix.SignalKind, running: HostProcess) -> CommandResult {
  running.signal(signal)
  exit_code = running.wait_for_exit(2s) else panic("it stops within 2 seconds")
  CommandResult { exit_code, stdout: running.stdout(), stderr: running.stderr() }
}

test "once the new trace is in place, Ctrl-C just ends the program" with scenarios {
  with_tool(() => {
    write_file("out.csv", "old")
    set_disk_fault(:slow(1s))
    running = start_command("waltz -n 5 --trace out.csv")
    expect becomes_true(5s, () => read_file("out.csv") != "old")
    expect stop_with(:int, running) == CommandResult { exit_code: 130 }
  })
}

fn make_links_to(file: Path) {
  write_file("folder/note", "")
  make_link(file, "link")
  make_link("../link", "folder/link")
}

// A save syncs its new file, puts that in place, and then syncs the folder.
test "a trace is said to be stopped just if every file is as it was" with scenarios {
  (signal, exit_code) = each((unix.SignalKind.hup, 129), (:int, 130), (:term, 143))
  (delay, has_older) = (500ms * each(0..4) + 250ms, each(false, true))
  name = each("out.csv", "link", "folder/link")
  with_tool(() => {
    make_links_to("out.csv")
    expect run_command("waltz -n 5 --trace whole.csv").exit_code == 0
    if has_older { write_file("out.csv", "old") }
    var expected = files_on_disk()

    set_disk_fault(:slow(1s))
    running = start_command("waltz -n 5 --trace {name}")
    scenarios.wait(delay)
    result = stop_with(signal, running)
    if result != refusal(exit_code, "\"{name}\": it was stopped") {
      expect result == CommandResult { exit_code }
      expected["out.csv"] = read_file_bytes("whole.csv") else panic("it was saved")
    }

    expect files_on_disk() == expected
  })
}

test "a signal leaves the older picture or the new one, and nothing else" with scenarios {
  (delay, name) = (500ms * each(0..4) + 250ms, each("out.png", "link", "folder/link"))
  with_tool(() => {
    make_links_to("out.png")
    expect run_command("waltz -n 5 --picture whole.png").exit_code == 0
    write_file("out.png", "old")
    var expected = files_on_disk()

    set_disk_fault(:slow(1s))
    running = start_command("waltz -n 5 --picture {name}")
    scenarios.wait(delay)
    expect stop_with(:int, running) == CommandResult { exit_code: 130 }
    if delay > 1s {
      expected["out.png"] = read_file_bytes("whole.png") else panic("it was saved")
    }

    expect files_on_disk() == expected
  })
}
