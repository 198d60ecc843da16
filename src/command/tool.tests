// Runs the real main on a simulated machine, for the tests in this folder and in main.tests.
import file_details
import server/scenarios { CommandResult, main_host, read_file, run_command, write_file }
import ../main

pub const corridor = """
  map
    ......
    ######
    H.....
  wiring car
    always -> left_motor 1
    always -> right_motor 1
  tortoise ann car at 0 0 facing 90
  tortoise bob car at 0 2 facing 270 battery 50
  tortoise cat car at 3 2 battery 0
  """

// It turns 4 degrees right in ticks 1 to 5, and then the delayed links make that about 10 degrees
// left.
pub const waltz = """
  map
    ...
    ...
    ...
  wiring dancer
    always -> left_motor 0.4
    battery -> right_motor 0.75 delay 5
    always -> left_motor -0.65 delay 5
    always -> lamp 1
  tortoise dot dancer at 1 1
  """

// Runs a scene on a machine that has the files corridor, waltz and wrong.
pub fn with_tool(scene: fn()) {
  scenarios.run(
    main.main,
    autostart: false,
    files: [("corridor", corridor), ("waltz", waltz), ("wrong", "map\n.\n?")],
    scene,
  )
}

pub fn refusal(exit_code: Int, message: Str) -> CommandResult {
  CommandResult { exit_code, stderr: "tortoises: {message}\n" }
}

pub fn run_on(arena: Str, options: Str) -> CommandResult {
  var result = CommandResult {}
  with_tool(() => {
    write_file("a.txt", arena)
    result = run_command("a.txt {options}")
  })

  result
}

// Returns a run's trace.
pub fn traced(arena: Str, ticks: Int) -> Text {
  var trace = ""
  with_tool(() => {
    write_file("a.txt", arena)
    expect run_command("a.txt -n {ticks} -t out.csv").exit_code == 0
    trace = read_file("out.csv") else panic("it was saved")
  })

  trace
}

// The rest are for use within a scene.

pub fn make_link(target: Path, at: Path) {
  main_host().edit_disk((edit disk) => {
    with Fs, Disk, FileInfo, FileControl = edit disk { file_details.make_symlink(target, at) }
  })
}

pub fn files_on_disk() -> Map<Text, List<u8>> { main_host().edit_disk(disk => disk.files) }
