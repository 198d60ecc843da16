// What a signal leaves behind when it stops a save.
import unix
import server/scenarios {
  CommandResult, HostProcess, becomes_true, read_file, read_file_bytes, run_command, set_disk_fault,
  start_command, write_file,
}
import ./tool { files_on_disk, make_link, refusal, with_tool }

fn stop_with(signal: unix.SignalKind, running: HostProcess) -> CommandResult {
  running.signal(signal)
  exit_code = running.wait_for_exit(2s) else panic("it stops within 2 seconds")
  CommandResult { exit_code, stdout: running.stdout(), stderr: running.stderr() }
}

test "once the new trace is in place, Ctrl-C just ends the program" with scenarios {
  with_tool(() => {
    write_file("out.csv", "old")
    set_disk_fault(:slow(1s))
    running = start_command("waltz -n 5 --trace out.csv")
    expect becomes_true(5s, () => read_file("out.csv") != "old")
    expect stop_with(:int, running) == CommandResult { exit_code: 130 }
  })
}

fn make_links_to(file: Path) {
  write_file("folder/note", "")
  make_link(file, "link")
  make_link("../link", "folder/link")
}

// A save syncs its new file, puts that in place, and then syncs the folder.
test "a trace is said to be stopped just if every file is as it was" with scenarios {
  (signal, exit_code) = each((unix.SignalKind.hup, 129), (:int, 130), (:term, 143))
  (delay, has_older) = (500ms * each(0..4) + 250ms, each(false, true))
  name = each("out.csv", "link", "folder/link")
  with_tool(() => {
    make_links_to("out.csv")
    expect run_command("waltz -n 5 --trace whole.csv").exit_code == 0
    if has_older { write_file("out.csv", "old") }
    var expected = files_on_disk()

    set_disk_fault(:slow(1s))
    running = start_command("waltz -n 5 --trace {name}")
    scenarios.wait(delay)
    result = stop_with(signal, running)
    if result != refusal(exit_code, "\"{name}\": it was stopped") {
      expect result == CommandResult { exit_code }
      expected["out.csv"] = read_file_bytes("whole.csv") else panic("it was saved")
    }

    expect files_on_disk() == expected
  })
}

test "a signal leaves the older picture or the new one, and nothing else" with scenarios {
  (delay, name) = (500ms * each(0..4) + 250ms, each("out.png", "link", "folder/link"))
  with_tool(() => {
    make_links_to("out.png")
    expect run_command("waltz -n 5 --picture whole.png").exit_code == 0
    write_file("out.png", "old")
    var expected = files_on_disk()

    set_disk_fault(:slow(1s))
    running = start_command("waltz -n 5 --picture {name}")
    scenarios.wait(delay)
    expect stop_with(:int, running) == CommandResult { exit_code: 130 }
    if delay > 1s {
      expected["out.png"] = read_file_bytes("whole.png") else panic("it was saved")
    }

    expect files_on_disk() == expected
  })
}
