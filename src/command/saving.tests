// The picture and the trace never cost another file, whether they are saved or refused.
import file_details
import io
import system
import server/scenarios { main_host, read_file, read_file_bytes, run_command, write_file }
import ./tool { corridor, files_on_disk, make_link, refusal, waltz, with_tool }

test "a picture is saved, but never over the arena file" with scenarios {
  with_tool(() => {
    expect run_command("corridor -n 5 -p out.png").exit_code == 0
    expect read_file_bytes("out.png") is some(file) and file[1..4] == "PNG".bytes
    expect run_command("corridor -p ./corridor")
      == refusal(2, "the picture would overwrite the arena file")
    expect read_file("corridor") == corridor
  })
}

test "the trace overwrites neither the arena file nor the picture" with scenarios {
  with_tool(() => {
    expect run_command("waltz -t waltz") == refusal(2, "the trace would overwrite the arena file")
    expect run_command("waltz -t out -p ./out")
      == refusal(2, "the picture would overwrite the trace")
    expect read_file("waltz") == waltz
  })
}

test "the picture doesn't overwrite a new trace through a link" with scenarios {
  with_tool(() => {
    make_link("out", "link")
    expect run_command("waltz -n 1 -t out -p link")
      == refusal(2, "the picture would overwrite the trace")
  })
}

// On a Mac or a memory stick, names that differ only in their case are one file.
test "a run keeps all three of its files or is refused, however they're named" with scenarios {
  (trace, picture) = (each("out", "link", "alias"), each("new", "out", "OUT", "link", "alias"))
  (ignores_case, has_run_before) = (each(false, true), each(false, true))
  with_tool(() => {
    main_host().edit_disk(disk => { disk.ignores_case = ignores_case })
    make_link("out", "link")
    make_link("waltz", "alias")
    if has_run_before { write_file("out", "old") }

    are_apart = trace != "alias" and (picture == "new" or (picture == "OUT" and not ignores_case))
    exit_code = run_command("waltz -n 1 -t {trace} -p {picture}").exit_code
    expect exit_code == if are_apart { 0 } else { 2 }
    expect read_file("waltz") == waltz
    if are_apart {
      expect read_file("out") is some(rows) and rows.starts_with("tick,")
      expect read_file_bytes(picture) is some(file) and file[1..4] == "PNG".bytes
    }
  })
}

test "a mistyped picture folder doesn't cost the older trace" with scenarios {
  with_tool(() => {
    write_file("out.csv", "old")
    expect run_command("waltz -n 5 --trace out.csv --picture nowhere/out.png")
      == refusal(3, "\"nowhere/out.png\": no such file or folder")
    expect read_file("out.csv") == "old"
  })
}

test "a picture that's named after a folder is refused before the first tick" with scenarios {
  with_tool(() => {
    write_file("pictures/note.txt", "x")
    expect run_command("waltz --ticks 1000000000000 --picture pictures")
      == refusal(3, "\"pictures\": it's a folder")
  })
}

test "an arena's mistakes and wrong options are reported before the picture's folder"
    with scenarios {
  with_tool(() => {
    expect run_command("wrong --picture nowhere/out.png") == run_command("wrong")
    expect run_command("waltz -f dan --picture nowhere/out.png") == run_command("waltz -f dan")
    expect run_command("waltz -t waltz --picture nowhere/out.png") == run_command("waltz -t waltz")
  })
}

// Returns why a file can't be saved, if it can't.
fn try_saving(path: Path) -> io.Error? {
  main_host().run_function(() => {
    io.save(path, "") catch e { return e }
    none
  })
}

test "a picture that can't be saved costs no file, however it's named" with scenarios {
  folder = each("", "nowhere/", "folder/", "folder/nowhere/", "to_folder/", "waltz/", "locked/")
  name = each("new.png", "folder", "folder/", "to_folder", "to_nowhere", "old.png")
  with_tool(() => {
    for path in ["out.csv", "old.png", "folder/note", "locked/old.png"] { write_file(path, "old") }
    make_link("folder", "to_folder")
    make_link("nowhere/new.png", "to_nowhere")
    main_host().edit_disk((edit disk) => {
      with Fs, Disk, FileInfo, FileControl = edit disk { file_details.chmod("locked", 0o555) }
    })

    before = files_on_disk()
    result = run_command("waltz -n 5 --trace out.csv --picture {folder}{name}")
    after = files_on_disk()
    if try_saving(system.any_path("{folder}{name}")) is some(failure) {
      expect result == refusal(3, "{failure}")
      expect after == before
    } else {
      expect result == run_command("waltz -n 5")
    }
  })
}
