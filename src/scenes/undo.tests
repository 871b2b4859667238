// What --undo takes back, and what it leaves.
import io
import server/scenarios { main_host, read_file, remove_file, run_command, write_file }
import ./setup { ended, expect_stopped, files_now, with_archive, with_two_orphans, write_plan }

// Runs a scene in which both orphans have been moved.
fn with_two_moved(scene: fn()) {
  with_two_orphans(() => {
    expect run_command("--apply plan top").exit_code == 0
    scene()
  })
}

const sori_back = "moved Kita/Sori.txt -> box/Sori.txt"

const duga_back = "moved Kela/Duga.txt -> box/Duga.txt"

test "an undo makes a missing folder again, keeps edits, and lets the plan be applied anew"
    with scenarios {
  with_two_moved(() => {
    main_host().run_function(() => io.remove("top/box"))
    write_file("top/Kela/Duga.txt", "edited")
    expect run_command("--undo top") == ended(0, [sori_back, duga_back, "2 moved, 0 left."])
    expect read_file("top/box/Duga.txt") == "edited"
    expect run_command("--apply plan top").stdout.ends_with("2 moved, 0 left.\n")
  })
}

test "an apply that moved nothing doesn't use up an undo" with scenarios {
  with_two_moved(() => {
    write_plan(["lost.txt > Kela/Duga.mp3"])
    expect run_command("--apply plan top").exit_code == 1
    expect run_command("--undo top") == ended(0, [sori_back, duga_back, "2 moved, 0 left."])
  })
}

test "an undo forgets a file that's gone, and moves no folder that has its name" with scenarios {
  with_two_moved(() => {
    remove_file("top/Kita/Sori.txt")
    if each(false, true) { write_file("top/Kita/Sori.txt/a.mp3", "") }
    expect run_command("--undo top")
      == ended(1, ["left Kita/Sori.txt: no such companion", duga_back, "1 moved, 1 left."])
    expect run_command("--undo top") == ended(0, ["0 moved, 0 left."])
  })
}

test "an undo tries again while the old name is taken, even by the same text" with scenarios {
  with_two_moved(() => {
    write_file("top/box/Sori.txt", each("newer", "king"))
    left = "left Kita/Sori.txt: the old name is taken"
    expect run_command("--undo top") == ended(1, [left, duga_back, "1 moved, 1 left."])
    expect run_command("--undo top") == ended(1, [left, "0 moved, 1 left."])
    remove_file("top/box/Sori.txt")
    expect run_command("--undo top") == ended(0, [sori_back, "1 moved, 0 left."])
  })
}

test "an undo tries again after the system has refused" with scenarios {
  with_two_moved(() => {
    main_host().edit_disk(disk => { disk.denied = ["top/Kita"] })
    expect run_command("--undo top")
      == ended(1, ["left Kita/Sori.txt: access is denied", duga_back, "1 moved, 1 left."])
    main_host().edit_disk(disk => { disk.denied = [] })
    expect run_command("--undo top") == ended(0, [sori_back, "1 moved, 0 left."])
  })
}

test "an undo waits for a file that has the old folder's name" with scenarios {
  with_two_moved(() => {
    main_host().run_function(() => io.remove("top/box"))
    write_file("top/box", "")
    expect run_command("--undo top").stdout.ends_with("0 moved, 2 left.\n")
    remove_file("top/box")
    expect run_command("--undo top") == ended(0, [sori_back, duga_back, "2 moved, 0 left."])
  })
}

test "an undo moves nothing if the record can't be kept" with scenarios {
  with_two_moved(() => {
    main_host().edit_disk(disk => { disk.free_bytes = 0 })
    expect_stopped("--undo top", "nothing was moved")
  })
}

test "an undo reads a record that an earlier release saved" with scenarios {
  files = [
    ("Kita/Taara.mp3", "sound"),
    ("Kita/Taara.txt", ""),
    ("Kela/Duga.mp3", "sound"),
    ("Kela/Duga.txt", ""),
    ("Kela/Kaira.mp3", "sound"),
    ("Kela/Kaira.txt", ""),
    ("box/kaira.txt", "newer\n"),
    ("Kela/Sori.mp3", "sound"),
  ]
  record = [
    `{"applies":[`,
    `[{"old_path":"old/taara.txt","new_path":"Kita/Taara.txt","recording":"Kita/Taara.mp3"}],`,
    `[{"old_path":"gone/duga.txt","new_path":"Kela/Duga.txt","recording":"Kela/Duga.mp3"},`,
    `{"old_path":"box/kaira.txt","new_path":"Kela/Kaira.txt","recording":"Kela/Kaira.mp3"},`,
    `{"old_path":"box/sori.txt","new_path":"Kela/Sori.txt","recording":"Kela/Sori.mp3"}]]}`,
  ]
  with_archive(files, () => {
    write_file("top/.reunite-moves.json", record.join(""))
    expect run_command("--undo top") == ended(1, [
      "left Kela/Sori.txt: no such companion",
      "left Kela/Kaira.txt: the old name is taken",
      "moved Kela/Duga.txt -> gone/duga.txt",
      "1 moved, 2 left.",
    ])
  })
}

test "a forged record moves no recording, and nothing in or out of the archive" with scenarios {
  (from, to) = each(
    ("Kela/Duga.mp3", "box/a.txt"),
    ("Kela", "box/a.txt"),
    ("box/Duga.txt", "../a.txt"),
    ("box/Duga.txt", "/tmp/a.txt"),
    ("../outside.txt", "a.txt"),
  )
  with_two_orphans(() => {
    write_file("outside.txt", "")
    write_file(
      "top/.reunite-moves.json",
      `{"applies":[[{"old_path":"` + to + `","new_path":"` + from + `","recording":"x"}]]}`,
    )
    before = files_now()
    expect run_command("--undo top").stdout.ends_with("0 moved, 1 left.\n")
    expect files_now() == before
  })
}
