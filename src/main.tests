// These tests run the real main on a simulated machine.
import sim
import server/scenarios {
  CommandResult, check_concurrent, main_host, read_file, run_command, start_command, write_file,
}
import ./scenes/setup {
  ended, expect_stopped, files_now, with_archive, with_two_orphans, write_plan,
}

test "the operand has to be a folder" with scenarios {
  with_archive([("a.mp3", "")], () => {
    expect run_command("x")
      == CommandResult { exit_code: 2, stderr: "reunite: \"x\": no such file or folder\n" }
    expect run_command("top/a.mp3").exit_code == 2
    expect run_command("").exit_code == 2
    expect run_command("--help").stdout.contains("usage")
  })
}

test "a reader that goes away ends the tool with 141" with scenarios {
  with_archive([("a.mp3", "")], () => {
    process = start_command("top")
    process.close_output()
    expect process.wait_for_exit(1m) == 141
  })
}

test "the ticket's archive is planned, applied as the listening goes on, and put back"
    with scenarios {
  files = [
    ("box/sj 1.txt", ""),
    ("box/sj 2.txt", ""),
    ("box/Soundiata 1.mp3", "one"),
    ("box/Soundiata 2.mp3", "two"),
    ("box/sj 3.txt", "Sung by Siramori\n"),
    ("box/sj 3.bm.srt", ""),
    ("Kela/Soundiata 3.mp3", "three"),
    ("loose/janjon.txt", "Sung at a wedding in Kita\n"),
    ("Kela/Djandjon.mp3", "sound"),
    ("phone/janjon.m4a", "sound"),
    ("transcripts/Kaira.txt", "Language: fr\n"),
    ("Kita/Kaira.wav", "sound"),
    ("loose/mariage.md", ""),
    ("bambara/REC004.m4a", "sound"),
  ]
  first = """
    yes\tbox/sj 3.bm.srt\tKela/Soundiata 3.mp3
    yes\tbox/sj 3.txt\tKela/Soundiata 3.mp3
    ?\tloose/janjon.txt\tKela/Djandjon.mp3
    ?\tloose/janjon.txt\tphone/janjon.m4a
    yes\ttranscripts/Kaira.txt\tKita/Kaira.wav

    """
  second = """
    \u{feff}yes\tbox/sj 3.bm.srt\tKela/Soundiata 3.mp3
    yes\tbox/sj 3.txt\tKela/Soundiata 3.mp3
    no\tloose/janjon.txt\tKela/Djandjon.mp3
    Yes\tloose/janjon.txt\tphone/janjon.m4a
    yes\ttranscripts/Kaira.txt\tKita/Kaira.wav

    yes\tloose/mariage.md\tbambara/REC004.m4a

    """
  with_archive(files, () => {
    write_file("first.tsv", first)
    write_file("second.tsv", second.replace("\n", "\r\n"))
    before = files_now()
    expect run_command("--plan top") == CommandResult { stdout: first }
    expect run_command("--apply first.tsv top") == ended(0, [
      "moved box/sj 3.bm.srt -> Kela/Soundiata 3.bm.srt",
      "moved box/sj 3.txt -> Kela/Soundiata 3.txt",
      "moved transcripts/Kaira.txt -> Kita/Kaira.transcript.fr.txt",
      "3 moved, 0 left.",
    ])
    expect run_command("--apply second.tsv top") == ended(0, [
      "moved loose/janjon.txt -> phone/janjon.txt",
      "moved loose/mariage.md -> bambara/REC004.md",
      "2 moved, 0 left.",
    ])
    expect run_command("top") == ended(0, [
      """
        7 recordings and 7 companions: 7 still together, 0 to reunite, 0 to settle by listening, 0 unmatched.

        RENAMING HABITS
          writing "Soundiata" for "sj" (2 pairs)

        STILL TOGETHER UNDER DIFFERENT NAMES
          box/sj 1.txt (notes)
            == Soundiata 1.mp3: their numbers agree, and others in the folder were renamed the same way

          box/sj 2.txt (notes)
            == Soundiata 2.mp3: their numbers agree, and others in the folder were renamed the same way
        """,
    ])

    expect run_command("--undo top") == ended(0, [
      "moved bambara/REC004.md -> loose/mariage.md",
      "moved phone/janjon.txt -> loose/janjon.txt",
      "2 moved, 0 left.",
    ])
    expect run_command("--plan top") == ended(0, [
      "?\tloose/janjon.txt\tKela/Djandjon.mp3",
      "?\tloose/janjon.txt\tphone/janjon.m4a",
    ])
    expect run_command("--undo top").stdout.ends_with("\n3 moved, 0 left.\n")
    expect run_command("--undo top") == ended(0, ["0 moved, 0 left."])
    expect files_now() == before
  })
}

test "a bad plan or command line stops an apply before anything moves" with scenarios {
  with_two_orphans(() => {
    write_file("bad", "yes\tbox/Duga.txt\tKela/Duga.mp3\n\nmaybe\tbox/Sori.txt\tKita/Sori.mp3\n")
    expect_stopped("--apply bad top", "line 3")
    expect_stopped("--apply lost top", "no such file")
    expect_stopped("--apply plan lost", "no such file")
    expect_stopped(
      each(
        "plan top",
        "--apply top",
        "--plan --apply plan top",
        "--undo top top",
        "--plan --undo top",
      ),
      "expected",
    )
  })
}

// Undoes every apply, of which there are at most three. None may find a companion out of place.
fn undo_all() {
  for _ in 0..3 { expect run_command("--undo top").exit_code == 0 }
  expect run_command("--undo top") == ended(0, ["0 moved, 0 left."])
}

// Runs an apply or an undo under faults, after an earlier apply. Returns the files as they began.
fn interrupt_a_run(except: [sim.FaultKind]) -> Map<Text, List<u8>> {
  write_file("top/old/Kaira.srt", "song")
  write_file("top/Kela/Kaira.mp3", "")
  write_plan(["old/Kaira.srt > Kela/Kaira.mp3"], "earlier")
  before = files_now()
  expect run_command("--apply earlier top").exit_code == 0
  if each("apply", "undo") == "apply" {
    simulate(except: except, () => { _ = run_command("--apply plan top") })
  } else {
    expect run_command("--apply plan top").exit_code == 0
    main_host().run_function(() => io.remove("top/box"))
    simulate(except: except, () => { _ = run_command("--undo top") })
  }

  before
}

test "after a kill or a failing disk, undoing every apply restores the archive" with scenarios {
  with_two_orphans(() => {
    before = interrupt_a_run(except: [:power_loss])
    undo_all()
    expect files_now() == before
  })
}

// A cut between the syncs of a move's two folders can leave the file in both.
test "after a power cut, undoing puts every companion back, though it may have both names"
    with scenarios {
  with_two_orphans(() => {
    var expected = interrupt_a_run(except: [])
    undo_all()
    now = files_now()
    for (moved, original) in [("Kela/Duga", "box/Duga"), ("Kita/Sori", "box/Sori")] {
      if now.has("top/{moved}.txt") { expected["top/{moved}.txt"] = expected["top/{original}.txt"] }
    }

    expect now == expected
  })
}

test "after a kill or a failing disk, an apply has said what it did, and another finishes it"
    with scenarios {
  with_two_orphans(() => {
    before = files_now()
    first = simulate(except: [:power_loss], () => run_command("--apply plan top"))
    if first.exit_code == 2 { expect files_now() == before }

    // If a move reports an error and so does the look that follows, no program can tell.
    is_unknown = first.stdout.contains("left box/Duga.txt: {scan.reason_text(:other)}")
    if first.stdout.ends_with(" left.\n") and not is_unknown {
      expect first.stdout.contains("-> Kela/Duga.txt") == files_now().has("top/Kela/Duga.txt")
    }

    expect run_command("--apply plan top").exit_code == 0
    expect read_file("top/Kela/Duga.txt") == "vulture" and read_file("top/Kita/Sori.txt") == "king"
    undo_all()
    expect files_now() == before
  })
}

test "a move that's made before the disk reports an error counts as made" with scenarios {
  with_two_orphans(() => {
    // the sync of the first move's new folder
    fault = "error(Disk.sync_yielding, 4, failed(other))"
    result = simulate(replay: fault, () => run_command("--apply plan top"))
    expect result.stdout.ends_with("2 moved, 0 left.\n")
  })
}

table Change  | command: Str {
  apply       | "--apply plan top"
  apply_other | "--apply other top"
  undo        | "--undo top"
}

test "two runs at once act as if one came after the other" with scenarios {
  with_two_orphans(() => {
    write_file("top/box/Kaira.md", "song")
    write_plan(["box/Sori.txt > Kita/Sori.mp3"])
    expect run_command("--apply plan top").exit_code == 0
    write_plan(["box/Duga.txt > Kela/Duga.mp3"])
    write_plan(["box/Kaira.md > Kela/Duga.mp3"], "other")
    check_concurrent(each(Change.all).command, each(Change.all).command, busy: ["is running"])
  })
}

test "a file that takes the new name during an apply isn't overwritten, or taken back"
    with scenarios {
  with_two_orphans(() => {
    last = 150
    operation = each(1..=last)
    (_, was_free) = sim.pause_at_file_operation(
      operation,
      1m,
      () => run_command("--apply plan top"),
      _ => {
        is_free = read_file("top/Kela/Duga.txt") is none
        if is_free { write_file("top/Kela/Duga.txt", "another's") }
        is_free
      },
    )

    if operation == last { expect was_free is none }  // So no operation was left out.
    undo_all()
    expect read_file("top/box/Duga.txt") == "vulture"
    expect (read_file("top/Kela/Duga.txt") == "another's") == (was_free == true)
  })
}
