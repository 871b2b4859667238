// Applies and undos that are killed, meet a failing disk or run at once.
import io
import sim
import server/scenarios { check_concurrent, main_host, read_file, run_command, write_file }
import ../scan
import ./setup { ended, files_now, with_two_orphans, write_plan }

// Undoes every apply, of which there are at most three. None may find a companion out of place.
fn undo_all() {
  for _ in 0..3 { expect run_command("--undo top").exit_code == 0 }
  expect run_command("--undo top") == ended(0, ["0 moved, 0 left."])
}

// Runs an apply or an undo under faults, after an earlier apply. Returns the files as they began.
fn interrupt_a_run(except: [sim.FaultKind]) -> Map<Text, List<u8>> {
  write_file("top/old/Kaira.srt", "song")
  write_file("top/Kela/Kaira.mp3", "")
  write_plan(["old/Kaira.srt > Kela/Kaira.mp3"], "earlier")
  before = files_now()
  expect run_command("--apply earlier top").exit_code == 0
  if each("apply", "undo") == "apply" {
    simulate(except: except, () => { _ = run_command("--apply plan top") })
  } else {
    expect run_command("--apply plan top").exit_code == 0
    main_host().run_function(() => io.remove("top/box"))
    simulate(except: except, () => { _ = run_command("--undo top") })
  }

  before
}

table Change  | command: Str {
  apply       | "--apply plan top"
  apply_other | "--apply other top"
  undo        | "--undo top"
}

test "after a kill or a failing disk, undoing every apply restores the archive" with scenarios {
  with_two_orphans(() => {
    before = interrupt_a_run(except: [:power_loss])
    undo_all()
    expect files_now() == before
  })
}

// A cut between the syncs of a move's two folders can leave the file in both.
test "after a power cut, undoing puts every companion back, though it may have both names"
    with scenarios {
  with_two_orphans(() => {
    var expected = interrupt_a_run(except: [])
    undo_all()
    now = files_now()
    for (moved, original) in [("Kela/Duga", "box/Duga"), ("Kita/Sori", "box/Sori")] {
      if now.has("top/{moved}.txt") { expected["top/{moved}.txt"] = expected["top/{original}.txt"] }
    }

    expect now == expected
  })
}

test "after a kill or a failing disk, an apply has said what it did, and another finishes it"
    with scenarios {
  with_two_orphans(() => {
    before = files_now()
    first = simulate(except: [:power_loss], () => run_command("--apply plan top"))
    if first.exit_code == 2 { expect files_now() == before }

    // If a move reports an error and so does the look that follows, no program can tell.
    is_unknown = first.stdout.contains("left box/Duga.txt: {scan.reason_text(:other)}")
    if first.stdout.ends_with(" left.\n") and not is_unknown {
      expect first.stdout.contains("-> Kela/Duga.txt") == files_now().has("top/Kela/Duga.txt")
    }

    expect run_command("--apply plan top").exit_code == 0
    expect read_file("top/Kela/Duga.txt") == "vulture" and read_file("top/Kita/Sori.txt") == "king"
    undo_all()
    expect files_now() == before
  })
}

test "a move that's made before the disk reports an error counts as made" with scenarios {
  with_two_orphans(() => {
    // the sync of the first move's new folder
    fault = "error(Disk.sync_yielding, 4, failed(other))"
    result = simulate(replay: fault, () => run_command("--apply plan top"))
    expect result.stdout.ends_with("2 moved, 0 left.\n")
  })
}

test "two runs at once act as if one came after the other" with scenarios {
  with_two_orphans(() => {
    write_file("top/box/Kaira.md", "song")
    write_plan(["box/Sori.txt > Kita/Sori.mp3"])
    expect run_command("--apply plan top").exit_code == 0
    write_plan(["box/Duga.txt > Kela/Duga.mp3"])
    write_plan(["box/Kaira.md > Kela/Duga.mp3"], "other")
    check_concurrent(each(Change.all).command, each(Change.all).command, busy: ["is running"])
  })
}

test "a file that takes the new name during an apply isn't overwritten, or taken back"
    with scenarios {
  with_two_orphans(() => {
    last = 150
    operation = each(1..=last)
    (_, was_free) = sim.pause_at_file_operation(
      operation,
      1m,
      () => run_command("--apply plan top"),
      _ => {
        is_free = read_file("top/Kela/Duga.txt") is none
        if is_free { write_file("top/Kela/Duga.txt", "another's") }
        is_free
      },
    )

    if operation == last { expect was_free is none }  // So no operation was left out.
    undo_all()
    expect read_file("top/box/Duga.txt") == "vulture"
    expect (read_file("top/Kela/Duga.txt") == "another's") == (was_free == true)
  })
}
