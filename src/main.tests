// These tests run the real main on a simulated machine.
import sim
import server/scenarios {
  CommandResult, check_concurrent, main_host, read_file, remove_file, run_command, start_command,
  write_file,
}
import ./scenes/setup {
  empty_files, ended, expect_stopped, files_now, plan_marked, with_archive, with_two_orphans,
  write_plan,
}

test "the operand has to be a folder" with scenarios {
  with_archive([("a.mp3", "")], () => {
    expect run_command("x")
      == CommandResult { exit_code: 2, stderr: "reunite: \"x\": no such file or folder\n" }
    expect run_command("top/a.mp3").exit_code == 2
    expect run_command("").exit_code == 2
    expect run_command("--help").stdout.contains("usage")
  })
}

test "a reader that goes away ends the tool with 141" with scenarios {
  with_archive([("a.mp3", "")], () => {
    process = start_command("top")
    process.close_output()
    expect process.wait_for_exit(1m) == 141
  })
}

test "a plan has the survey's exit status" with scenarios {
  with_archive([("locked/a.mp3", ""), ("duga.txt", ""), ("x/duga.mp3", "")], () => {
    expect run_command("--plan top") == CommandResult { stdout: "yes\tduga.txt\tx/duga.mp3\n" }
    expect run_command("--plan x").exit_code == 2
    main_host().edit_disk(disk => { disk.denied = ["top/locked"] })
    result = run_command("--plan top")
    expect result.exit_code == 1 and result.stderr.contains("incomplete")
    expect result.stdout == "yes\tduga.txt\tx/duga.mp3\n"
  })
}

test "the ticket's archive is planned, applied as the listening goes on, and put back"
    with scenarios {
  files = [
    ("box/sj 1.txt", ""),
    ("box/sj 2.txt", ""),
    ("box/Soundiata 1.mp3", "one"),
    ("box/Soundiata 2.mp3", "two"),
    ("box/sj 3.txt", "Sung by Siramori\n"),
    ("box/sj 3.bm.srt", ""),
    ("Kela/Soundiata 3.mp3", "three"),
    ("loose/janjon.txt", "Sung at a wedding in Kita\n"),
    ("Kela/Djandjon.mp3", "sound"),
    ("phone/janjon.m4a", "sound"),
    ("transcripts/Kaira.txt", "Language: fr\n"),
    ("Kita/Kaira.wav", "sound"),
    ("loose/mariage.md", ""),
    ("bambara/REC004.m4a", "sound"),
  ]
  first = """
    yes\tbox/sj 3.bm.srt\tKela/Soundiata 3.mp3
    yes\tbox/sj 3.txt\tKela/Soundiata 3.mp3
    ?\tloose/janjon.txt\tKela/Djandjon.mp3
    ?\tloose/janjon.txt\tphone/janjon.m4a
    yes\ttranscripts/Kaira.txt\tKita/Kaira.wav

    """
  second = """
    \u{feff}yes\tbox/sj 3.bm.srt\tKela/Soundiata 3.mp3
    yes\tbox/sj 3.txt\tKela/Soundiata 3.mp3
    no\tloose/janjon.txt\tKela/Djandjon.mp3
    Yes\tloose/janjon.txt\tphone/janjon.m4a
    yes\ttranscripts/Kaira.txt\tKita/Kaira.wav

    yes\tloose/mariage.md\tbambara/REC004.m4a

    """
  with_archive(files, () => {
    write_file("first.tsv", first)
    write_file("second.tsv", second.replace("\n", "\r\n"))
    before = files_now()
    expect run_command("--plan top") == CommandResult { stdout: first }
    expect run_command("--apply first.tsv top") == ended(0, [
      "moved box/sj 3.bm.srt -> Kela/Soundiata 3.bm.srt",
      "moved box/sj 3.txt -> Kela/Soundiata 3.txt",
      "moved transcripts/Kaira.txt -> Kita/Kaira.transcript.fr.txt",
      "3 moved, 0 left.",
    ])
    expect run_command("--apply second.tsv top") == ended(0, [
      "moved loose/janjon.txt -> phone/janjon.txt",
      "moved loose/mariage.md -> bambara/REC004.md",
      "2 moved, 0 left.",
    ])
    expect run_command("top") == ended(0, [
      """
        7 recordings and 7 companions: 7 still together, 0 to reunite, 0 to settle by listening, 0 unmatched.

        RENAMING HABITS
          writing "Soundiata" for "sj" (2 pairs)

        STILL TOGETHER UNDER DIFFERENT NAMES
          box/sj 1.txt (notes)
            == Soundiata 1.mp3: their numbers agree, and others in the folder were renamed the same way

          box/sj 2.txt (notes)
            == Soundiata 2.mp3: their numbers agree, and others in the folder were renamed the same way
        """,
    ])

    expect run_command("--undo top") == ended(0, [
      "moved bambara/REC004.md -> loose/mariage.md",
      "moved phone/janjon.txt -> loose/janjon.txt",
      "2 moved, 0 left.",
    ])
    expect run_command("--plan top") == ended(0, [
      "?\tloose/janjon.txt\tKela/Djandjon.mp3",
      "?\tloose/janjon.txt\tphone/janjon.m4a",
    ])
    expect run_command("--undo top").stdout.ends_with("\n3 moved, 0 left.\n")
    expect run_command("--undo top") == ended(0, ["0 moved, 0 left."])
    expect files_now() == before
  })
}

test "an apply gives the reason for each companion that it leaves" with scenarios {
  paths = [
    "Kela/Duga.mp3", "Kela/Duga.txt", "Kela/Kaira.mp3", "Kela/Kaira.wav", "Kela/Sori.mp3",
    "Kela/Lamban.mp3", "Kela/Lamban.txt/photo.jpg", "box/one.txt", "box/two.txt", "box/four.txt",
    "box/five.srt", "box/six.vtt",
  ]
  with_archive(empty_files(paths), () => {
    write_file("top/box/three.srt", "Language: vi\n")
    write_file("outside.txt", "")
    write_plan([
      "../outside.txt > Kela/Sori.mp3",
      "box/one.txt > Kela/Lost.mp3",
      "Kela/Duga.txt > Kela/Sori.mp3",
      "box/two.txt > Kela/Duga.mp3",
      "box/three.srt > Kela/Sori.mp3",
      "box/four.txt > Kela/Lamban.mp3",
      "box/five.srt > Kela/Kaira.mp3",
      "box/six.vtt > Kela/Kaira.wav",
      "box/one.txt > Kela/Sori.mp3",
      "box/one.txt > Kela/Sori.mp3",
    ])
    expect run_command("--apply plan top") == ended(1, [
      "left ../outside.txt: no such companion",
      "left box/one.txt: no such recording",
      "left Kela/Duga.txt: it's already with a recording",
      "left box/two.txt: the recording has its own",
      "left box/three.srt: the new name would be misread",
      "left box/four.txt: the new name is taken",
      "left box/five.srt: another line conflicts",
      "left box/six.vtt: another line conflicts",
      "moved box/one.txt -> Kela/Sori.txt",
      "1 moved, 8 left.",
    ])
  })
}

test "a bad plan or command line stops an apply before anything moves" with scenarios {
  with_two_orphans(() => {
    write_file("bad", "yes\tbox/Duga.txt\tKela/Duga.mp3\n\nmaybe\tbox/Sori.txt\tKita/Sori.mp3\n")
    expect_stopped("--apply bad top", "line 3")
    expect_stopped("--apply lost top", "no such file")
    expect_stopped("--apply plan lost", "no such file")
    expect_stopped(
      each(
        "plan top",
        "--apply top",
        "--plan --apply plan top",
        "--undo top top",
        "--plan --undo top",
      ),
      "expected",
    )
  })
}

test "nothing moves if the record can't be kept" with scenarios {
  with_two_orphans(() => {
    record = "top/.reunite-moves.json"
    match each("full", "damaged", "folder") {
      "full" => main_host().edit_disk(disk => { disk.free_bytes = 0 })
      "damaged" => write_file(record, "junk")
      else => write_file("{record}/file", "")
    }

    expect_stopped("--apply plan top", "nothing was moved")
  })
}

test "a line that was carried out is passed over, even if a new file has the old name"
    with scenarios {
  with_two_orphans(() => {
    expect run_command("--apply plan top").exit_code == 0
    write_file("top/box/Duga.txt", "newer")
    write_file("top/Kita/Kaira.mp3", "")
    expect run_command("--apply plan top") == ended(0, ["0 moved, 0 left."])
    write_plan(["box/Duga.txt > Kela/Duga.mp3", "box/Duga.txt > Kita/Kaira.mp3"])
    expect run_command("--apply plan top")
      == ended(0, ["moved box/Duga.txt -> Kita/Kaira.txt", "1 moved, 0 left."])
  })
}

test "a move that fails gives the system's reason, and is tried again" with scenarios {
  with_two_orphans(() => {
    name = "K".repeat(251)
    write_file("top/{name}.mp3", "")
    write_file("top/box/x.fr.srt", "")
    write_plan(["box/x.fr.srt > {name}.mp3", "box/Sori.txt > Kita/Sori.mp3"])
    left = "left box/x.fr.srt: {scan.reason_text(:invalid)}"
    expect run_command("--apply plan top")
      == ended(1, [left, "moved box/Sori.txt -> Kita/Sori.txt", "1 moved, 1 left."])
    expect run_command("--apply plan top") == ended(1, [left, "0 moved, 1 left."])
  })
}

test "an apply goes on beside a folder that can't be read, and says so" with scenarios {
  with_two_orphans(() => {
    main_host().edit_disk(disk => { disk.denied = ["top/Kela"] })
    result = run_command("--apply plan top")
    expect result.exit_code == 1 and result.stderr.contains("couldn't be read")
    expect result.stdout.starts_with("left box/Duga.txt: no such recording\nmoved box/Sori.txt")
  })
}

test "an apply escapes the names that it prints" with scenarios {
  with_archive([("a\n.txt", ""), ("x/b\\.mp3", "")], () => {
    write_plan([`a\x0a.txt > x/b\\.mp3`, "\u{1b}[2J > x"])
    expect run_command("--apply plan top") == ended(1, [
      `moved a\x0a.txt -> x/b\\.txt`,
      `left \x1b[2J: no such companion`,
      "1 moved, 1 left.",
    ])
  })
}

// Runs a scene in which both orphans have been moved.
fn with_two_moved(scene: fn()) {
  with_two_orphans(() => {
    expect run_command("--apply plan top").exit_code == 0
    scene()
  })
}

const sori_back = "moved Kita/Sori.txt -> box/Sori.txt"
const duga_back = "moved Kela/Duga.txt -> box/Duga.txt"

test "an undo makes a missing folder again, keeps edits, and lets the plan be applied anew"
    with scenarios {
  with_two_moved(() => {
    main_host().run_function(() => io.remove("top/box"))
    write_file("top/Kela/Duga.txt", "edited")
    expect run_command("--undo top") == ended(0, [sori_back, duga_back, "2 moved, 0 left."])
    expect read_file("top/box/Duga.txt") == "edited"
    expect run_command("--apply plan top").stdout.ends_with("2 moved, 0 left.\n")
  })
}

test "an apply that moved nothing doesn't use up an undo" with scenarios {
  with_two_moved(() => {
    write_plan(["lost.txt > Kela/Duga.mp3"])
    expect run_command("--apply plan top").exit_code == 1
    expect run_command("--undo top") == ended(0, [sori_back, duga_back, "2 moved, 0 left."])
  })
}

test "an undo forgets a file that's gone, and moves no folder that has its name" with scenarios {
  with_two_moved(() => {
    remove_file("top/Kita/Sori.txt")
    if each(false, true) { write_file("top/Kita/Sori.txt/a.mp3", "") }
    expect run_command("--undo top")
      == ended(1, ["left Kita/Sori.txt: no such companion", duga_back, "1 moved, 1 left."])
    expect run_command("--undo top") == ended(0, ["0 moved, 0 left."])
  })
}

test "an undo tries again while the old name is taken, even by the same text" with scenarios {
  with_two_moved(() => {
    write_file("top/box/Sori.txt", each("newer", "king"))
    left = "left Kita/Sori.txt: the old name is taken"
    expect run_command("--undo top") == ended(1, [left, duga_back, "1 moved, 1 left."])
    expect run_command("--undo top") == ended(1, [left, "0 moved, 1 left."])
    remove_file("top/box/Sori.txt")
    expect run_command("--undo top") == ended(0, [sori_back, "1 moved, 0 left."])
  })
}

test "an undo tries again after the system has refused" with scenarios {
  with_two_moved(() => {
    main_host().edit_disk(disk => { disk.denied = ["top/Kita"] })
    expect run_command("--undo top")
      == ended(1, ["left Kita/Sori.txt: access is denied", duga_back, "1 moved, 1 left."])
    main_host().edit_disk(disk => { disk.denied = [] })
    expect run_command("--undo top") == ended(0, [sori_back, "1 moved, 0 left."])
  })
}

test "an undo waits for a file that has the old folder's name" with scenarios {
  with_two_moved(() => {
    main_host().run_function(() => io.remove("top/box"))
    write_file("top/box", "")
    expect run_command("--undo top").stdout.ends_with("0 moved, 2 left.\n")
    remove_file("top/box")
    expect run_command("--undo top") == ended(0, [sori_back, duga_back, "2 moved, 0 left."])
  })
}

test "an undo moves nothing if the record can't be kept" with scenarios {
  with_two_moved(() => {
    main_host().edit_disk(disk => { disk.free_bytes = 0 })
    expect_stopped("--undo top", "nothing was moved")
  })
}

test "a forged record moves no recording, and nothing in or out of the archive" with scenarios {
  (from, to) = each(
    ("Kela/Duga.mp3", "box/a.txt"),
    ("Kela", "box/a.txt"),
    ("box/Duga.txt", "../a.txt"),
    ("box/Duga.txt", "/tmp/a.txt"),
    ("../outside.txt", "a.txt"),
  )
  with_two_orphans(() => {
    write_file("outside.txt", "")
    write_file(
      "top/.reunite-moves.json",
      `{"applies":[[{"old_path":"` + to + `","new_path":"` + from + `","recording":"x"}]]}`,
    )
    before = files_now()
    expect run_command("--undo top").stdout.ends_with("0 moved, 1 left.\n")
    expect files_now() == before
  })
}

// Undoes every apply, of which there are at most three. None may find a companion out of place.
fn undo_all() {
  for _ in 0..3 { expect run_command("--undo top").exit_code == 0 }
  expect run_command("--undo top") == ended(0, ["0 moved, 0 left."])
}

// Runs an apply or an undo under faults, after an earlier apply. Returns the files as they began.
fn interrupt_a_run(except: [sim.FaultKind]) -> Map<Text, List<u8>> {
  write_file("top/old/Kaira.srt", "song")
  write_file("top/Kela/Kaira.mp3", "")
  write_plan(["old/Kaira.srt > Kela/Kaira.mp3"], "earlier")
  before = files_now()
  expect run_command("--apply earlier top").exit_code == 0
  if each("apply", "undo") == "apply" {
    simulate(except: except, () => { _ = run_command("--apply plan top") })
  } else {
    expect run_command("--apply plan top").exit_code == 0
    main_host().run_function(() => io.remove("top/box"))
    simulate(except: except, () => { _ = run_command("--undo top") })
  }

  before
}

test "after a kill or a failing disk, undoing every apply restores the archive" with scenarios {
  with_two_orphans(() => {
    before = interrupt_a_run(except: [:power_loss])
    undo_all()
    expect files_now() == before
  })
}

// A cut between the syncs of a move's two folders can leave the file in both.
test "after a power cut, undoing puts every companion back, though it may have both names"
    with scenarios {
  with_two_orphans(() => {
    var expected = interrupt_a_run(except: [])
    undo_all()
    now = files_now()
    for (moved, original) in [("Kela/Duga", "box/Duga"), ("Kita/Sori", "box/Sori")] {
      if now.has("top/{moved}.txt") { expected["top/{moved}.txt"] = expected["top/{original}.txt"] }
    }

    expect now == expected
  })
}

test "after a kill or a failing disk, an apply has said what it did, and another finishes it"
    with scenarios {
  with_two_orphans(() => {
    before = files_now()
    first = simulate(except: [:power_loss], () => run_command("--apply plan top"))
    if first.exit_code == 2 { expect files_now() == before }

    // If a move reports an error and so does the look that follows, no program can tell.
    is_unknown = first.stdout.contains("left box/Duga.txt: {scan.reason_text(:other)}")
    if first.stdout.ends_with(" left.\n") and not is_unknown {
      expect first.stdout.contains("-> Kela/Duga.txt") == files_now().has("top/Kela/Duga.txt")
    }

    expect run_command("--apply plan top").exit_code == 0
    expect read_file("top/Kela/Duga.txt") == "vulture" and read_file("top/Kita/Sori.txt") == "king"
    undo_all()
    expect files_now() == before
  })
}

test "a move that's made before the disk reports an error counts as made" with scenarios {
  with_two_orphans(() => {
    // the sync of the first move's new folder
    fault = "error(Disk.sync_yielding, 4, failed(other))"
    result = simulate(replay: fault, () => run_command("--apply plan top"))
    expect result.stdout.ends_with("2 moved, 0 left.\n")
  })
}

table Change  | command: Str {
  apply       | "--apply plan top"
  apply_other | "--apply other top"
  undo        | "--undo top"
}

test "two runs at once act as if one came after the other" with scenarios {
  with_two_orphans(() => {
    write_file("top/box/Kaira.md", "song")
    write_plan(["box/Sori.txt > Kita/Sori.mp3"])
    expect run_command("--apply plan top").exit_code == 0
    write_plan(["box/Duga.txt > Kela/Duga.mp3"])
    write_plan(["box/Kaira.md > Kela/Duga.mp3"], "other")
    check_concurrent(each(Change.all).command, each(Change.all).command, busy: ["is running"])
  })
}

test "a file that takes the new name during an apply isn't overwritten, or taken back"
    with scenarios {
  with_two_orphans(() => {
    last = 150
    operation = each(1..=last)
    (_, was_free) = sim.pause_at_file_operation(
      operation,
      1m,
      () => run_command("--apply plan top"),
      _ => {
        is_free = read_file("top/Kela/Duga.txt") is none
        if is_free { write_file("top/Kela/Duga.txt", "another's") }
        is_free
      },
    )

    if operation == last { expect was_free is none }  // So no operation was left out.
    undo_all()
    expect read_file("top/box/Duga.txt") == "vulture"
    expect (read_file("top/Kela/Duga.txt") == "another's") == (was_free == true)
  })
}

test "an apply gives a name that ends in a bracket, and takes no companion from one"
    with scenarios {
  files = empty_files([
    "Kela/Duga (1998).mp3",
    "Kela/Duga (1998).wav",
    "box/duga.fr.srt",
    "Kita/Kaira (2001).mp3",
    "Kita/Kaira (2001).wav",
    "Kita/Kaira (2001).bm.srt",
    "phone/Kaira 2001.mp3",
    "box/kaira.bm.srt",
  ])
  with_archive(files, () => {
    write_file("top/transcripts/duga.txt", "Langue : bambara\n")
    write_plan([
      "box/duga.fr.srt > Kela/Duga (1998).mp3",
      "transcripts/duga.txt > Kela/Duga (1998).wav",
      "Kita/Kaira (2001).bm.srt > phone/Kaira 2001.mp3",
      "box/kaira.bm.srt > Kita/Kaira (2001).wav",
    ])
    expect run_command("--apply plan top") == ended(1, [
      "moved box/duga.fr.srt -> Kela/Duga (1998).fr.srt",
      "moved transcripts/duga.txt -> Kela/Duga (1998).transcript.bm.txt",
      "left Kita/Kaira (2001).bm.srt: it's already with a recording",
      "left box/kaira.bm.srt: the recording has its own",
      "2 moved, 2 left.",
    ])
  })
}

const guessed_pairs = [
  "box/sj 1.txt",
  "box/sj 2.txt",
  "box/Soundiata 1.mp3",
  "box/Soundiata 2.mp3",
  "loose/sj 3.txt",
  "Kela/Soundiata 3.mp3",
  "Kita/Duga.txt",
  "Kita/Duga Kita 1998.mp3",
  "phone/Duga mariage.mp3",
  "transcripts/sj 1.srt",
  "transcripts/sj 2.srt",
  "transcripts/Duga Kita 1998.srt",
]

// Runs a scene in which "plan" would bring a transcript to each recording that has guessed notes.
fn with_guessed_pairs(scene: fn()) {
  with_archive(empty_files(guessed_pairs), () => {
    write_plan([
      "transcripts/Duga Kita 1998.srt > Kita/Duga Kita 1998.mp3",
      "transcripts/sj 1.srt > box/Soundiata 1.mp3",
      "transcripts/sj 2.srt > box/Soundiata 2.mp3",
    ])
    scene()
  })
}

test "guessed pairs and their habit outlast an apply that brings their recordings transcripts"
    with scenarios {
  with_guessed_pairs(() => {
    expect run_command("--apply plan top") == ended(0, [
      "moved transcripts/Duga Kita 1998.srt -> Kita/Duga Kita 1998.srt",
      "moved transcripts/sj 1.srt -> box/Soundiata 1.srt",
      "moved transcripts/sj 2.srt -> box/Soundiata 2.srt",
      "3 moved, 0 left.",
    ])
    expect run_command("top") == ended(0, [
      """
        5 recordings and 7 companions: 6 still together, 1 to reunite, 0 to settle by listening, 0 unmatched.

        PROPOSED REUNIONS
          loose/sj 3.txt (notes)
            -> Kela/Soundiata 3.mp3 [73 points]
                +8  the names share "3"
                -8  each name has a word that the other lacks
               +73  the new name follows the habit of writing "Soundiata" for "sj" (2 pairs)

        RENAMING HABITS
          writing "Soundiata" for "sj" (2 pairs)

        STILL TOGETHER UNDER DIFFERENT NAMES
          Kita/Duga.txt (notes)
            == Duga Kita 1998.mp3: the recording's name has all of the old name

          box/sj 1.txt (notes)
            == Soundiata 1.mp3: their numbers agree, and others in the folder were renamed the same way

          box/sj 2.txt (notes)
            == Soundiata 2.mp3: their numbers agree, and others in the folder were renamed the same way
        """,
    ])
    expect run_command("--plan top") == ended(0, ["yes\tloose/sj 3.txt\tKela/Soundiata 3.mp3"])

    write_plan([
      "Kita/Duga.txt > phone/Duga mariage.mp3",
      "loose/sj 3.txt > box/Soundiata 1.mp3",
      "box/Soundiata 2.srt > Kela/Soundiata 3.mp3",
      "loose/sj 3.txt > Kela/Soundiata 3.mp3",
    ])
    expect run_command("--apply plan top") == ended(1, [
      "left Kita/Duga.txt: it's already with a recording",
      "left loose/sj 3.txt: the recording has its own",
      "left box/Soundiata 2.srt: it's already with a recording",
      "moved loose/sj 3.txt -> Kela/Soundiata 3.txt",
      "1 moved, 3 left.",
    ])
  })
}

test "a sibling stays if its size is all that keeps the notes with their recording" with scenarios {
  paths = ["box/Duga.txt", "box/Kaira.srt", "box/Sori.mp3", "Kela/Lamban.mp3", "loose/mariage.md"]
  with_archive(empty_files(paths), () => {
    write_file("top/box/Duga.srt", "Size: 1234 bytes\n")
    write_file("top/box/Kaira.mp3", "x".repeat(1234))
    write_plan(["box/Duga.srt > Kela/Lamban.mp3", "loose/mariage.md > box/Sori.mp3"])
    expect run_command("--apply plan top") == ended(1, [
      "left box/Duga.srt: it would break up a pair",
      "moved loose/mariage.md -> box/Sori.md",
      "1 moved, 1 left.",
    ])
  })
}

fn expect_guesses_stand() {
  before = main_host().edit_disk(disk => copy disk.files)
  result = run_command("top")
  expect result.exit_code == 0 and result.stdout.count("\n    == ") == 3
  expect main_host().edit_disk(disk => copy disk.files) == before
}

test "a survey keeps its guesses after an apply or an undo was killed, and changes nothing"
    with scenarios {
  with_guessed_pairs(() => {
    command = each("--apply plan top", "--undo top")
    if command == "--undo top" { expect run_command("--apply plan top").exit_code == 0 }
    simulate(except: [:power_loss], () => { _ = run_command(command) })
    expect_guesses_stand()
  })
}

test "a survey keeps its guesses while an apply is running" with scenarios {
  with_guessed_pairs(() => {
    last = 200
    operation = each(1..=last)
    (_, paused) = sim.pause_at_file_operation(
      operation,
      1m,
      () => run_command("--apply plan top"),
      _ => expect_guesses_stand(),
    )

    if operation == last { expect paused is none }  // So no operation was left out.
  })
}

// Duga.vtt gives a size that keeps Duga.docx from contesting the place of Kita.txt, so it can only
// go if Duga.docx does.
test "a move that was harmless only along with one that fails is taken back" with scenarios {
  long = "{"K".repeat(251)}.mp3"
  paths = ["z/Duga Kita.mp3", "z/Kita.txt", "z/Duga.docx", "a.mp3", "loose/b.md", long]
  with_archive(empty_files(paths), () => {
    write_file("top/z/Duga.vtt", "Size: 99 bytes")
    write_plan(["z/Duga.vtt > a.mp3", "z/Duga.docx > {long}", "loose/b.md > a.mp3"])
    before = files_now()
    expect run_command("--apply plan top") == ended(1, [
      "left z/Duga.vtt: it would break up a pair",
      "left z/Duga.docx: {scan.reason_text(:invalid)}",
      "moved loose/b.md -> a.md",
      "1 moved, 2 left.",
    ])
    expect run_command("top").stdout.contains("z/Kita.txt (notes)\n    == Duga Kita.mp3")
    expect run_command("--undo top") == ended(0, ["moved a.md -> loose/b.md", "1 moved, 0 left."])
    expect files_now() == before
  })
}

test "--yes-from marks the lines that have its points" with scenarios {
  (options, marks) = each(
    ("--plan --yes-from 74", "yes ? ? ? ?"),
    ("--yes-from 73 --plan", "yes ? yes yes ?"),
    ("--plan", "yes ? yes yes ?"),
    ("--plan --yes-from=36", "yes ? yes yes ?"),
    ("--plan --yes-from 35", "yes ? yes yes yes"),
    ("--plan --yes-from 80 --yes-from 35", "yes ? yes yes yes"),
    ("--plan --yes-from 25", "yes yes yes yes yes"),
  )
  paths = [
    "box/sj 1.txt",
    "box/sj 2.txt",
    "box/Soundiata 1.mp3",
    "box/Soundiata 2.mp3",
    "loose/sj 3.txt",
    "loose/sj 3.bm.srt",
    "Kela/Soundiata 3.mp3",
    "desk/Kaira Siramori.txt",
    "Kita/Kaira mariage.mp3",
    "shelf/Duga Kangaba veillee.txt",
    "Segou/Duga Kangaba bapteme.mp3",
    "attic/Boloba.txt",
  ]
  with_archive(empty_files(paths), () => {
    write_file("top/cahier/Lamban.txt", "Taille : 1234 octets\n")
    write_file("top/phone/Lamban.m4a", "x".repeat(1234))
    expect run_command("{options} top") == plan_marked(marks, [
      "cahier/Lamban.txt > phone/Lamban.m4a",
      "desk/Kaira Siramori.txt > Kita/Kaira mariage.mp3",
      "loose/sj 3.bm.srt > Kela/Soundiata 3.mp3",
      "loose/sj 3.txt > Kela/Soundiata 3.mp3",
      "shelf/Duga Kangaba veillee.txt > Segou/Duga Kangaba bapteme.mp3",
    ])
  })
}

test "--yes-from leaves a listen where a better recording already has its own" with scenarios {
  (points, marks) = each((25, "yes ?"), (60, "yes ?"), (1000, "? ?"))
  paths = [
    "Kela/Janjon.mp3",
    "Kela/Janjon.txt",
    "loose/Janjon.txt",
    "phone/Janjon mariage.mp3",
    "desk/Taara.txt",
    "Kita/Taara.mp3",
  ]
  with_archive(empty_files(paths), () => {
    expect run_command("--plan --yes-from {points} top") == plan_marked(marks, [
      "desk/Taara.txt > Kita/Taara.mp3",
      "loose/Janjon.txt > phone/Janjon mariage.mp3",
    ])
  })
}

test "--yes-from takes only a whole number from 25 to 1000, and only with --plan" with scenarios {
  with_two_orphans(() => {
    for value in [
      "24", "1001", "0", "-80", "80.5", "8e1", "0x50", "many", "", "99999999999999999999",
    ] {
      expect_stopped("--plan --yes-from {value} top", "--yes-from")
      expect_stopped("--yes-from={value} --plan top", "--yes-from")
    }

    expect_stopped("--plan --yes-from 24 --yes-from 80 top", "--yes-from")
    expect_stopped("--yes-from --plan top", "--yes-from")
    expect_stopped("--plan top --yes-from", "--yes-from")
    for rest in ["top", "--apply plan top", "--undo top", ""] {
      expect_stopped("--yes-from 80 {rest}", "--yes-from needs --plan")
      expect_stopped("--yes-from 50 {rest}", "--yes-from needs --plan")
    }

    expect run_command("--help").stdout.contains("--yes-from POINTS")
  })
}

test "a title that names a language puts no code in a new name" with scenarios {
  files = [
    ("Kela/Chant bambara.mp3", "sound"),
    ("box/Chant bambara.srt", "Language: fr\n"),
    ("box/Chant bambara (anglais).vtt", ""),
    ("box/Chant bambara.txt", ""),
    ("Kita/Chant.mp3", "sound"),
    ("Kita/Chant peul.sbv", ""),
  ]
  with_archive(files, () => {
    write_plan([
      "box/Chant bambara.srt > Kela/Chant bambara.mp3",
      "box/Chant bambara (anglais).vtt > Kela/Chant bambara.mp3",
      "box/Chant bambara.txt > Kela/Chant bambara.mp3",
      "Kita/Chant peul.sbv > Kela/Chant bambara.mp3",
    ])
    expect run_command("--apply plan top") == ended(1, [
      "moved box/Chant bambara.srt -> Kela/Chant bambara.fr.srt",
      "moved box/Chant bambara (anglais).vtt -> Kela/Chant bambara.en.vtt",
      "moved box/Chant bambara.txt -> Kela/Chant bambara.txt",
      "left Kita/Chant peul.sbv: it's already with a recording",
      "3 moved, 1 left.",
    ])
  })
}

test "a new name has the kind and language that tags and lines gave" with scenarios {
  files = [
    ("box/transcript_duga_fr_2.txt", ""),
    ("Kela/Duga 2.mp3", "sound"),
    ("box/Kaira.en-us.vtt", ""),
    ("Kela/Kaira.mp3", "sound"),
    ("box/Sori.txt", ""),
    ("transcripts/Sori.mp3", "sound"),
    ("box/lamban.srt", "Language: vi\nFile: Lamban.mp3\n"),
    ("Kita/Lamban.mp3", "sound"),
    ("box/taara.srt", "Original language: Bambara\nLanguage: es-419\n"),
    ("Segou/Taara.mp3", "sound"),
    ("box/[notes] janjon fr (2).md", ""),
    ("Siby/Janjon (2).mp3", "sound"),
    ("Siby/[notes] Boloba fr (2).md", ""),
    ("Siby/Boloba (2).mp3", "sound"),
  ]
  with_archive(files, () => {
    write_plan([
      "box/transcript_duga_fr_2.txt > Kela/Duga 2.mp3",
      "box/Kaira.en-us.vtt > Kela/Kaira.mp3",
      "box/Sori.txt > transcripts/Sori.mp3",
      "box/lamban.srt > Kita/Lamban.mp3",
      "box/taara.srt > Segou/Taara.mp3",
      "box/[notes] janjon fr (2).md > Siby/Janjon (2).mp3",
      "Siby/[notes] Boloba fr (2).md > Siby/Janjon (2).mp3",
    ])
    expect run_command("--apply plan top") == ended(1, [
      "moved box/transcript_duga_fr_2.txt -> Kela/Duga 2.transcript.fr.txt",
      "moved box/Kaira.en-us.vtt -> Kela/Kaira.en.vtt",
      "moved box/Sori.txt -> transcripts/Sori.notes.txt",
      "moved box/lamban.srt -> Kita/Lamban.vi.srt",
      "moved box/taara.srt -> Segou/Taara.es.srt",
      "moved box/[notes] janjon fr (2).md -> Siby/Janjon (2).fr.md",
      "left Siby/[notes] Boloba fr (2).md: it's already with a recording",
      "6 moved, 1 left.",
    ])
  })
}

test "an undo reads a record that an earlier release saved" with scenarios {
  files = [
    ("Kita/Taara.mp3", "sound"),
    ("Kita/Taara.txt", ""),
    ("Kela/Duga.mp3", "sound"),
    ("Kela/Duga.txt", ""),
    ("Kela/Kaira.mp3", "sound"),
    ("Kela/Kaira.txt", ""),
    ("box/kaira.txt", "newer\n"),
    ("Kela/Sori.mp3", "sound"),
  ]
  record = [
    `{"applies":[`,
    `[{"old_path":"old/taara.txt","new_path":"Kita/Taara.txt","recording":"Kita/Taara.mp3"}],`,
    `[{"old_path":"gone/duga.txt","new_path":"Kela/Duga.txt","recording":"Kela/Duga.mp3"},`,
    `{"old_path":"box/kaira.txt","new_path":"Kela/Kaira.txt","recording":"Kela/Kaira.mp3"},`,
    `{"old_path":"box/sori.txt","new_path":"Kela/Sori.txt","recording":"Kela/Sori.mp3"}]]}`,
  ]
  with_archive(files, () => {
    write_file("top/.reunite-moves.json", record.join(""))
    expect run_command("--undo top") == ended(1, [
      "left Kela/Sori.txt: no such companion",
      "left Kela/Kaira.txt: the old name is taken",
      "moved Kela/Duga.txt -> gone/duga.txt",
      "1 moved, 2 left.",
    ])
  })
}
