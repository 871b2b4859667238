// The whole job from start to end, and the command line. The tests in scenes/ run the real main
// too, and are arranged by subject.
import server/scenarios { CommandResult, run_command, start_command, write_file }
import ./scenes/setup { ended, expect_stopped, files_now, with_archive, with_two_orphans }

test "an archive is planned, applied as the listening goes on, and put back" with scenarios {
  files = [
    ("box/sj 1.txt", ""),
    ("box/sj 2.txt", ""),
    ("box/Soundiata 1.mp3", "one"),
    ("box/Soundiata 2.mp3", "two"),
    ("box/sj 3.txt", "Sung by Siramori\n"),
    ("box/sj 3.bm.srt", ""),
    ("Kela/Soundiata 3.mp3", "three"),
    ("loose/janjon.txt", "Sung at a wedding in Kita\n"),
    ("Kela/Djandjon.mp3", "sound"),
    ("phone/janjon.m4a", "sound"),
    ("transcripts/Kaira.txt", "Language: fr\n"),
    ("Kita/Kaira.wav", "sound"),
    ("loose/mariage.md", ""),
    ("bambara/REC004.m4a", "sound"),
  ]
  first = """
    yes\tbox/sj 3.bm.srt\tKela/Soundiata 3.mp3
    yes\tbox/sj 3.txt\tKela/Soundiata 3.mp3
    ?\tloose/janjon.txt\tKela/Djandjon.mp3
    ?\tloose/janjon.txt\tphone/janjon.m4a
    yes\ttranscripts/Kaira.txt\tKita/Kaira.wav

    """
  second = """
    \u{feff}yes\tbox/sj 3.bm.srt\tKela/Soundiata 3.mp3
    yes\tbox/sj 3.txt\tKela/Soundiata 3.mp3
    no\tloose/janjon.txt\tKela/Djandjon.mp3
    Yes\tloose/janjon.txt\tphone/janjon.m4a
    yes\ttranscripts/Kaira.txt\tKita/Kaira.wav

    yes\tloose/mariage.md\tbambara/REC004.m4a

    """
  with_archive(files, () => {
    write_file("first.tsv", first)
    write_file("second.tsv", second.replace("\n", "\r\n"))
    before = files_now()
    expect run_command("--plan top") == CommandResult { stdout: first }
    expect run_command("--apply first.tsv top") == ended(0, [
      "moved box/sj 3.bm.srt -> Kela/Soundiata 3.bm.srt",
      "moved box/sj 3.txt -> Kela/Soundiata 3.txt",
      "moved transcripts/Kaira.txt -> Kita/Kaira.transcript.fr.txt",
      "3 moved, 0 left.",
    ])
    expect run_command("--apply second.tsv top") == ended(0, [
      "moved loose/janjon.txt -> phone/janjon.txt",
      "moved loose/mariage.md -> bambara/REC004.md",
      "2 moved, 0 left.",
    ])
    expect run_command("top") == ended(0, [
      """
        7 recordings and 7 companions: 7 still together, 0 to reunite, 0 to settle by listening, 0 unmatched.

        RENAMING HABITS
          writing "Soundiata" for "sj" (2 pairs)

        STILL TOGETHER UNDER DIFFERENT NAMES
          box/sj 1.txt (notes)
            == Soundiata 1.mp3: their numbers agree, and others in the folder were renamed the same way

          box/sj 2.txt (notes)
            == Soundiata 2.mp3: their numbers agree, and others in the folder were renamed the same way
        """,
    ])

    expect run_command("--undo top") == ended(0, [
      "moved bambara/REC004.md -> loose/mariage.md",
      "moved phone/janjon.txt -> loose/janjon.txt",
      "2 moved, 0 left.",
    ])
    expect run_command("--plan top") == ended(0, [
      "?\tloose/janjon.txt\tKela/Djandjon.mp3",
      "?\tloose/janjon.txt\tphone/janjon.m4a",
    ])
    expect run_command("--undo top").stdout.ends_with("\n3 moved, 0 left.\n")
    expect run_command("--undo top") == ended(0, ["0 moved, 0 left."])
    expect files_now() == before
  })
}

test "the operand has to be a folder" with scenarios {
  with_archive([("a.mp3", "")], () => {
    expect run_command("x")
      == CommandResult { exit_code: 2, stderr: "reunite: \"x\": no such file or folder\n" }
    expect run_command("top/a.mp3").exit_code == 2
    expect run_command("").exit_code == 2
    expect run_command("--help").stdout.contains("usage")
  })
}

test "a bad plan or command line stops an apply before anything moves" with scenarios {
  with_two_orphans(() => {
    write_file("bad", "yes\tbox/Duga.txt\tKela/Duga.mp3\n\nmaybe\tbox/Sori.txt\tKita/Sori.mp3\n")
    expect_stopped("--apply bad top", "line 3")
    expect_stopped("--apply lost top", "no such file")
    expect_stopped("--apply plan lost", "no such file")
    expect_stopped(
      each(
        "plan top",
        "--apply top",
        "--plan --apply plan top",
        "--undo top top",
        "--plan --undo top",
      ),
      "expected",
    )
  })
}

test "a reader that goes away ends the tool with 141" with scenarios {
  with_archive([("a.mp3", "")], () => {
    process = start_command("top")
    process.close_output()
    expect process.wait_for_exit(1m) == 141
  })
}
