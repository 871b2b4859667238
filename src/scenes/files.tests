// Which files the survey sees, and what it says of those that it can't read.
import server/scenarios { main_host, run_command, write_file }
import ./setup { empty_files, expect_report, with_archive }

test "companions beside a recording of their name are left alone" with scenarios {
  files = [
    ("a/Kouyaté.MP3", ""),
    ("a/kouyate\u{301}.txt", ""),
    ("a/Kouyaté.fr.srt", ""),
    ("a/Kouyaté.MP3.bm.srt", ""),
    ("a/lost.txt", ""),
    ("a/cover.jpg", ""),
    ("a/._lost.mp3", ""),
    (".Trash-1000/lost.txt", ""),
  ]
  expect_report(files, """
    1 recording and 4 companions: 3 still together, 0 to reunite, 0 to settle by listening, 1 unmatched.

    NO RECORDING FOUND
      a/lost.txt (notes)
    """)
}

test "deleted recordings and Word's lock files are left out" with scenarios {
  files = [
    "box/Duga.docx", "box/~$Duga.docx", "x/Duga.mp3", "$Recycle.Bin/S-1-5/Duga.mp3",
    "RECYCLER/S-1-5/Duga.mp3",
  ]
  expect_report(empty_files(files), """
    1 recording and 1 companion: 0 still together, 1 to reunite, 0 to settle by listening, 0 unmatched.

    PROPOSED REUNIONS
      box/Duga.docx (notes)
        -> x/Duga.mp3 [75 points]
           +35  the names share "Duga"
           +40  the names are the same
    """)
}

test "a phone's or a camera's recording is seen, and keeps its companions" with scenarios {
  files = [
    ("Kela/Duga.3gpp", "sound"),
    ("Kela/Duga.txt", ""),
    ("Kela/Kaira.mpga", "sound"),
    ("Kela/Kaira.fr.srt", ""),
    ("phone/Duga Kita.mp3", "sound"),
    ("phone/Kaira.m4a", "sound"),
    ("box/Sori.txt", ""),
    ("camera/Sori.MOD", "sound"),
    ("loose/Lamban.txt", ""),
    ("loose/Lamban.jpg", "picture"),
    ("phone/Lamban.mp3", "sound"),
    ("other/Taara.3g2", "sound"),
    ("other/Jarabi.asf", "sound"),
    ("other/Mamaya.dvf", "sound"),
    ("other/Bajuru.gsm", "sound"),
    ("other/Kulanjan.msv", "sound"),
    ("other/Masane.mxf", "sound"),
    ("other/Nanfulen.qcp", "sound"),
    ("other/Boloba.ts", "sound"),
    ("other/Jawura.weba", "sound"),
  ]
  expect_report(files, """
    15 recordings and 4 companions: 2 still together, 2 to reunite, 0 to settle by listening, 0 unmatched.

    PROPOSED REUNIONS
      box/Sori.txt (notes)
        -> camera/Sori.MOD [75 points]
           +35  the names share "Sori"
           +40  the names are the same

      loose/Lamban.txt (notes)
        -> phone/Lamban.mp3 [75 points]
           +35  the names share "Lamban"
           +40  the names are the same
    """)
}

test "a folder that can't be read is reported, and the rest is surveyed" with scenarios {
  with_archive([("locked/a.mp3", ""), ("z.mp3", "")], () => {
    main_host().edit_disk(disk => { disk.denied = ["top/locked"] })
    result = run_command("top")
    expect result.exit_code == 1 and result.stderr.contains("incomplete")
    expect result.stdout == """
      1 recording and 0 companions: 0 still together, 0 to reunite, 0 to settle by listening, 0 unmatched.

      COULD NOT BE READ, SO THIS SURVEY IS INCOMPLETE
        locked: access is denied

      """
  })
}

test "a companion that can't be read is still matched by its name" with scenarios {
  with_archive([("duga.txt", "Size: 999 bytes"), ("x/duga.mp3", "sound")], () => {
    expect run_command("top").stdout
      .contains("-40  duga.txt says 999 bytes, but the recording has 5 bytes")
    main_host().edit_disk(disk => { disk.denied = ["top/duga.txt"] })
    result = run_command("top")
    expect result.exit_code == 1
    expect result.stdout.contains("duga.txt: access is denied")
      and result.stdout.contains("-> x/duga.mp3")
  })
}

test "a survey goes on without a record that's damaged or can't be read, and lists it"
    with scenarios {
  with_archive(empty_files(["box/Duga.txt", "Kela/Duga.mp3"]), () => {
    whole = run_command("top").stdout
    record = "top/.reunite-moves.json"
    write_file(record, "\{")
    reason = each("it's damaged", "access is denied")
    if reason == "access is denied" {
      main_host().edit_disk(disk => { disk.denied = [record] })
    }

    planned = run_command("--plan top")
    expect planned.exit_code == 1 and planned.stderr.contains("incomplete")
    expect planned.stdout == "yes\tbox/Duga.txt\tKela/Duga.mp3\n"
    surveyed = run_command("top")
    expect surveyed.exit_code == 1 and surveyed.stderr.contains("incomplete")
    listed = "COULD NOT BE READ, SO THIS SURVEY IS INCOMPLETE\n  .reunite-moves.json: {reason}\n"
    expect surveyed.stdout == whole.replace("PROPOSED", "{listed}\nPROPOSED")
  })
}
