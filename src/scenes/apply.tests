// What --apply moves, what it calls the files, and what it leaves.
import server/scenarios { main_host, run_command, write_file }
import ../scan
import ./setup {
  empty_files, ended, expect_stopped, files_now, with_archive, with_two_orphans, write_plan,
}

test "a new name has the kind and language that tags and lines gave" with scenarios {
  files = [
    ("box/transcript_duga_fr_2.txt", ""),
    ("Kela/Duga 2.mp3", "sound"),
    ("box/Kaira.en-us.vtt", ""),
    ("Kela/Kaira.mp3", "sound"),
    ("box/Sori.txt", ""),
    ("transcripts/Sori.mp3", "sound"),
    ("box/lamban.srt", "Language: vi\nFile: Lamban.mp3\n"),
    ("Kita/Lamban.mp3", "sound"),
    ("box/taara.srt", "Original language: Bambara\nLanguage: es-419\n"),
    ("Segou/Taara.mp3", "sound"),
    ("box/[notes] janjon fr (2).md", ""),
    ("Siby/Janjon (2).mp3", "sound"),
    ("Siby/[notes] Boloba fr (2).md", ""),
    ("Siby/Boloba (2).mp3", "sound"),
  ]
  with_archive(files, () => {
    write_plan([
      "box/transcript_duga_fr_2.txt > Kela/Duga 2.mp3",
      "box/Kaira.en-us.vtt > Kela/Kaira.mp3",
      "box/Sori.txt > transcripts/Sori.mp3",
      "box/lamban.srt > Kita/Lamban.mp3",
      "box/taara.srt > Segou/Taara.mp3",
      "box/[notes] janjon fr (2).md > Siby/Janjon (2).mp3",
      "Siby/[notes] Boloba fr (2).md > Siby/Janjon (2).mp3",
    ])
    expect run_command("--apply plan top") == ended(1, [
      "moved box/transcript_duga_fr_2.txt -> Kela/Duga 2.transcript.fr.txt",
      "moved box/Kaira.en-us.vtt -> Kela/Kaira.en.vtt",
      "moved box/Sori.txt -> transcripts/Sori.notes.txt",
      "moved box/lamban.srt -> Kita/Lamban.vi.srt",
      "moved box/taara.srt -> Segou/Taara.es.srt",
      "moved box/[notes] janjon fr (2).md -> Siby/Janjon (2).fr.md",
      "left Siby/[notes] Boloba fr (2).md: it's already with a recording",
      "6 moved, 1 left.",
    ])
  })
}

test "a title that names a language puts no code in a new name" with scenarios {
  files = [
    ("Kela/Chant bambara.mp3", "sound"),
    ("box/Chant bambara.srt", "Language: fr\n"),
    ("box/Chant bambara (anglais).vtt", ""),
    ("box/Chant bambara.txt", ""),
    ("Kita/Chant.mp3", "sound"),
    ("Kita/Chant peul.sbv", ""),
  ]
  with_archive(files, () => {
    write_plan([
      "box/Chant bambara.srt > Kela/Chant bambara.mp3",
      "box/Chant bambara (anglais).vtt > Kela/Chant bambara.mp3",
      "box/Chant bambara.txt > Kela/Chant bambara.mp3",
      "Kita/Chant peul.sbv > Kela/Chant bambara.mp3",
    ])
    expect run_command("--apply plan top") == ended(1, [
      "moved box/Chant bambara.srt -> Kela/Chant bambara.fr.srt",
      "moved box/Chant bambara (anglais).vtt -> Kela/Chant bambara.en.vtt",
      "moved box/Chant bambara.txt -> Kela/Chant bambara.txt",
      "left Kita/Chant peul.sbv: it's already with a recording",
      "3 moved, 1 left.",
    ])
  })
}

test "an apply gives a name that ends in a bracket, and takes no companion from one"
    with scenarios {
  files = empty_files([
    "Kela/Duga (1998).mp3",
    "Kela/Duga (1998).wav",
    "box/duga.fr.srt",
    "Kita/Kaira (2001).mp3",
    "Kita/Kaira (2001).wav",
    "Kita/Kaira (2001).bm.srt",
    "phone/Kaira 2001.mp3",
    "box/kaira.bm.srt",
  ])
  with_archive(files, () => {
    write_file("top/transcripts/duga.txt", "Langue : bambara\n")
    write_plan([
      "box/duga.fr.srt > Kela/Duga (1998).mp3",
      "transcripts/duga.txt > Kela/Duga (1998).wav",
      "Kita/Kaira (2001).bm.srt > phone/Kaira 2001.mp3",
      "box/kaira.bm.srt > Kita/Kaira (2001).wav",
    ])
    expect run_command("--apply plan top") == ended(1, [
      "moved box/duga.fr.srt -> Kela/Duga (1998).fr.srt",
      "moved transcripts/duga.txt -> Kela/Duga (1998).transcript.bm.txt",
      "left Kita/Kaira (2001).bm.srt: it's already with a recording",
      "left box/kaira.bm.srt: the recording has its own",
      "2 moved, 2 left.",
    ])
  })
}

test "an apply gives the reason for each companion that it leaves" with scenarios {
  paths = [
    "Kela/Duga.mp3", "Kela/Duga.txt", "Kela/Kaira.mp3", "Kela/Kaira.wav", "Kela/Sori.mp3",
    "Kela/Lamban.mp3", "Kela/Lamban.txt/photo.jpg", "box/one.txt", "box/two.txt", "box/four.txt",
    "box/five.srt", "box/six.vtt",
  ]
  with_archive(empty_files(paths), () => {
    write_file("top/box/three.srt", "Language: vi\n")
    write_file("outside.txt", "")
    write_plan([
      "../outside.txt > Kela/Sori.mp3",
      "box/one.txt > Kela/Lost.mp3",
      "Kela/Duga.txt > Kela/Sori.mp3",
      "box/two.txt > Kela/Duga.mp3",
      "box/three.srt > Kela/Sori.mp3",
      "box/four.txt > Kela/Lamban.mp3",
      "box/five.srt > Kela/Kaira.mp3",
      "box/six.vtt > Kela/Kaira.wav",
      "box/one.txt > Kela/Sori.mp3",
      "box/one.txt > Kela/Sori.mp3",
    ])
    expect run_command("--apply plan top") == ended(1, [
      "left ../outside.txt: no such companion",
      "left box/one.txt: no such recording",
      "left Kela/Duga.txt: it's already with a recording",
      "left box/two.txt: the recording has its own",
      "left box/three.srt: the new name would be misread",
      "left box/four.txt: the new name is taken",
      "left box/five.srt: another line conflicts",
      "left box/six.vtt: another line conflicts",
      "moved box/one.txt -> Kela/Sori.txt",
      "1 moved, 8 left.",
    ])
  })
}

test "a sibling stays if its size is all that keeps the notes with their recording" with scenarios {
  paths = ["box/Duga.txt", "box/Kaira.srt", "box/Sori.mp3", "Kela/Lamban.mp3", "loose/mariage.md"]
  with_archive(empty_files(paths), () => {
    write_file("top/box/Duga.srt", "Size: 1234 bytes\n")
    write_file("top/box/Kaira.mp3", "x".repeat(1234))
    write_plan(["box/Duga.srt > Kela/Lamban.mp3", "loose/mariage.md > box/Sori.mp3"])
    expect run_command("--apply plan top") == ended(1, [
      "left box/Duga.srt: it would break up a pair",
      "moved loose/mariage.md -> box/Sori.md",
      "1 moved, 1 left.",
    ])
  })
}

test "a line that was carried out is passed over, even if a new file has the old name"
    with scenarios {
  with_two_orphans(() => {
    expect run_command("--apply plan top").exit_code == 0
    write_file("top/box/Duga.txt", "newer")
    write_file("top/Kita/Kaira.mp3", "")
    expect run_command("--apply plan top") == ended(0, ["0 moved, 0 left."])
    write_plan(["box/Duga.txt > Kela/Duga.mp3", "box/Duga.txt > Kita/Kaira.mp3"])
    expect run_command("--apply plan top")
      == ended(0, ["moved box/Duga.txt -> Kita/Kaira.txt", "1 moved, 0 left."])
  })
}

test "a move that fails gives the system's reason, and is tried again" with scenarios {
  with_two_orphans(() => {
    name = "K".repeat(251)
    write_file("top/{name}.mp3", "")
    write_file("top/box/x.fr.srt", "")
    write_plan(["box/x.fr.srt > {name}.mp3", "box/Sori.txt > Kita/Sori.mp3"])
    left = "left box/x.fr.srt: {scan.reason_text(:invalid)}"
    expect run_command("--apply plan top")
      == ended(1, [left, "moved box/Sori.txt -> Kita/Sori.txt", "1 moved, 1 left."])
    expect run_command("--apply plan top") == ended(1, [left, "0 moved, 1 left."])
  })
}

// Duga.vtt gives a size that keeps Duga.docx from contesting the place of Kita.txt, so it can only
// go if Duga.docx does.
test "a move that was harmless only along with one that fails is taken back" with scenarios {
  long = "{"K".repeat(251)}.mp3"
  paths = ["z/Duga Kita.mp3", "z/Kita.txt", "z/Duga.docx", "a.mp3", "loose/b.md", long]
  with_archive(empty_files(paths), () => {
    write_file("top/z/Duga.vtt", "Size: 99 bytes")
    write_plan(["z/Duga.vtt > a.mp3", "z/Duga.docx > {long}", "loose/b.md > a.mp3"])
    before = files_now()
    expect run_command("--apply plan top") == ended(1, [
      "left z/Duga.vtt: it would break up a pair",
      "left z/Duga.docx: {scan.reason_text(:invalid)}",
      "moved loose/b.md -> a.md",
      "1 moved, 2 left.",
    ])
    expect run_command("top").stdout.contains("z/Kita.txt (notes)\n    == Duga Kita.mp3")
    expect run_command("--undo top") == ended(0, ["moved a.md -> loose/b.md", "1 moved, 0 left."])
    expect files_now() == before
  })
}

test "nothing moves if the record can't be kept" with scenarios {
  with_two_orphans(() => {
    record = "top/.reunite-moves.json"
    match each("full", "damaged", "folder") {
      "full" => main_host().edit_disk(disk => { disk.free_bytes = 0 })
      "damaged" => write_file(record, "junk")
      else => write_file("{record}/file", "")
    }

    expect_stopped("--apply plan top", "nothing was moved")
  })
}

test "an apply goes on beside a folder that can't be read, and says so" with scenarios {
  with_two_orphans(() => {
    main_host().edit_disk(disk => { disk.denied = ["top/Kela"] })
    result = run_command("--apply plan top")
    expect result.exit_code == 1 and result.stderr.contains("couldn't be read")
    expect result.stdout.starts_with("left box/Duga.txt: no such recording\nmoved box/Sori.txt")
  })
}

test "an apply escapes the names that it prints" with scenarios {
  with_archive([("a\n.txt", ""), ("x/b\\.mp3", "")], () => {
    write_plan([`a\x0a.txt > x/b\\.mp3`, "\u{1b}[2J > x"])
    expect run_command("--apply plan top") == ended(1, [
      `moved a\x0a.txt -> x/b\\.txt`,
      `left \x1b[2J: no such companion`,
      "1 moved, 1 left.",
    ])
  })
}
