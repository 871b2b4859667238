// What the file names and sizes in a companion's text lead to.
import server/scenarios { run_command }
import ./setup { expect_report, plan_marked, with_archive }

test "notes go to the recording that they name, and not to the one beside them" with scenarios {
  files = [
    ("box/notes.txt", "Fichier : Kaira.mp3\n"),
    ("box/Duga.mp3", "sound"),
    ("Kela/Kaira.mp3", "sound"),
  ]
  expect_report(files, """
    2 recordings and 1 companion: 0 still together, 1 to reunite, 0 to settle by listening, 0 unmatched.

    PROPOSED REUNIONS
      box/notes.txt (notes)
        -> Kela/Kaira.mp3 [75 points]
           +35  with the file name that the companion gives, the names share "Kaira"
           +40  the names are the same
    """)
}

test "notes don't go to another recording that they mention" with scenarios {
  files = [
    ("Kela/Sunjata 1.mp3", "sound"),
    ("Kela/Sunjata 2 Kela.mp3", "sound"),
    ("box/Sunjata 2.txt", "Previous recording: Sunjata 1.mp3\nFile: Sunjata 2 Kela.mp3\n"),
    ("Kita/Fakoli 2 Kita.mp3", "sound"),
    ("Kita/Fakoli 2.txt", "Enregistrement suivant : Fakoli 3.mp3\n"),
    ("phone/Fakoli 3.mp3", "sound"),
    (
      "desk/cahier.txt",
      "Fichiers precedents : Duga.mp3\nAutre enregistrement : Duga.mp3\nOriginal file: Kaira.wav\n",
    ),
    ("Segou/Duga.mp3", "sound"),
    ("Siby/Kaira.mp3", "sound"),
  ]
  expect_report(files, """
    6 recordings and 3 companions: 1 still together, 2 to reunite, 0 to settle by listening, 0 unmatched.

    PROPOSED REUNIONS
      box/Sunjata 2.txt (notes)
        -> Kela/Sunjata 2 Kela.mp3 [90 points]
           +50  with the file name that the companion gives, the names share "Sunjata", "2", "Kela"
           +40  the names are the same

      desk/cahier.txt (notes)
        -> Siby/Kaira.mp3 [75 points]
           +35  with the file name that the companion gives, the names share "Kaira"
           +40  the names are the same

    STILL TOGETHER UNDER DIFFERENT NAMES
      Kita/Fakoli 2.txt (notes)
        == Fakoli 2 Kita.mp3: the recording's name has all of the old name
    """)
}

test "an ELAN file goes to the recording that its media URL names" with scenarios {
  files = [
    (
      "box/session.eaf",
      `<MEDIA_DESCRIPTOR MEDIA_URL="file:///C:/Kela/Duga%20S%C3%A9gou%202.wav" MIME_TYPE="audio/x-wav"/>`,
    ),
    ("Kela/Duga Ségou 2.wav", "sound"),
    ("Kela/Duga Ségou 20.wav", "sound"),
  ]
  expect_report(files, """
    2 recordings and 1 companion: 0 still together, 1 to reunite, 0 to settle by listening, 0 unmatched.

    PROPOSED REUNIONS
      box/session.eaf (transcript)
        -> Kela/Duga Ségou 2.wav [90 points]
           +50  with the file name that the companion gives, the names share "Duga", "Ségou", "2"
           +40  the names are the same
    """)
}

test "a time isn't a size, and breaks up no pair" with scenarios {
  sound = "x".repeat(120)
  files: List<(Str, Str)> = [
    ("Kela/Sunjata 1998.mp3", "sound"),
    ("Kela/Sunjata.txt", ""),
    (
      "Kela/Sunjata transcript.txt",
      "00:12 Ko Sunjata bɔra Manden\n1:05 Go and tell the king\n00:02:10,500 Ko a ka na\n",
    ),
    ("box/cahier.txt", "Stereo WAV 45:30 120 bytes\n"),
    ("Kita/Duga.wav", sound),
  ]
  expect_report(files, """
    2 recordings and 3 companions: 2 still together, 1 to reunite, 0 to settle by listening, 0 unmatched.

    PROPOSED REUNIONS
      box/cahier.txt (notes)
        -> Kita/Duga.wav [100 points]
           +100  cahier.txt says 120 bytes, which is exact

    STILL TOGETHER UNDER DIFFERENT NAMES
      Kela/Sunjata transcript.txt (transcript)
        == Sunjata 1998.mp3: the recording's name has all of the old name

      Kela/Sunjata.txt (notes)
        == Sunjata 1998.mp3: the recording's name has all of the old name
    """)
}

test "a size is read with its label's unit, after a time, and not from a media URL" with scenarios {
  sound = "x".repeat(1310)
  elan = `<MEDIA_DESCRIPTOR MEDIA_URL="file:///C:/Sunjata%20Ko.wav"/>` + "\n"
  files: List<(Str, Str)> = [
    ("a/Duga.txt", "Taille (Ko) : 1,2\n"),
    ("Kela/Duga.mp3", sound),
    ("b/Kaira.txt", "Taille 45:30 5 Mo\n"),
    ("Kita/Kaira.mp3", "sound"),
    ("c/Lamban.txt", ""),
    ("c/Lamban.srt", ""),
    ("Segou/Lamban.mp3", "sound"),
    ("Segou/Lamban.md", ""),
    ("d/session.eaf", elan),
    ("Siby/Sunjata Ko.wav", "sound"),
  ]
  expect_report(files, """
    4 recordings and 6 companions: 1 still together, 3 to reunite, 1 to settle by listening, 1 unmatched.

    PROPOSED REUNIONS
      a/Duga.txt (notes)
        -> Kela/Duga.mp3 [90 points]
           +35  the names share "Duga"
           +40  the names are the same
           +15  Duga.txt says 1,2 ko, and the recording has 1,310 bytes, which is close

      c/Lamban.srt (transcript)
        -> Segou/Lamban.mp3 [60 points]
           +35  the names share "Lamban"
           +40  the names are the same
           -15  the recording has no room for this companion's sibling (notes)

      d/session.eaf (transcript)
        -> Siby/Sunjata Ko.wav [85 points]
           +45  with the file name that the companion gives, the names share "Sunjata", "Ko"
           +40  the names are the same

    TO SETTLE BY LISTENING
      b/Kaira.txt (notes)
        There's too little evidence to propose this.
        ?? Kita/Kaira.mp3 [35 points]
           +35  the names share "Kaira"
           +40  the names are the same
           -40  Kaira.txt says 5 Mo, but the recording has 5 bytes

    NO RECORDING FOUND
      c/Lamban.txt (notes)
        It fits Segou/Lamban.mp3, which already has its own.
    """)
}

const verse = "Sunjata ye Mande mansa ye, a bora Kela"

// One line for each second, from 00:00:00.
fn timed_verses(count: u8) -> Text {
  List
    .filled_by(count, at => "00:{(at / 60).zero_pad(2)}:{(at % 60).zero_pad(2)} {verse}\n")
    .join("")
}

// The plan has this line alone, marked yes.
fn expect_reunion(files: [(Str, Str)], line: Str) {
  with_archive(files, () => {
    expect run_command("--plan top") == plan_marked("yes", [line])
  })
}

test "a size counts among timed verses" with scenarios {
  transcript = "{timed_verses(3)}00:00:12 Ko Sunjata\n00:45:30 120 bytes\n"
  sound = "x".repeat(120)
  expect_reunion(
    [("a/Duga.srt", transcript), ("b/Duga.mp3", sound), ("c/Duga.mp3", "sound")],
    "a/Duga.srt > b/Duga.mp3",
  )
}

test "a speaker gives no file name, and the first line that does counts" with scenarios {
  transcript = """
    Siramori: {verse}
    Siramori: Kaira.mp3
    Previous recording: Kaira.mp3
    File: Duga.mp3
    Siramori: {verse}
    File: Janjon.mp3

    """
  expect_reunion(
    [
      ("a/sj.srt", transcript),
      ("b/Duga.mp3", "sound"),
      ("b/Kaira.mp3", "sound"),
      ("b/Janjon.mp3", "sound"),
    ],
    "a/sj.srt > b/Duga.mp3",
  )
}

test "a file name counts on the last line of a long transcript" with scenarios {
  transcript = "{timed_verses(120)}File: Duga.mp3"
  expect_reunion(
    [("a/sj.srt", transcript), ("b/Duga.mp3", "sound"), ("b/Kaira.mp3", "sound")],
    "a/sj.srt > b/Duga.mp3",
  )
}

test "the first language of a transcript's own counts among timed verses" with scenarios {
  verses = timed_verses(2)
  transcript = "Original language: bm\n{verses}Language: fr\n{verses}Language: en\n"
  expect_report([("a/Duga.srt", transcript), ("b/Duga.mp3", "sound")], """
    1 recording and 1 companion: 0 still together, 1 to reunite, 0 to settle by listening, 0 unmatched.

    PROPOSED REUNIONS
      a/Duga.srt (transcript, fr)
        -> b/Duga.mp3 [75 points]
           +35  the names share "Duga"
           +40  the names are the same
    """)
}

test "a subtitle is quoted with its speaker" with scenarios {
  transcript = "Language: bm\n1\n00:00:07,000 --> 00:00:07,900\nSiramori: {verse}\n\n"
  expect_report([("a/Duga.srt", transcript), ("b/Duga.mp3", "sound"), ("c/Duga.mp3", "sound")], """
    2 recordings and 1 companion: 0 still together, 0 to reunite, 1 to settle by listening, 0 unmatched.

    TO SETTLE BY LISTENING
      a/Duga.srt (transcript, bm)
        begins "Siramori: Sunjata ye Mande mansa ye, a bora Kela"
        These fit equally well, so none is chosen.
        ?? b/Duga.mp3 [75 points]
           +35  the names share "Duga"
           +40  the names are the same
        ?? c/Duga.mp3 [75 points]
           +35  the names share "Duga"
           +40  the names are the same
    """)
}
