// How a companion's language is told from its text and its name.
import server/scenarios
import ./setup { expect_report }

test "a language line with a region, or any code, fills that language's place" with scenarios {
  files = [
    ("box/Duga.vtt", "WEBVTT\nLanguage: fr-FR\n"),
    ("box/Duga.srt", "Language: de\n"),
    ("Kela/Duga.mp3", "sound"),
    ("Kela/Duga.fr.srt", ""),
    ("Kela/Duga.de.srt", ""),
  ]
  expect_report(files, """
    1 recording and 4 companions: 2 still together, 0 to reunite, 0 to settle by listening, 2 unmatched.

    NO RECORDING FOUND
      box/Duga.srt (transcript, de)
      box/Duga.vtt (transcript, fr)
        It fits Kela/Duga.mp3, which already has its own.
    """)
}

test "a language line may end in a full stop or a remark" with scenarios {
  files = [
    ("box/Duga.sbv", "Langue : Bambara.\n"),
    ("box/Duga.srt", "Langue : français (traduit du bambara)\n"),
    ("box/Duga.vtt", "Langue : en bambara\n"),
    ("Kela/Duga.mp3", "sound"),
  ]
  expect_report(files, """
    1 recording and 3 companions: 0 still together, 3 to reunite, 0 to settle by listening, 0 unmatched.

    PROPOSED REUNIONS
      box/Duga.sbv (transcript, bm)
      box/Duga.srt (transcript, fr)
      box/Duga.vtt (transcript)
        -> Kela/Duga.mp3 [75 points]
           +35  the names share "Duga"
           +40  the names are the same
    """)
}

test "a title that names a language opens no second place" with scenarios {
  files = [
    ("Kela/Chant bambara.mp3", "sound"),
    ("Kela/Chant bambara.srt", "Language: fr\n"),
    ("box/Chant bambara.fr.srt", ""),
    ("Kita/Conte peul.mp3", "sound"),
    ("Kita/Conte peul.txt", ""),
    ("desk/Conte soninke.txt", ""),
    ("Segou/Duga.mp3", "sound"),
    ("shelf/Duga bambara.srt", ""),
  ]
  expect_report(files, """
    3 recordings and 5 companions: 2 still together, 1 to reunite, 0 to settle by listening, 2 unmatched.

    PROPOSED REUNIONS
      shelf/Duga bambara.srt (transcript, bm)
        -> Segou/Duga.mp3 [75 points]
           +35  the names share "Duga"
           +40  the names are the same

    NO RECORDING FOUND
      box/Chant bambara.fr.srt (transcript, fr)
        It fits Kela/Chant bambara.mp3, which already has its own.

      desk/Conte soninke.txt (notes)
        It fits Kita/Conte peul.mp3, which already has its own.
    """)
}

test "notes aren't guessed to be with a song in another language" with scenarios {
  files = [
    ("Kela/Chant peul.mp3", "sound"),
    ("Kela/Chant bambara.txt", ""),
    ("Kita/Chant bambara 1998.mp3", "sound"),
  ]
  expect_report(files, """
    2 recordings and 1 companion: 0 still together, 1 to reunite, 0 to settle by listening, 0 unmatched.

    PROPOSED REUNIONS
      Kela/Chant bambara.txt (notes)
        -> Kita/Chant bambara 1998.mp3 [75 points]
           +45  the names share "Chant", "bambara"
           +30  the recording's name has all of the old name
    """)
}
