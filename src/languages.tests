import ./helpers { outcome }

test "a transcript may give its language" {
  intact = "x/duga.mp3\nx/duga.fr.srt\nx/duga.txt"
  expect outcome("duga.vtt = Language: French\n{intact}") == "duga.vtt can't have x/duga.mp3"
  expect outcome("duga.bm.vtt = Language: French\n{intact}") == "duga.bm.vtt -> x/duga.mp3"
  expect outcome("bm/duga.vtt = Language: fr-FR\n{intact}") == "bm/duga.vtt -> x/duga.mp3"
  expect outcome("duga.txt = Langue : bambara\n{intact}") == "duga.txt can't have x/duga.mp3"
}

test "no recording gets a second transcript of a language, however a line states it" {
  (tag, written) = each(
    ("fr", "fr"),
    ("fr", "Français"),
    ("bm", "BAMBARA"),
    ("dyu", "dyu"),
    ("de", "de"),
    ("wo", "WO"),
  )
  for region in ["", "-FR", "_ML", "-ml", "-419"] {
    for ending in [
      "",
      ".",
      " (traduit du bambara)",
      "(Kela).",
      ". (vol. 2 (fin))",
      "\u{a0}(a-b)\u{a0}",
    ] {
      orphan = "a/duga.vtt = Langue : {written}{region}{ending}\nx/duga.mp3"
      for rival in ["duga.{tag}.srt", "duga.srt = Language: {written}"] {
        expect outcome("{orphan}\nx/{rival}") == "a/duga.vtt can't have x/duga.mp3"
        expect not outcome("{orphan}\nc/{rival}").contains("->")
      }

      expect outcome("{orphan}\nx/duga.en.srt\nx/duga.srt") == "a/duga.vtt -> x/duga.mp3"
    }
  }
}

test "a transcript's language isn't missed or taken for its recording's" {
  stated = each("Original language: Bambara|Language: French", "**Langue :** français")
  expect outcome("a/duga.vtt = {stated}\nx/duga.mp3\nx/duga.fr.srt")
    == "a/duga.vtt can't have x/duga.mp3"
}

test "a tag's region may be in lower case" {
  expect outcome("a/duga.en.srt\nx/duga.mp3\nx/duga.en-us.srt")
    == "a/duga.en.srt can't have x/duga.mp3"
}
