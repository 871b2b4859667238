import ./extensions { role_of }
import ./helpers { archive_of }

fn forms_of(name: CompanionName) -> List<Text> { name.tagged + [name.untagged] }

// `recordings` has a path on each line.
fn describe(name: Str, folder: Str = "", recordings: Str = "") -> Text {
  match role_of(name) {
    none => "other"
    some(:recording(stem)) => "recording {stem}"
    some(:companion(_)) => {
      label = label_of(folder, name, RecordingNames(archive_of(recordings).recordings))
      "{label.slot.kind.name} {label.slot.language else "-"} {forms_of(label.name).join("|")}"
    }
  }
}

test "the extension tells recordings from companions" {
  expect describe("Sunjata 1.MP3") == "recording Sunjata 1"
  expect describe("a.fr.wav") == "recording a.fr"
  expect describe("a.srt") == "transcript - a"
  expect describe("a.TXT") == "notes - a"
  expect describe("a.docx") == "notes - a"
  expect describe(each("a.jpg", "mp3", "txt", "a.", "")) == "other"
}

test "tags give a companion's kind and language" {
  expect describe("a.fr.srt") == "transcript fr a.fr|a"
  expect describe("a (Français).srt") == "transcript fr a (Français)|a"
  expect describe("a.fr-FR.vtt") == "transcript fr a.fr-FR|a"
  expect describe("a.wo.srt") == "transcript wo a.wo|a"
  expect describe("a.vi.srt") == "transcript - a.vi"
  expect describe("a_transcription_bambara.txt")
    == "transcript bm a_transcription_bambara|a_transcription|a"
  expect describe("Notes - a.txt") == "notes - Notes - a|a"
  expect describe("a_transcript_FR_2.txt") == "transcript fr a_transcript_FR_2|a_2"
  expect describe("a.mp3.txt") == "notes - a.mp3|a"
  expect describe("notes.txt") == "notes - notes|"
}

test "a known language's tag may have any region, in any case" {
  (written, code) = each(("en", "en"), ("FR", "fr"), ("bm", "bm"), ("dyu", "dyu"))
  stem = "a.{written}{each("-US", "-us", "_ml", "-Ci")}"
  expect describe("{stem}.srt") == "transcript {code} {stem}|a"
}

test "a part or another language after a tag isn't its region" {
  expect describe("a.fr_ii.srt") == "transcript fr a.fr_ii|a.ii"
  expect describe("a.fr-bm.srt") == "transcript bm a.fr-bm|a.fr|a"
}

test "a word of the title isn't a tag" {
  expect describe("old man.txt") == "notes - old man"
  expect describe("bambara songs.txt") == "notes - bambara songs"
  expect describe("tape 1 ab.txt") == "notes - tape 1 ab"
  expect describe("a.de-la.txt") == "notes - a.de-la"
}

fn language_of(path: Str, recordings: Str) -> Text {
  archive_of("{path}\n{recordings}").companions[0].label.slot.language else "-"
}

test "a language's name ends a title if a recording has the words before it, and then any language" {
  recording = each(
    "x/Sunjata 2 bambara.mp3",
    "x/Sunjata 2 peul.mp3 = link",
    "x/1998 Soundiata_II (Français) Kela.wav",
    "Sunjata2Bambara.mp3",
    "Sunjata 2 bambara/Face A.mp3",
  )
  expect describe("Sunjata 2 bambara.txt", "a", recording) == "notes - Sunjata 2 bambara"
  expect describe("Sunjata 2 bambara anglais.srt", "a", recording)
    == "transcript en Sunjata 2 bambara anglais|Sunjata 2 bambara"
  expect language_of("a/Notes - Sunjata (1998) 2 bambara.txt", recording) == "bm"
  expect language_of("a/Notes - Sunjata 2 bambara.txt", recording) == "-"
  expect language_of("fr/Sunjata 2 bambara.txt", recording) == "fr"
}

test "a language's name is a tag if no recording has those words just before one" {
  recording = each(
    "Chant.mp3",
    "Chant fr.mp3",
    "Chant Kela peul.mp3",
    "Peul chant.mp3",
    "Chant peul/Duga.mp3",
  )
  expect language_of("a/Chant bambara.txt", recording) == "bm"
}

test "a code is a tag beside any recording, and so is a name after a dot or in brackets" {
  stem = each(
    "Chant bm",
    "Chant bam",
    "Chant.bambara",
    "Chant (bambara)",
    "Chant [bambara].notes",
    "1) Chant (en bambara)",
  )
  expect language_of("{stem}.txt", "{stem}.mp3\nChant peul.mp3") == "bm"
}

test "a language's name is a tag if only the name without it is beside the companion" {
  notes = each("a/Chant peul.txt", "a/chant_peul.notes.md", "a/Notes - Chant peul.txt")
  expect language_of(notes, "a/Chant.mp3\nx/Chant peul.mp3") == "ff"
  expect language_of(notes, "x/Chant.mp3\nx/Chant peul.mp3") == "-"
  expect language_of(notes, "a/Chant.mp3\na/Chant peul.mp3\na/Chant_peul.mp3") == "-"
}

test "a name that's only a language's is a title just if a recording has that name" {
  name = each("a/bambara.txt", "a/Notes - bambara.txt")
  expect language_of(name, "x/Bambara.mp3") == "-"
  expect language_of(name, "a/Chant bambara.mp3\nx/Peul.mp3") == "bm"
}

test "the nearest folders stand in for missing tags" {
  expect describe("a.txt", "Kela/Transcriptions/fr") == "transcript fr a"
  expect describe("a.bm.srt", "notes/fr") == "transcript bm a.bm|a"
  expect describe("a.txt", "fr/Kela") == "notes - a"
}

test "any name can be a companion's" (folder: Text, stem: Text) {
  expect role_of("{stem}.txt") is some(:companion(_))
  expect forms_of(label_of(folder, "{stem}.txt", RecordingNames([])).name)[0] == stem
}
