import ./helpers { archive_of, outcome }
import ./survey { take_survey }

// # stands for the recording's name.
const tagged_after = [
  "#.txt",
  "#.fr.srt",
  "#.wo.srt",
  "#.en-US.vtt",
  "#_fr.txt",
  "#-bambara.txt",
  "# transcript.txt",
  "# (français).txt",
  "# [notes].md",
  "# - Transcription (bm).docx",
  "#.transcript.bm.txt",
  "# (notes).fr-FR.txt",
  "#.mp3.txt",
  "#.mp3.fr.srt",
]

const tagged_before = ["Notes - #.txt", "Notes - #.fr.txt", "[Notes] #.txt"]

// Whatever else a name may end in, it's never a slash.
fn titles() -> List<Text> {
  var found: List<Text> = ["Duga (1998)", "(Kela) Duga [2]", "Duga é", "Duga «1»"]
  for last in 32..127 {
    if last != Int('/') { found.push("Duga{Char(u8(last))}") }
  }

  for one in " ._-()[]".chars {
    for another in " ._-()[]".chars { found.push("Duga{one}{another}") }
  }

  found
}

// The paths of the recordings that the first companion is with, and not by a guess.
fn partners_in(listing: [Str]) -> List<Text> {
  files = archive_of(listing.join("\n"))
  found = take_survey(files)
  expect found.guesses.is_empty()
  found.intact.map(pair => files.recordings[pair.recording].at.path())
}

test "a recording's name with any tags is that name, however it ends, whatever points elsewhere" {
  pattern = each(tagged_after[..] + tagged_before)
  for title in titles() {
    companion = "a/{pattern.replace("#", title)} = Size: 5000 bytes"
    expect partners_in([companion, "a/{title}.mp3", "a/{title}.wav", "x/{title}.mp3 = 5000"])
      == ["a/{title}.mp3", "a/{title}.wav"]
  }
}

test "a tag may be inside the name, or be part of the recording's" {
  (companion, title) = each(
    ("Duga transcript (1998).txt", "Duga (1998)"),
    ("Duga (notes) [Kela].fr.txt", "Duga [Kela]"),
    ("Duga (français).notes.txt", "Duga (français)"),
    ("Duga (français).mp3.txt", "Duga (français)"),
    ("Duga notes (1998).fr.srt", "Duga notes (1998)"),
    ("Duga (1998)fr.srt", "Duga (1998)"),
  )
  expect partners_in([companion, "{title}.mp3", "{title}.wav"]) == ["{title}.mp3", "{title}.wav"]
}

test "of two names in a folder, each keeps the companions that are named after it" {
  pattern = each("#.fr.srt", "#.en-US.vtt", "#.notes.bm.txt")
  names = ["Duga", "Duga ", "Duga.", "Duga_", "Duga_-", "Duga (1", "Duga (1)", "Duga (1) [fr]"]
  recordings = names.map(name => "{name}.mp3").join("\n")
  for name in names {
    expect partners_in([pattern.replace("#", name), recordings]) == ["{name}.mp3"]
  }
}

test "a name that can be read as two has the longer, and case still tells recordings apart" {
  expect partners_in(["Duga_ (fr).srt", "Duga.mp3", "duga_.mp3"]) == ["duga_.mp3"]
  expect partners_in(["Duga_fr.srt", "Duga.mp3", "Duga_.mp3"]) == ["Duga_.mp3"]
  expect partners_in(["Duga fr.srt", "Duga.mp3", "duga.wav"]) == ["Duga.mp3"]
}

test "companions of one name are siblings, however it ends" {
  pattern = each(tagged_after)
  for title in titles() {
    tagged = "a/{pattern.replace("#", title)}"
    expect outcome("a/{title}.lrc = Language: de|Size: 5000 bytes\n{tagged}\nx/Kaira.mp3 = 5000")
      .ends_with("{tagged} -> x/Kaira.mp3")
  }
}
