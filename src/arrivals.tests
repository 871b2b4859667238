import ./helpers { archive_of }

fn moved(companion: Str, recording: Str) -> Text {
  files = archive_of("{companion}\n{recording}")
  arrival = arrival_of(files.companions[0], files.recordings[0], RecordingNames(files.recordings))
  remark = if keeps_label(files.companions[0], arrival) { "" } else { ", changed" }
  "{arrival.at.path()} ({arrival.label.slot.describe()}){remark}"
}

test "the new name is the recording's, with the companion's language code and extension" {
  expect moved("box/sj 3.TXT", "Kela/Sunjata 3.1.mp3") == "Kela/Sunjata 3.1.TXT (notes)"
  expect moved("sj (Français).srt", "Duga.mp3") == "Duga.fr.srt (transcript, fr)"
  expect moved("sj.fr-FR.vtt", "Duga.mp3") == "Duga.fr.vtt (transcript, fr)"
  expect moved("bambara/sj.docx", "Duga.mp3") == "Duga.bm.docx (notes, bm)"
  expect moved("sj.srt = Language: bm", "Duga.mp3") == "Duga.bm.srt (transcript, bm)"
  expect moved("sj.txt = Language: bm", "Duga.mp3") == "Duga.txt (notes)"
}

test "the kind is in the new name only if it would otherwise change" {
  expect moved("transcripts/sj 3.txt = Language: fr", "Sunjata 3.mp3")
    == "Sunjata 3.transcript.fr.txt (transcript, fr)"
  expect moved("sj transcript.txt", "transcripts/Duga.mp3") == "transcripts/Duga.txt (transcript)"
  expect moved("sj.txt", "transcripts/Duga.mp3") == "transcripts/Duga.notes.txt (notes)"
  expect moved("sj.txt", "Duga traduction.mp3") == "Duga traduction.notes.txt (notes)"
  expect moved("sj.srt", "Duga notes.mp3") == "Duga notes.transcript.srt (transcript)"
  expect moved("sj.notes.srt", "Duga.mp3") == "Duga.notes.srt (notes)"
}

test "a companion may gain a language, but not change its own" {
  expect moved("sj.md", "bambara/REC004.m4a") == "bambara/REC004.md (notes, bm)"
  expect moved("sj.srt", "Duga fr.mp3") == "Duga fr.srt (transcript, fr)"
  expect moved("sj.fr.srt", "bambara/Duga.mp3") == "bambara/Duga.fr.srt (transcript, fr)"
  expect moved("sj.srt = Language: vi", "fr/Duga.mp3") == "fr/Duga.vi.srt (transcript, fr), changed"
}
