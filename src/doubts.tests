import random
import ./archive { Companion }
import ./evidence { Evidence }
import ./helpers { archive_of, listing_of, outcome }
import ./recordings { Recording }
import ./survey { take_survey }

const titles = ["duga", "duga kela", "kaira", "kaira kita", "REC001"]

// Each folder has one recording and a few companions, so that many pairs are guessed.
fn archive_of_guesses(edit rng: random.Rng) -> Archive {
  var lines = Map<Text, Text>()
  for folder in 0..6 {
    lines["box{folder}/{titles[rng.below(5)]}.mp3"] = ["5000", "6000"][rng.below(2)]
    stem = ["", "", "duga.", "kaira.", "REC001."][rng.below(5)]
    for ending in ["notes.txt", "fr.srt"] {
      if rng.below(3) == 0 { continue }
      name = if rng.below(2) == 0 { "File: {titles[rng.below(5)]}.wav" } else { "" }
      size = if rng.below(6) == 0 { "5000 bytes" } else { "" }
      lines["box{folder}/{stem}{ending}"] = "{name}|{size}"
    }
  }

  archive_of(listing_of(lines))
}

fn is_very_name(companion: Companion, recording: Recording) -> Bool {
  recording.stem != "REC001"
    and (companion.label.name.untagged == recording.stem
      or companion.clues.recording_name == recording.stem)
}

fn expect_nothing_hidden(files: Archive) {
  found = take_survey(files)
  for guess in found.guesses {
    file = files.companions[guess.pair.companion]
    beside = files.recordings[guess.pair.recording]
    family = files.companions.filter(other => {
      other.at.folder == file.at.folder and other.label.name.untagged == file.label.name.untagged
    })

    // Every size here is exact, so one that's mentioned is the guessed recording's.
    if family.any(other => not other.clues.sizes.is_empty()) or is_very_name(file, beside) {
      continue
    }

    for recording, other in files.recordings {
      if not is_very_name(file, other) { continue }
      expect found.intact.any(pair => {
        pair.recording == recording
          and family.any(one => one.label.slot == files.companions[pair.companion].label.slot)
      })
    }
  }
}

test "a guessed pair never hides a free recording of the very name" (seed: u32) {
  var rng = random.new(seed)
  for _ in 0..5 { expect_nothing_hidden(archive_of_guesses(edit rng)) }
}

test "a guessed pair is set aside just when its namesake could be the companion's" {
  (name, text) = each(("duga.", ""), ("", "File: duga.wav"), ("sj.", "File: duga.wav"))
  (beside, is_very) = each(("duga kela", false), ("Douga", true))
  (size, is_exact) = each(("", false), ("5 KB", false), ("5000 bytes", true))
  bytes = each(5000, 9000)
  (occupant, has_room) =
    each(("x/duga.bm.srt", true), ("x/duga.txt", false), ("x/duga.fr.srt", false))
  printed = outcome("""
    a/{name}notes.txt = {text}|{size}
    a/{name}fr.srt = {text}
    a/{beside}.mp3 = 5000
    x/duga.mp3 = {bytes}
    {occupant}
    """)

  is_ruled_out = not size.is_empty() and bytes != 5000
  stays = is_very or is_exact or is_ruled_out or not has_room
  expect printed.count(" is with a/{beside}.mp3") == if stays { 2 } else { 0 }
}

test "a very name may have a tag, or borrow from the recording's folder" {
  expect outcome("a/duga_fr.txt\na/duga kela.mp3\nx/duga fr.mp3")
    == "a/duga_fr.txt -> x/duga fr.mp3"
  expect outcome("a/duga 3.txt\na/duga 3 kela.mp3\nDuga/03.mp3")
    == "a/duga 3.txt ties a/duga 3 kela.mp3 | Duga/03.mp3"
}

test "a tag, the companion's folder and a link set no pair aside" {
  listing = each(
    "a/notes.txt\na/kaira.mp3\nx/notes.mp3",
    "a/REC001.fr.srt\na/REC001 kaira.mp3\nx/REC001.fr.mp3",
    "Duga/notes.txt\nDuga/kaira.mp3\nx/duga.mp3",
    "a/duga.txt\na/duga kela.mp3\nx/duga.mp3 = link",
  )
  expect outcome(listing).contains(" is with ")
}

test "a name that more than 50 recordings have sets no pair aside" {
  holders = each(50, 51)
  var listing = "a/duga.txt\na/duga kela.mp3\nx/duga.mp3"
  for n in 2..holders { listing.add("\ny/duga {n}.mp3") }
  expect outcome(listing).contains(" is with ") == (holders > 50)
}

test "a name with no word, or one that a crowd has, keeps no pair together" {
  expect outcome("a/REC001.txt = File: duga.wav\na/rec 1.mp3\nx/duga.mp3")
    == "a/REC001.txt -> x/duga.mp3"
  var listing = "a/kaira.txt = File: duga.wav\na/_kaira.mp3\nx/duga.mp3"
  for n in 0..50 { listing.add("\ny/kaira {n}.mp3") }
  expect outcome(listing) == "a/kaira.txt -> x/duga.mp3"
}

test "siblings are set aside together, unless one has a firm pair of its own" {
  expect outcome("a/duga.txt = File: kaira.wav\na/duga.srt\na/duga kela.mp3\nx/kaira.mp3")
    == "a/duga.txt ties a/duga kela.mp3 | x/kaira.mp3\na/duga.srt -> a/duga kela.mp3"
  expect outcome("a/duga.txt = File: duga kela.wav\na/duga.srt\na/duga kela.mp3\nx/duga.mp3")
    == "a/duga.txt is with a/duga kela.mp3\na/duga.srt ties a/duga kela.mp3 | x/duga.mp3"
}

test "a sibling that was never paired gets the folder's points too" {
  found = take_survey(archive_of("a/duga.txt\na/duga.srt\na/duga.vtt\na/duga kela.mp3\nx/duga.mp3"))
  for companion in 0..3 {
    expect found.evidence[Pair { companion, recording: 0 }].last()
      == Evidence { points: 5, text: "it lies in the companion's folder" }
  }
}

test "a guess takes up room only if it stands" {
  chain = "a/notes.txt = File: kaira.wav\na/duga.mp3\nc/kaira.mp3\nc/notes.txt"
  expect outcome(chain) == "a/notes.txt is with a/duga.mp3\nc/notes.txt is with c/kaira.mp3"
  expect outcome("{chain} = File: yiri.wav\nx/yiri.mp3")
    == "a/notes.txt -> c/kaira.mp3\nc/notes.txt -> x/yiri.mp3"
  expect outcome("{chain} = File: duga.wav")
    == "a/notes.txt -> c/kaira.mp3\nc/notes.txt -> a/duga.mp3"
}

test "a pair that's set aside teaches no habit" {
  listing = "a/duga.txt\na/duga kela.mp3\nc/yiri.txt\nc/yiri kela.mp3"
  expect take_survey(archive_of(listing)).habits.size == 1
  expect take_survey(archive_of("{listing}\nx/duga.mp3")).habits.is_empty()
}

test "a pair that's set aside doesn't vouch for a run" {
  listing = "sj 1.txt = File: duga.wav\nsj 2.txt\nSunjata 1.mp3\nSunjata 2.mp3\nx/duga.mp3"
  expect outcome(listing) == "sj 1.txt -> x/duga.mp3\nsj 2.txt is lost"
  expect outcome("{listing}\nsj 3.txt\nSunjata 3.mp3")
    .starts_with("sj 2.txt is with Sunjata 2.mp3\nsj 3.txt is with Sunjata 3.mp3\nsj 1.txt ")
}
