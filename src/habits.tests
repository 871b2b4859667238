import ./comparisons { compare }
import ./helpers { archive_of, listing_of, outcome }
import ./splitting { fragments_of, title_of }
import ./survey { take_survey }

// Each renaming is written "old > new".
fn learned(renamings: [Str]) -> List<Text> {
  lessons = renamings.map(renaming => {
    (before, after) = renaming.cut('>')
    compare(fragments_of(before), title_of("", after else panic("a renaming has two names")))
  })

  learn(lessons).all().map(habit => habit.describe())
}

test "it takes two pairs to show a habit" {
  expect learned(["sj 1 > Sunjata 1"]).is_empty()
  expect learned(["sj sj 1 > Sunjata Sunjata 1"]).is_empty()
  expect learned(["sj 1 > Sunjata 1", "sj 2 > Sunjata 2"])
    == [`writing "Sunjata" for "sj" (2 pairs)`]
}

test "words, years and dates may be added or dropped, but not numbers" {
  expect learned(["duga raw > duga 1998 Kela 1", "kaira raw > 2004 kaira 1", "yiri > Kela yiri"])
    == [`dropping "raw" (2 pairs)`, "adding a year (2 pairs)", `adding "Kela" (2 pairs)`]
}

test "two replacements in one name are kept apart" {
  expect learned(["sj tape 1 > cassette 1 Sunjata", "sj tape 2 > cassette 2 Sunjata"])
    == [`writing "Sunjata" for "sj" (2 pairs)`, `writing "cassette" for "tape" (2 pairs)`]
}

test "a filler that gives way to a new title each time is dropped" {
  expect learned(["tape 1 > duga 1", "tape 2 > kaira 2"]) == [`dropping "tape" (2 pairs)`]
}

test "names that were made afresh show no habit" {
  expect learned(["duga 1 > kaira 1", "duga 2 > yiri 2"]).is_empty()
  expect learned(["rec 1 > kaira", "rec 2 > yiri"]).is_empty()
}

test "names that are only numbers show no habit once those are gone" (numbers: List<u8>) {
  before = each("ZOOM0#", "#", "AUD-19980312-WA#", "Piste #")
  after = each("Duga #", "Duga Kela", "1998-03-12 Duga #")
  renamings = numbers.map(number => {
    "{before.replace("#", "{300 + Int(number)}")} > {after.replace("#", "{number}")}"
  })

  expect learned(renamings.map(renaming => renaming[..])).is_empty()
}

type Few = Int where 0 <= it <= 2
data Renaming { piece: Few, addition: Few, has_transcript: Bool }

fn habits_in(renamings: [Renaming], formats: [Str]) -> List<Habit> {
  var lines = Map<Text, Text>()
  for one in renamings {
    piece = ["duga", "kaira", "yiri"][one.piece]
    stem = "{piece} {["kela", "kita", "1998"][one.addition]}"
    for format in formats { lines["{stem}.{format}"] = "1" }
    lines["{stem}.txt"] = "File: {piece}.wav"
    if one.has_transcript { lines["{stem}.srt"] = "File: {piece}.wav" }
  }

  take_survey(archive_of(listing_of(lines))).habits
}

test "keeping each recording in more formats changes no habit" (renamings: List<Renaming>) {
  expect habits_in(renamings, ["wav", "mp3", "flac"]) == habits_in(renamings, ["wav"])
}

test "a habit finds a recording that shares no word with its companion" {
  orphan = "b/sj 7.txt\nx/Sunjata 7.mp3\nx/Janjon 7.mp3"
  expect outcome(orphan) == "b/sj 7.txt is lost"
  expect outcome("a/sj 1.txt\na/sj 2.txt\na/Sunjata 1.mp3\na/Sunjata 2.mp3\n{orphan}")
    .ends_with("b/sj 7.txt -> x/Sunjata 7.mp3")
}

test "pairs that were renamed together show habits in their text" {
  orphan = "b/duga.txt\nx/duga kela.mp3\nx/duga kita.mp3"
  teachers = """
    a/kaira kela.mp3
    a/kaira kela.txt = File: kaira.wav
    a/yiri kela.mp3
    a/yiri kela.txt = File: yiri.wav
    """
  expect outcome(orphan) == "b/duga.txt ties x/duga kela.mp3 | x/duga kita.mp3"
  expect outcome("{teachers}\n{orphan}") == "b/duga.txt -> x/duga kela.mp3"
}

test "two companions of one recording aren't a habit" {
  expect outcome(
    "a/yiri.txt\na/yiri.srt\na/yiri kela.mp3\nb/duga.txt\nx/duga kela.mp3\nx/duga kita.mp3"
  ).contains("b/duga.txt ties")
}

test "a recorder's name that gave way to a title and a new number teaches no habit" {
  expect outcome("""
    a/duga 1.txt = File: ZOOM0012.WAV
    a/duga 1.wav
    a/duga 2.txt = File: ZOOM0013.WAV
    a/duga 2.wav
    b/ZOOM0003.txt
    x/ZOOM0003.WAV
    y/duga 3.wav
    """)
    == "b/ZOOM0003.txt -> x/ZOOM0003.WAV"
}

test "one recording in two formats isn't a habit" {
  teacher = "a/duga kela.txt = File: duga.wav\na/duga kela.wav\na/duga kela.mp3"
  expect outcome("{teacher}\nb/yiri.txt\nx/yiri kela.mp3\nx/yiri kita.mp3")
    == "b/yiri.txt ties x/yiri kela.mp3 | x/yiri kita.mp3"
}

test "a habit of changing the year doesn't excuse a different year" {
  teachers =
    "a/yiri 1990.txt = 5 bytes\na/yiri.mp3 = 5\na/kaira 1991.txt = 6 bytes\na/kaira.mp3 = 6"
  expect outcome("{teachers}\nb/duga 1992.txt\nx/duga 2004.mp3")
    .ends_with("b/duga 1992.txt is lost")
}
