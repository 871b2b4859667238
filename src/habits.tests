import ./comparisons { compare }
import ./helpers { archive_of, listing_of }
import ./splitting { fragments_of, title_of }
import ./survey { take_survey }

// Each renaming is written "old > new".
fn learned(renamings: [Str]) -> List<Text> {
  lessons = renamings.map(renaming => {
    (before, after) = renaming.cut('>')
    compare(fragments_of(before), title_of("", after else panic("a renaming has two names")))
  })

  learn(lessons).all().map(habit => habit.describe())
}

test "it takes two pairs to show a habit" {
  expect learned(["sj 1 > Sunjata 1"]).is_empty()
  expect learned(["sj sj 1 > Sunjata Sunjata 1"]).is_empty()
  expect learned(["sj 1 > Sunjata 1", "sj 2 > Sunjata 2"])
    == [`writing "Sunjata" for "sj" (2 pairs)`]
}

test "words, years and dates may be added or dropped, but not numbers" {
  expect learned(["duga raw > duga 1998 Kela 1", "kaira raw > 2004 kaira 1", "yiri > Kela yiri"])
    == [`dropping "raw" (2 pairs)`, "adding a year (2 pairs)", `adding "Kela" (2 pairs)`]
}

test "two replacements in one name are kept apart" {
  expect learned(["sj tape 1 > cassette 1 Sunjata", "sj tape 2 > cassette 2 Sunjata"])
    == [`writing "Sunjata" for "sj" (2 pairs)`, `writing "cassette" for "tape" (2 pairs)`]
}

test "a filler that gives way to a new title each time is dropped" {
  expect learned(["tape 1 > duga 1", "tape 2 > kaira 2"]) == [`dropping "tape" (2 pairs)`]
}

test "names that were made afresh show no habit" {
  expect learned(["duga 1 > kaira 1", "duga 2 > yiri 2"]).is_empty()
  expect learned(["rec 1 > kaira", "rec 2 > yiri"]).is_empty()
}

test "names that are only numbers show no habit once those are gone" (numbers: List<u8>) {
  before = each("ZOOM0#", "#", "AUD-19980312-WA#", "Piste #")
  after = each("Duga #", "Duga Kela", "1998-03-12 Duga #")
  renamings = numbers.map(number => {
    "{before.replace("#", "{300 + Int(number)}")} > {after.replace("#", "{number}")}"
  })

  expect learned(renamings.map(renaming => renaming[..])).is_empty()
}

type Few = Int where 0 <= it <= 2
data Renaming { piece: Few, addition: Few, has_transcript: Bool }

fn habits_in(renamings: [Renaming], formats: [Str]) -> List<Habit> {
  var lines = Map<Text, Text>()
  for one in renamings {
    piece = ["duga", "kaira", "yiri"][one.piece]
    stem = "{piece} {["kela", "kita", "1998"][one.addition]}"
    for format in formats { lines["{stem}.{format}"] = "1" }
    lines["{stem}.txt"] = "File: {piece}.wav"
    if one.has_transcript { lines["{stem}.srt"] = "File: {piece}.wav" }
  }

  take_survey(archive_of(listing_of(lines))).habits
}

test "keeping each recording in more formats changes no habit" (renamings: List<Renaming>) {
  expect habits_in(renamings, ["wav", "mp3", "flac"]) == habits_in(renamings, ["wav"])
}
