import ./fragments { compare, fragments_of, title_of }

// Each renaming is written "old > new".
fn learned(renamings: [Str]) -> List<Text> {
  lessons = renamings.map(renaming => {
    (before, after) = renaming.cut('>')
    compare(fragments_of(before), title_of("", after else panic("a renaming has two names")))
  })

  learn(lessons).all().map(habit => habit.describe())
}

test "it takes two pairs to show a habit" {
  expect learned(["sj 1 > Sunjata 1"]).is_empty()
  expect learned(["sj sj 1 > Sunjata Sunjata 1"]).is_empty()
  expect learned(["sj 1 > Sunjata 1", "sj 2 > Sunjata 2"])
    == [`writing "Sunjata" for "sj" (2 pairs)`]
}

test "words, years and dates may be added or dropped, but not numbers" {
  expect learned(["duga raw > duga 1998 Kela 1", "kaira raw > 2004 kaira 1", "yiri > Kela yiri"])
    == [`dropping "raw" (2 pairs)`, "adding a year (2 pairs)", `adding "Kela" (2 pairs)`]
}

test "two replacements in one name are kept apart" {
  expect learned(["sj tape 1 > cassette 1 Sunjata", "sj tape 2 > cassette 2 Sunjata"])
    == [`writing "Sunjata" for "sj" (2 pairs)`, `writing "cassette" for "tape" (2 pairs)`]
}

test "a filler that gives way to a new title each time is dropped" {
  expect learned(["tape 1 > duga 1", "tape 2 > kaira 2"]) == [`dropping "tape" (2 pairs)`]
}

test "names that were made afresh show no habit" {
  expect learned(["duga 1 > kaira 1", "duga 2 > yiri 2"]).is_empty()
  expect learned(["rec 1 > kaira", "rec 2 > yiri"]).is_empty()
}
