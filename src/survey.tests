import ./helpers { archive_of, evidence_for, listing_of, listing_of_guesses, outcome }
import ./numerals { Part, numeral }
import ./verdicts { Fit }

test "two copies tie" {
  expect outcome("duga.txt\nx/duga.mp3\ny/duga.wav") == "duga.txt ties x/duga.mp3 | y/duga.wav"
}

test "an intact pair keeps its place, and the other places stay open" {
  expect outcome("a/duga.mp3\na/duga.fr.srt\nb/duga.fr.srt\nb/duga.bm.srt")
    == "b/duga.fr.srt can't have a/duga.mp3\nb/duga.bm.srt -> a/duga.mp3"
}

test "a link is never offered" {
  expect outcome("duga.txt\nx/duga.mp3 = link\ny/duga.mp3") == "duga.txt -> y/duga.mp3"
}

test "common fragments can single a recording out together" {
  var listing = "tape 7 box 9.txt"
  for tape in 0..60 {
    for box in 0..60 { listing.add("\nx/tape {tape} box {box}.mp3") }
  }

  expect outcome(listing) == "tape 7 box 9.txt -> x/tape 7 box 9.mp3"
}

test "an exact size finds a recording whose name says nothing, and siblings follow" {
  expect outcome("""
    tape 3.txt = Taille : 13 004 512 octets
    tape 3.bm.srt
    x/janjon 7.mp3 = 13004512
    x/tape 3.mp3 = 13004513
    """)
    == "tape 3.txt -> x/janjon 7.mp3\ntape 3.bm.srt -> x/janjon 7.mp3"
}

test "a rounded size settles a tie, but alone it's only worth a listen" {
  recordings = "x/duga.mp3 = 12400000\ny/duga.mp3 = 9000000"
  expect outcome("duga.txt = 12.4 MB\n{recordings}") == "duga.txt -> x/duga.mp3"
  expect outcome("kaira.txt = 12.4 MB\n{recordings}") == "kaira.txt maybe x/duga.mp3"
}

test "the right name with the wrong size is only worth a listen" {
  expect outcome("duga.txt = 120 MB\nx/duga.mp3 = 12000000") == "duga.txt maybe x/duga.mp3"
}

test "two recordings of the exact size tie" {
  expect outcome("duga.txt = 5000 bytes\nx/one.mp3 = 5000\ny/two.mp3 = 5000")
    == "duga.txt ties x/one.mp3 | y/two.mp3"
}

test "a common name and a common size together earn a listen" {
  var listing = "REC001.txt = 12 MB\nx/REC001.mp3 = 12000000"
  for n in 0..60 {
    listing.add("\n{n}/REC001.mp3 = 500\n{n}/REC002.mp3 = 12000000")
  }

  expect outcome(listing) == "REC001.txt maybe x/REC001.mp3"
}

test "a habit finds a recording that shares no word with its companion" {
  orphan = "b/sj 7.txt\nx/Sunjata 7.mp3\nx/Janjon 7.mp3"
  expect outcome(orphan) == "b/sj 7.txt is lost"
  expect outcome("a/sj 1.txt\na/sj 2.txt\na/Sunjata 1.mp3\na/Sunjata 2.mp3\n{orphan}")
    .ends_with("b/sj 7.txt -> x/Sunjata 7.mp3")
}

test "pairs that were renamed together show habits in their text" {
  orphan = "b/duga.txt\nx/duga kela.mp3\nx/duga kita.mp3"
  teachers = """
    a/kaira kela.mp3
    a/kaira kela.txt = File: kaira.wav
    a/yiri kela.mp3
    a/yiri kela.txt = File: yiri.wav
    """
  expect outcome(orphan) == "b/duga.txt ties x/duga kela.mp3 | x/duga kita.mp3"
  expect outcome("{teachers}\n{orphan}") == "b/duga.txt -> x/duga kela.mp3"
}

test "two companions of one recording aren't a habit" {
  expect outcome(
    "a/yiri.txt\na/yiri.srt\na/yiri kela.mp3\nb/duga.txt\nx/duga kela.mp3\nx/duga kita.mp3"
  ).contains("b/duga.txt ties")
}

test "a recorder's name that gave way to a title and a new number teaches no habit" {
  expect outcome("""
    a/duga 1.txt = File: ZOOM0012.WAV
    a/duga 1.wav
    a/duga 2.txt = File: ZOOM0013.WAV
    a/duga 2.wav
    b/ZOOM0003.txt
    x/ZOOM0003.WAV
    y/duga 3.wav
    """)
    == "b/ZOOM0003.txt -> x/ZOOM0003.WAV"
}

test "one recording in two formats isn't a habit" {
  teacher = "a/duga kela.txt = File: duga.wav\na/duga kela.wav\na/duga kela.mp3"
  expect outcome("{teacher}\nb/yiri.txt\nx/yiri kela.mp3\nx/yiri kita.mp3")
    == "b/yiri.txt ties x/yiri kela.mp3 | x/yiri kita.mp3"
}

test "a habit of changing the year doesn't excuse a different year" {
  teachers =
    "a/yiri 1990.txt = 5 bytes\na/yiri.mp3 = 5\na/kaira 1991.txt = 6 bytes\na/kaira.mp3 = 6"
  expect outcome("{teachers}\nb/duga 1992.txt\nx/duga 2004.mp3")
    .ends_with("b/duga 1992.txt is lost")
}

test "a recording is looked for where its nearest neighbors went" {
  expect outcome("""
    a/duga 2.txt
    a/duga 9.txt
    a/duga 10.txt
    x/duga 2.mp3
    x/duga 9.mp3
    y/duga 9.mp3
    """)
    .contains("a/duga 9.txt -> x/duga 9.mp3")
}

test "neighbors that went separate ways leave a tie" {
  expect outcome(
    "a/duga.txt\na/kaira.txt\na/yiri.txt\nx/duga.mp3\nx/kaira.mp3\ny/kaira.mp3\ny/yiri.mp3"
  ).contains("a/kaira.txt ties x/kaira.mp3 | y/kaira.mp3")
}

test "neighbors don't win a sequel over the very name" {
  expect outcome(
    "a/bala.txt\na/duga.txt\na/yiri.txt\nx/bala.mp3\nx/duga 2.mp3\nx/yiri.mp3\ny/duga.mp3"
  ).contains("a/duga.txt ties x/duga 2.mp3 | y/duga.mp3")
}

test "neighbors pick one out of a crowd of namesakes" {
  var listing = "a/REC001.txt\na/yiri.txt\n7/yiri.mp3"
  for n in 0..60 { listing.add("\n{n}/REC001.mp3") }
  expect outcome(listing).starts_with("a/REC001.txt maybe 7/REC001.mp3")
  expect outcome("{listing}\na/duga.txt\n7/duga.mp3").starts_with("a/REC001.txt -> 7/REC001.mp3")
}

test "recordings that fit equally well are all shown, however many share their clues" {
  copies = each(50, 51, 60)
  var listing =
    "a/lamban 2.txt\na/lamban 2.mp3\na/lamban 3.txt\na/sori 3.mp3\na/lamban 4.txt\na/lamban 4.mp3"
  for n in 0..copies {
    for part in 2..=4 { listing.add("\n{n}/lamban {part}.mp3") }
  }

  said = outcome(listing)
  expect said.starts_with("a/lamban 3.txt ties ") and said.count("/lamban 3.mp3") == copies
}

const gap_in_series = """
  a/lamban 2.txt
  a/lamban 2.mp3
  a/lamban 4.txt
  a/lamban 4.mp3
  a/sori 3.mp3 = 5000
  """

test "one more recording of the very name doesn't settle a tie for another" {
  copies = each(50, 51, 200)
  var listing = "a/lamban 3.txt\n{gap_in_series}"
  for n in 0..copies { listing.add("\n{n}/lamban 3.mp3") }
  said = outcome(listing)
  expect said.starts_with("a/lamban 3.txt ties a/sori 3.mp3 | ")
  expect said.count("/lamban 3.mp3") == copies
}

test "a crowd counts against another recording only if one of the very name is free" {
  (mention, copy_in_folder) = each(
    ("", "#/lamban 3.mp3\n#/lamban 3.txt"),
    ("", "#/lamban 3 kela.mp3"),
    ("5 KB", "#/lamban 3.mp3 = 9000"),
  )
  var listing = "a/lamban 3.txt = {mention}\n{gap_in_series}"
  for n in 0..51 { listing.add("\n{copy_in_folder.replace("#", "{n}")}") }
  files = archive_of(listing)
  expect outcome(listing) == "a/lamban 3.txt -> a/sori 3.mp3"
  expect take_survey(files).evidence[Pair { companion: 0, recording: 2 }]
    .all(item => item.points != -10)
}

test "a crowd doesn't count against a recording that has its name by a habit" {
  var listing =
    "a/lamban 3.txt\n{gap_in_series}\nh/lamban 7.txt\nh/lamban 8.txt\nh/sori 7.mp3\nh/sori 8.mp3"
  for n in 0..51 { listing.add("\n{n}/lamban 3.mp3") }
  found = take_survey(archive_of(listing))
  evidence = found.evidence[Pair { companion: 0, recording: 2 }]
  expect evidence.any(item => item.text.contains("habit"))
    and evidence.all(item => item.points != -10)
}

test "a recording that only its neighbors and its position point to can tie" {
  expect outcome("""
    a/tape 1.txt = File: bala.wav
    a/tape 2.txt = File: duga kita.wav
    a/tape 3.txt = File: yiri.wav
    x/bala.mp3
    x/yiri.mp3
    x/REC 7.mp3
    x/REC 8.mp3
    x/REC 9.mp3
    y/duga.mp3
    z/duga 1998 2.mp3
    z/duga 1998 4.mp3
    """)
    .contains("a/tape 2.txt ties x/REC 8.mp3 | y/duga.mp3")
}

test "a weak fit doesn't put a whole folder on the listening list" {
  var listing =
    "a/bala.txt\na/duga kela.txt = 5 KB\na/yiri.txt\nx/bala.mp3\nx/yiri.mp3\ny/duga kita.mp3 = 5000"
  for n in 0..60 { listing.add("\nx/take {n}.mp3 = 5000") }

  // The neighbors and the size give each take 30 points, against 35 for the shared word and the
  // size.
  expect outcome(listing).contains("a/duga kela.txt maybe y/duga kita.mp3\n")
}

test "a gap in a series is filled by the recording with that number" {
  expect outcome("""
    tape 1.txt
    tape 1.mp3
    tape 2.txt
    Janjon 2.mp3
    tape 3.txt
    tape 3.mp3
    x/Kaira 2.mp3
    """)
    == "tape 2.txt -> Janjon 2.mp3"
}

test "a renumbered series is followed, against the names" {
  expect outcome("""
    duga 1.txt = 500 bytes
    duga 2.txt
    duga 3.txt
    x/duga 2.mp3 = 500
    x/duga 3.mp3
    x/duga 4.mp3
    """)
    == "duga 1.txt -> x/duga 2.mp3\nduga 2.txt -> x/duga 3.mp3\nduga 3.txt -> x/duga 4.mp3"
}

test "two pairs that disagree about the numbering leave a tie" {
  expect outcome("""
    duga 1.txt = 500 bytes
    duga 2.txt
    duga 3.txt = 600 bytes
    x/duga 11.mp3 = 500
    x/duga 12.mp3
    x/duga 13.mp3
    x/duga 14.mp3 = 600
    """)
    .contains("duga 2.txt ties x/duga 12.mp3 | x/duga 13.mp3")
}

test "the same rank in a series of the same length earns a listen, or a proposal with a size" {
  expect outcome("""
    duga 1.txt
    duga 2.txt = 12 MB
    duga 3.txt
    x/duga 21.mp3
    x/duga 22.mp3 = 12000000
    x/duga 25.mp3
    """)
    == "duga 1.txt maybe x/duga 21.mp3\nduga 2.txt -> x/duga 22.mp3\nduga 3.txt maybe x/duga 25.mp3"
}

test "huge numbers are only fragments" {
  huge = each("9223372036854775807", "99999999999999999999")
  expect outcome("duga 0.txt = 5 bytes\nduga {huge}.txt\nx/duga {huge}.mp3 = 5")
    .starts_with("duga 0.txt -> x/")
}

test "siblings go together to the recording that has room for them all" {
  expect outcome("a/duga.txt\na/duga.srt\nx/duga.mp3\nx/duga.txt\ny/duga.mp3")
    == "a/duga.txt -> y/duga.mp3\na/duga.srt -> y/duga.mp3"
}

// Small archives, drawn from so few names and sizes that the clues often collide.
type Few = Int where 0 <= it <= 2
data Drawn { folder: Few, title: Few, number: Few, ending: Ending, size: Few }

table Ending  | text: Str {
  mp3         | ".mp3"
  wav         | ".wav"
  notes       | ".txt"
  french      | ".fr.srt"
  also_french | ".fr.vtt"
  bambara     | ".bm.srt"
}

fn Drawn.is_recording(self) -> Bool { @ending is :mp3 | :wav }

fn Drawn.stem(self) -> Text {
  ["duga", "Kela duga", "tape"][@title] + ["", " 1", " 2"][@number]
}

fn files_of(drawn: [Drawn], recordings_in: Str = "") -> Map<Text, Text> {
  var lines = Map<Text, Text>()
  for one in drawn {
    top = if one.is_recording() { recordings_in } else { "" }
    sizes = if one.is_recording() { ["5000", "6000", "7000"] } else { ["", "5000 bytes", "6 KB"] }
    lines["{top}{["a", "b", "c"][one.folder]}/{one.stem()}{one.ending.text}"] = sizes[one.size]
  }

  lines
}

// Returns a companion's path without its ending, and the ending's first part, such as "fr".
fn split_ending(path: Str) -> (Str, Str) {
  (stem, ending) = path.cut('.')
  (stem, (ending else "").cut('.').0)
}

test "nothing is taken from a pair of one name, and no place is given twice" (drawn: List<Drawn>) {
  files = archive_of(listing_of(files_of(drawn)))
  found = take_survey(files)
  var places = Set<(Size, Text)>(), given = found.guesses.map(one => one.pair)
  for companion, file in files.companions {
    path = file.at.path()
    (stem, tag) = split_ending(path)
    for recording, other in files.recordings {
      if other.at.path().cut('.').0 != stem { continue }
      places.add((recording, tag))
      expect found.verdicts[companion] == :intact
      expect not given.any(pair => pair.companion == companion)
    }

    if found.verdicts[companion] is :reunion(fit) {
      given.push(Pair { companion, recording: fit.recording })
    }
  }

  for pair in given {
    path = files.companions[pair.companion].at.path()
    expect places.add((pair.recording, split_ending(path).1))
  }
}

test "if every recording has a twin, none is chosen" (drawn: List<Drawn>) {
  var files = files_of(drawn, recordings_in: "x/")
  for path, size in files_of(drawn.filter(one => one.is_recording()), recordings_in: "y/") {
    files[path] = size
  }

  for line in outcome(listing_of(files)).lines() {
    expect line.ends_with(" is lost")
      or (line.contains(" ties ") and line.count(" x/") == line.count(" y/"))
  }
}

// The parts are close together, so that they form series and have neighbors.
type FirstPart = Int where 1 <= it <= 35
type Later = Int where 0 <= it <= 4
data DrawnPart { folder: Few, pattern: Pattern, later: Later, ending: Ending, size: Few }

table Pattern | text: Str {
  last        | "duga #"
  first       | "#-Duga"
  labeled     | "sj_partie_#"
  bracketed   | "Kaira (#) 1998"
  dated       | "Kaira 1998-03 #"
  bare        | "#"
  dotted      | "duga.#"
  tagged      | "duga.fr-#"
}

fn survey_parts(drawn: [DrawnPart], first: FirstPart, write: fn(Part) -> Text) -> Survey {
  var lines = Map<Text, Text>()
  for one in drawn {
    stem = one.pattern.text.replace("#", write(first + one.later))
    sizes = if one.ending is :mp3 | :wav {
      ["5000", "6000", "7000"]
    } else {
      ["", "", "5000 bytes"]
    }

    lines["{["a", "b", "Duga"][one.folder]}/{stem}{one.ending.text}"] = sizes[one.size]
  }

  take_survey(archive_of(listing_of(lines)))
}

test "numbering the parts in Roman numerals changes no verdict" (
  drawn: List<DrawnPart>,
  first: FirstPart,
  is_lower: Bool,
) {
  in_digits = survey_parts(drawn, first, part => "{part}")
  in_numerals = survey_parts(drawn, first, part => {
    if is_lower { numeral(part).lower_ascii() } else { numeral(part) }
  })

  expect in_numerals.intact == in_digits.intact
  expect in_numerals.verdicts == in_digits.verdicts
}
