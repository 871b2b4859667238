import random
import unicode
import ./helpers { archive_of, listing_of, listing_of_guesses, plan_for, plan_of_yeses }
import ./survey { take_survey }

// Each line is a companion, " > " and a recording. Returns the new path or the refusal for each.
fn ruled(listing: [Str], lines: [Str], taken: [Str] = []) -> List<Text> {
  requests = plan.parse(plan_of_yeses(lines))
  files = archive_of(listing.join("\n"))
  judge_all(requests, files, path => taken.has(path) or listing.has(path)).map(ruling => {
    match ruling {
      :granted(reunion) => reunion.arrival.at.path()
      :refused(refusal) => copy refusal.name
    }
  })
}

test "a line is granted whatever the points say" {
  listing = ["a/duga.txt = Size: 99 bytes", "x/duga.mp3 = 99", "y/Kaira.wav"]
  expect ruled(listing, ["a/duga.txt > y/Kaira.wav"]) == ["y/Kaira.txt"]
}

test "a line is refused for the first reason that applies" {
  listing = ["x/a.mp3", "x/a.txt", "x/b.mp3", "x/b.srt = Language: vi", "c.vtt = Language: vi"]
  lines = [
    "lost.txt > lost.mp3",
    "x/a.mp3 > x/b.mp3",
    "x/a.txt > lost.mp3",
    "c.vtt > x/a.txt",
    "x/a.txt > x/a.mp3",
    "c.vtt > x/b.mp3",
    "c.vtt > x/a.mp3",
  ]
  expect ruled(listing, lines, taken: ["x/a.vi.vtt", "x/b.vi.vtt"]) == [
    "no_companion", "no_companion", "no_recording", "no_recording", "intact", "no_room", "misread",
  ]
}

test "a guessed pair keeps its companion and its place" {
  listing = ["x/Duga 1998.mp3", "x/duga.txt", "y/Kaira.mp3", "c.md"]
  expect ruled(listing, ["x/duga.txt > y/Kaira.mp3", "c.md > x/Duga 1998.mp3"])
    == ["intact", "no_room"]
}

test "a companion needs its place in each format that has the new name" {
  listing = ["x/Kaira.mp3 = 5000", "x/Kaira.wav", "x/tape.txt = Size: 5000 bytes", "c.md", "c.srt"]
  expect ruled(listing, ["c.md > x/Kaira.wav", "c.srt > x/Kaira.wav"]) == ["no_room", "x/Kaira.srt"]
}

test "a companion that gains a language needs both places" {
  has = each("x/Duga fr.fr.vtt", "x/tape.vtt = Size: 5000 bytes")
  expect ruled(["x/Duga fr.mp3 = 5000", has, "c.srt"], ["c.srt > x/Duga fr.mp3"]) == ["no_room"]
  expect ruled(["fr/a.mp3", "c.srt", "d.fr.vtt"], ["c.srt > fr/a.mp3", "d.fr.vtt > fr/a.mp3"])
    == ["conflict", "conflict"]
}

test "a new name that would go with another recording is misread" {
  expect ruled(["x/Duga.mp3", "x/Duga.fr.mp3", "c.fr.srt"], ["c.fr.srt > x/Duga.mp3"])
    == ["misread"]
}

test "lines conflict over a companion, a name or a place" {
  listing = ["x/a.mp3", "x/a.wav", "x/b.mp3", "c.txt", "d.txt", "e.md", "f.srt"]
  (one, another) = each(
    ("c.txt > x/a.mp3", "c.txt > x/b.mp3"),
    ("c.txt > x/a.mp3", "d.txt > x/a.wav"),
    ("c.txt > x/a.mp3", "e.md > x/a.mp3"),
    ("c.txt > x/a.mp3", "e.md > x/a.wav"),
  )
  expect ruled(listing, [one, "f.srt > x/a.mp3", another]) == ["conflict", "x/a.srt", "conflict"]
}

test "a line that's refused for another reason conflicts with none" {
  lines = ["c.txt > x/a.mp3", "e.md > x/a.mp3", "e.md > lost.mp3"]
  expect ruled(["x/a.mp3", "c.txt", "e.md"], lines, taken: ["x/a.txt"])
    == ["taken", "x/a.md", "no_recording"]
}

test "a name that ends in a bracket is given like any other" {
  beside = each(
    "x/Duga (1998) live.mp3\nx/Duga (1998) live.txt",
    "x/Duga (1998).wav",
    "x/Duga (1998).bm.srt = Size: 99 bytes",
    "x/duga.fr.vtt\nx/duga.fr.sbv",
  )
  listing = ["x/Duga (1998).mp3", beside, "c.fr.srt = Size: 99 bytes"]
  expect ruled(listing, ["c.fr.srt > x/Duga (1998).mp3"]) == ["x/Duga (1998).fr.srt"]
}

// "vi" is read as part 6, so only a guess finds such a transcript with its recording.
const vietnamese = "Language: vi|File: Duga.mp3"

test "a new name isn't misread if the survey would guess the pair" {
  expect ruled(["x/Duga.mp3", "c.srt = {vietnamese}"], ["c.srt > x/Duga.mp3"]) == ["x/Duga.vi.srt"]
  expect ruled(["x/a.mp3 = 5000", "c.srt = Language: vi|Size: 5000 bytes"], ["c.srt > x/a.mp3"])
    == ["x/a.vi.srt"]
}

test "a new name is misread if that guess wouldn't be made, or wouldn't stand" {
  obstacle = each(
    "x/Duga.wav",
    "x/Duga.vi.txt = Size: 99 bytes",
    "x/one.vtt = {vietnamese}\nx/two.vtt = {vietnamese}",
  )
  expect ruled(["x/Duga.mp3", obstacle, "c.srt = {vietnamese}"], ["c.srt > x/Duga.mp3"])
    == ["misread"]
}

test "lines that rest on a guess are judged one by one, and can conflict" {
  listing = [
    "x/Duga.mp3",
    "b.srt = {vietnamese}|Size: 99 bytes",
    "c.vtt = {vietnamese}",
    "d.srt = Language: xi|File: Duga.mp3",
    "e.vtt = Language: xi|File: Duga.mp3",
  ]
  lines = ["b.srt", "c.vtt", "d.srt", "e.vtt"].map(path => "{path} > x/Duga.mp3")
  expect ruled(listing.map(line => line[..]), lines.map(line => line[..]))
    == ["misread", "x/Duga.vi.vtt", "conflict", "conflict"]
}

test "a companion that another line brings doesn't spoil a guess" {
  // The recording has all of the stated name, which counts only while it may have been renamed.
  listing = ["x/Duga Kela.mp3", "c.srt = Language: vi|File: Duga.mp3", "d.txt"]
  lines = ["c.srt > x/Duga Kela.mp3", "d.txt > x/Duga Kela.mp3"]
  expect ruled(listing, lines[..1]) == ["x/Duga Kela.vi.srt"]
  expect ruled(listing, lines) == ["x/Duga Kela.vi.srt", "x/Duga Kela.txt"]
}

test "a guess that another line would spoil isn't relied on" {
  // Once Duga.srt has gone, no size keeps Duga.vtt from being guessed for the same place.
  listing = [
    "x/Duga Kela.mp3",
    "x/Duga.srt = Size: 99 bytes",
    "x/Duga.vtt = Language: vi",
    "y/Kaira.mp3",
    "c.srt = Language: vi|File: Duga.mp3",
  ]
  lines = ["c.srt > x/Duga Kela.mp3", "x/Duga.srt > y/Kaira.mp3"]
  expect ruled(listing, lines[..1]) == ["x/Duga Kela.vi.srt"]
  expect ruled(listing, lines) == ["misread", "y/Kaira.srt"]
}

test "a companion that's only guessed to be with its new recording breaks no run" {
  listing = [
    "x/sj 1.txt",
    "x/sj 2.txt",
    "x/Sunjata 1.mp3 = 5000",
    "x/Sunjata 2.mp3",
    "c.srt = Language: vi|Size: 5000 bytes",
  ]
  expect ruled(listing, ["c.srt > x/Sunjata 1.mp3"]) == ["x/Sunjata 1.vi.srt"]
}

// Duga.txt is with Kaira.mp3 by a sibling's size. That sibling's own place there is filled.
const leaning = ["x/Duga.srt = Size: 5000 bytes", "x/Duga.txt", "x/Kaira.mp3 = 5000", "x/Kaira.srt"]

test "a breakup is the last reason, and a line that conflicts causes none" {
  listing = leaning[..] + ["y/a.mp3", "c.vtt"]
  line = "x/Duga.srt > y/a.mp3"
  expect ruled(listing, [line]) == ["breakup"]
  expect ruled(listing, [line], taken: ["y/a.srt"]) == ["taken"]
  expect ruled(listing, [line, "c.vtt > y/a.mp3"]) == ["conflict", "conflict"]
}

test "of two siblings that give the size, either can go, and the one on the later line stays" {
  listing =
    leaning[..] + ["x/Duga.vtt = Size: 5000 bytes", "x/Duga.sbv", "y/a.mp3", "y/b.mp3", "c.mp3"]
  (first, second) = each(("srt", "vtt"), ("vtt", "srt"))
  lines: List<Str> = ["x/Duga.{first} > y/a.mp3", "x/Duga.{second} > y/b.mp3", "x/Duga.sbv > c.mp3"]
  expect ruled(listing, lines) == ["y/a.{first}", "breakup", "c.sbv"]
}

test "a line is left if its going would set a guess aside" {
  // The namesake in z has no room for a transcript, and so none for these siblings.
  listing = [
    "x/Duga Kita.mp3", "x/Duga.txt", "x/Duga.srt", "x/Kita.srt", "z/Duga.mp3", "z/Duga.srt",
    "a.mp3",
  ]
  expect ruled(listing, ["x/Duga.srt > a.mp3", "x/Kita.srt > z/Duga.mp3"]) == ["breakup", "no_room"]
}

test "a line that would free a sibling to contest a pair is granted only if that one goes too" {
  listing = leaning[..] + [
    "z/Duga Kita.mp3",
    "z/Kita.txt",
    "z/Duga.txt",
    "z/Duga.vtt = Size: 99 bytes",
    "a.mp3",
    "b.mp3",
  ]
  lines = ["z/Duga.vtt > a.mp3", "x/Duga.srt > b.mp3", "z/Duga.txt > a.mp3"]
  expect ruled(listing, lines[..1]) == ["breakup"]
  expect ruled(listing, lines) == ["a.vtt", "breakup", "a.txt"]
}

test "a line is left if it would cost a pair in another folder" {
  // Once nothing in z is guessed to be with "sj 1 live", the old name seems to live on there.
  listing = [
    "x/sj 1.txt", "x/sj 2.txt", "x/Sunjata 1.mp3", "x/Sunjata 2.mp3", "x/lost.md",
    "z/sj 1 live.mp3", "z/notes.md", "z/notes.txt", "a.mp3", "b.mp3", "c.mp3",
  ]
  lines = ["x/lost.md > a.mp3", "z/notes.md > b.mp3", "z/notes.txt > c.mp3"]
  expect ruled(listing, lines) == ["a.md", "b.md", "breakup"]
}

test "a line is left for a breakup only if it would cost a pair beside those that are granted" (
  seed: u32,
) {
  var rng = random.new(seed)
  for _ in 0..10 {
    files = archive_of(listing_of_guesses(edit rng))
    requests = plan_for(files, edit rng)
    rulings = judge_all(requests, files, _ => false)
    intact = Set.of(intact_pairs(files))
    expect intact_after(rulings, files).has_all(intact)
    for line, ruling in rulings {
      if ruling is not :refused(:breakup) { continue }
      pair = Paths(files).pair_of(requests[line]) else panic("it got this far")
      arrival = arrival_of(
        files.companions[pair.companion],
        files.recordings[pair.recording],
        RecordingNames(files.recordings),
      )
      forced = rulings + [Ruling.granted(Reunion { pair, arrival, places: [] })]
      expect not intact_after(forced, files).has_all(intact)
    }
  }
}

test "however many lines would break up pairs, just those are left" {
  var listing = List<Text>(), lines = List<Text>(), expected = List<Text>()
  for n in 0..each(2, 20, 21, 60) {
    size = "Size: {5000 + n} bytes"
    listing.append([
      "{n}/Duga.srt = {size}",
      "{n}/Duga.vtt = {size}",
      "{n}/Duga.sbv",
      "{n}/Duga.txt",
    ])
    listing.append(["{n}/Kaira.mp3 = {5000 + n}", "{n}/Kaira.srt"])
    for extension in ["srt", "vtt", "sbv"] {
      listing.push("{n}/{extension}/a.mp3")
      lines.push("{n}/Duga.{extension} > {n}/{extension}/a.mp3")
    }

    expected.append(["{n}/srt/a.srt", "breakup", "{n}/sbv/a.sbv"])
  }

  expect ruled(listing.map(line => line[..]), lines.map(line => line[..])) == expected
}

const language_names = ["bambara", "Peul", "FRANÇAIS", "Soninké", "english", "nko", "jula"]

// # stands for a word that may be a language's name.
const title_forms = ["Chant #", "chant_#", "Kela 2 - Chant en #", "Chant # 1998", "Kela - Chant #"]

// @ stands for a title.
const companion_forms = [
  "@.txt = ",
  "@.md = Size: 5000 bytes",
  "Notes - @.txt = ",
  "@.srt = ",
  "@.srt = Language: fr",
  "@.fr.vtt = ",
  "@ (anglais).srt = ",
  "@ transcript.txt = Language: bm",
  "@_fr.txt = ",
]

// Draws a listing in which # and % stand for two such words.
fn listing_of_titles(edit rng: random.Rng) -> Text {
  title = title_forms[rng.below(title_forms.size)]
  var lines: Map<Text, Text> = Map.of_pairs([("a/{title}.mp3", "5000")])
  for _ in 0..6 {
    folder = ["a", "a", "b", "c"][rng.below(4)]
    stem = [title, title, title.replace("#", "%"), title.trim_suffix(" 1998")][rng.below(4)]
    if rng.below(5) == 0 {
      lines["{folder}/{stem}.wav"] = "6000"
    } else {
      form = companion_forms[rng.below(companion_forms.size)]
      (name, text) = form.replace("@", stem).cut_text(" = ")
      lines["{folder}/{name}"] = text else ""
    }
  }

  listing_of(lines)
}

// Returns the archive's slots, pairs and verdicts, and what comes of a drawn plan.
fn fate_of(listing: Str, seed: u32) -> Text {
  var rng = random.new(seed)
  files = archive_of(listing)
  found = take_survey(files)
  moves = judge_all(plan_for(files, edit rng), files, _ => false).map(ruling => match ruling {
    :granted(reunion) => reunion.arrival.label.slot.describe()
    :refused(refusal) => copy refusal.name
  })

  "{files.companions.map(file => file.label.slot.describe())} {found.intact} {found.verdicts} {moves}"
}

test "a language's name in a title fares as any other word, in a survey and in an apply" (
  seed: u32,
) {
  var rng = random.new(seed), names = copy language_names[..]
  for _ in 0..10 {
    rng.shuffle(edit names)
    listing = listing_of_titles(edit rng)

    // Neighbors go by name, so the other words have to sort as the languages do.
    expect fate_of(listing.replace("#", names[0]).replace("%", names[1]), seed) == fate_of(
      listing
        .replace("#", unicode.lower("{names[0]}ka"))
        .replace("%", unicode.lower("{names[1]}ka")),
      seed,
    )
  }
}
