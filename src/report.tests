// Reads the report back as a person would, and compares it with what the survey decided.
import random
import ./catalog { Catalog }
import ./guesses
import ./helpers { archive_of, listing_of, outcome }
import ./orphans { orphans_of }
import ./pairs
import ./plan
import ./survey { take_survey }

const titles = ["duga", "duga kela", "kaira", "kaira kita", "tara kela", "sj", "REC"]
const endings = [".txt", ".txt", ".fr.srt", ".fr.vtt", ".bm.srt"]
const contents = ["", "", "Sung at a wedding", "5000 bytes", "6 KB|Sung in Kela", "File: duga.wav"]

fn drawn_archive(seed: u32) -> Archive {
  var rng = random.new(seed), lines = Map<Text, Text>()
  for _ in 0..rng.below(30) {
    stem = "{["a", "b", "c", "d"][rng.below(4)]}/{titles[rng.below(titles.size)]}{["", " 1", " 2"][rng.below(3)]}"
    if rng.below(2) == 0 {
      lines["{stem}.mp3"] = ["5000", "6000", "7000"][rng.below(3)]
    } else {
      lines["{stem}{endings[rng.below(endings.size)]}"] = contents[rng.below(contents.size)]
    }
  }

  archive_of(listing_of(lines))
}

// What the report says of one companion. `lines` has its remark, and its offers such as "-> a.mp3".
data Said { companion: Text, section: Text, lines: List<Text> }

// Fails the test unless the evidence below each offer adds up to the offer's points.
fn read_entry(entry: Str, section: Str) -> List<Said> {
  var companions = List<Text>(), lines = List<Text>(), unexplained = 0
  for line in entry.lines() {
    text = line.trim()
    if line.starts_with("      ") {
      unexplained -= text.cut(' ').0.to_int() else panic("{line} has no points")
    } else if line.starts_with("    ") {
      expect unexplained == 0
      if text.starts_with("begins ") { continue }
      lines.push(text)
      if text.cut_last('[') is (_, some(points)) {
        unexplained = points.trim_suffix(" points]").to_int() else panic("{line} has no points")
      }
    } else {
      expect lines.is_empty()
      companions.push(text.cut_text(" (").0)
    }
  }

  expect unexplained == 0
  companions.map(companion => Said { companion, section, lines })
}

fn read_back(report: Str) -> List<Said> {
  var found = List<Said>(), section = ""
  for block in report.split_text("\n\n").list()[1..] {
    var entry = block
    if not block.starts_with(" ") and block.cut('\n') is (title, some(rest)) {
      section = title
      entry = rest
    }

    if not section.starts_with("RENAMING") and not section.starts_with("ALREADY") {
      found.append(read_entry(entry, section))
    }
  }

  found
}

// Each name is drawn in just one spelling, and REC is the only one with no word.
fn place_to_look(files: Archive, found: Survey, companion: Size) -> Text {
  file = files.companions[companion]
  free = List.filled_by(files.recordings.size, at => at).filter(recording => {
    not found.intact.any(pair => {
      pair.recording == recording and files.companions[pair.companion].label.slot == file.label.slot
    })
  })

  same_name = pairs.with_same_name(files)
  findings = guesses.find(files, Catalog(files.recordings), same_name, orphans_of(files, same_name))
  set_aside = findings.set_aside + findings.broken_up
  if free.first_where(recording => set_aside.has(Pair { companion, recording })) is some(at) {
    return "It may still belong to {files.recordings[at].at.path()}, beside it."
  }

  paths = free.filter_map(at => {
    other = files.recordings[at]
    if other.stem == file.label.name.untagged and not other.is_link {
      other.at.path()
    } else {
      none
    }
  })

  if file.label.name.untagged.starts_with("REC") { return "" }
  match paths.sorted() {
    [] => ""
    [path] => "It has the name of {path}."
    [path, ..] => "It has the name of {paths.size} recordings, such as {path}."
  }
}

fn to_be_said(files: Archive, found: Survey, companion: Size) -> Said? {
  paths = files.recordings.map(file => file.at.path())
  names = files.companions.map(file => file.at.path())
  listen = "TO SETTLE BY LISTENING"
  lost = "NO RECORDING FOUND"
  (section, remark, offers): (Str, Text, List<Fit>) = match found.verdicts[companion] {
    :intact => {
      guess = try found.guesses.first_where(one => one.pair.companion == companion)
      name = files.recordings[guess.pair.recording].at.name
      ("STILL TOGETHER UNDER DIFFERENT NAMES", "== {name}: {guess.ground.text}", [])
    }
    :reunion(fit) => ("PROPOSED REUNIONS", "", [fit])
    :tie(fits) => (listen, "These fit equally well, so none is chosen.", fits)
    :contested(fit, rival) => (listen, "{names[rival]} fits the same place equally well.", [fit])
    :overshadowed(fit, better) =>
      (listen, "{paths[better.recording]} fits better, but already has its own.", [fit])
    :weak(fit) => (listen, "There's too little evidence to propose this.", [fit])
    :outdone(fit, rival) =>
      (lost, "It fits {paths[fit.recording]}, but {names[rival]} fits that better.", [])
    :no_room(fit) => (lost, "It fits {paths[fit.recording]}, which already has its own.", [])
    :unmatched => (lost, place_to_look(files, found, companion), [])
  }

  mark = if section == listen { "??" } else { "->" }
  lines = [remark] + offers.map(fit => "{mark} {paths[fit.recording]} [{fit.points} points]")
  Said { companion: names[companion], section, lines: lines.filter(line => not line.is_empty()) }
}

fn expect_true_report(files: Archive, found: Survey) {
  report = render(files, found)
  said = read_back(report)
  expected =
    List.filled_by(files.companions.size, at => to_be_said(files, found, at)).filter_map(one => one)
  expect said.sorted_by(one => one.companion[..]) == expected.sorted_by(one => one.companion[..])

  [proposed, to_listen, lost] = ["PROPOSED", "TO SETTLE", "NO RECORDING"].map(title => {
    said.count(one => one.section.starts_with(title))
  }) else panic("there are three sections")

  together = files.companions.size - proposed - to_listen - lost
  expect report.lines()[0].ends_with(
    ": {together} still together, {proposed} to reunite, {to_listen} to settle by listening, {lost} unmatched."
  )
}

test "the report has each orphan once, all of each tie, and evidence that adds up" (seed: u32) {
  files = drawn_archive(seed)
  expect_true_report(files, take_survey(files))
}

test "the report is true of every sort of verdict" {
  var seen = Set<Text>()
  for seed in 0..200 {
    files = drawn_archive(u32(seed))
    found = take_survey(files)
    expect_true_report(files, found)
    for verdict in found.verdicts { seen.add("{verdict}".cut('(').0) }
  }

  expect seen.size == 9
}

// Marks a plan by hand, from the printed report. That can't show whether a fit of under 40 points
// has an equal, so the survey is asked.
fn marked_by_hand(files: Archive, found: Survey, yes_from: Int) -> List<Text> {
  unequaled = found.unequaled.map(companion => files.companions[companion].at.path())
  var lines = List<(Text, Str)>()
  for said in read_back(render(files, found)) {
    is_close = ["equally well", "already has its own"].any(
      words => said.lines.any(line => line.contains(words))
    )
    for line in said.lines {
      (offer, some(digits)) = line.trim_suffix(" points]").cut_text(" [") else continue
      points = digits.to_int() else panic("{line} has no points")
      is_yes =
        points >= yes_from and not is_close and (points >= 40 or unequaled.has(said.companion))
      lines.push(("{said.companion}\t{offer[3..]}", if is_yes { "yes" } else { "?" }))
    }
  }

  lines.sorted().map(((paths, mark)) => "{mark}\t{paths}")
}

test "a plan is marked by the report's points, and gives no companion or place twice" (seed: u32) {
  files = drawn_archive(seed)
  found = take_survey(files, vets_weak_fits: true)
  expect render(files, found) == render(files, take_survey(files))
  slots = Map.of(files.companions, file => (file.at.path(), file.label.slot))
  for yes_from in [25, 26, 30, 35, 40, 49, 50, 51, 75, 76, 100, 1000] {
    text = plan.render(files, found, yes_from)
    expect text.lines().map(line => "{line}") == marked_by_hand(files, found, yes_from)
    wanted = plan.parse(text)
    expect Set.of(wanted.map(one => one.companion)).size == wanted.size
    expect Set.of(wanted.map(one => (one.recording, slots[one.companion]))).size == wanted.size
  }
}

// The companions of "sj 2" may lose its recordings to a crowd, to a wrong size or to a renumbering,
// and their pair with "Sunjata 2" may be set aside. Many of those recordings are links or are
// taken.
fn archive_of_namesakes(edit rng: random.Rng) -> Archive {
  title = ["sj", "sj", "sj", "REC"][rng.below(4)]
  var lines: List<Text> = [
    "box/{title} 1.txt = {["", "", "7000 bytes"][rng.below(3)]}",
    "box/{title} 2.txt = {["", "", "9 KB"][rng.below(3)]}",
    "box/{title} 2.fr.srt",
    "Kela/{title} {[1, 3][rng.below(2)]}.mp3 = 7000",
  ]
  if rng.below(2) == 0 { lines.push("box/Sunjata 1.mp3\nbox/Sunjata 2.mp3") }
  for at in reverse 0..[0, 0, 1, 2, 12, 70][rng.below(6)] {
    folder = if at == 0 { "Kela" } else { "Kela {at}" }
    lines.push("{folder}/{title} 2.mp3 = {if rng.below(8) == 0 { "link" } else { "5000" }}")
    if rng.below(3) == 0 {
      lines.push("{folder}/{title} 2{endings[rng.below(endings.size)]}")
    }
  }

  archive_of(lines.join("\n"))
}

test "an unmatched companion is told just where there is to look" {
  set_time_limit(120s)
  var rng = random.new(1), reports = ""
  for _ in 0..150 {
    files = archive_of_namesakes(edit rng)
    found = take_survey(files)
    expect_true_report(files, found)
    reports.add(render(files, found))
  }

  expect ["It may still belong", "the name of Kela", "recordings, such as"].all(
    remark => reports.contains(remark)
  )
}

// One series whose parts may have been renumbered or lost, and whose sizes may be shared. No two
// files have one name, so a line of evidence says just which pair it cites.
fn archive_of_parts(edit rng: random.Rng) -> Archive {
  var lines = List<Text>()
  for part in 1..=6 {
    mention = if rng.below(2) == 0 { "{5001 + rng.below(6)} bytes" } else { "" }
    lines.push("box/duga {part}.txt = {mention}")
    folder = ["box", "x", "x", "x", "y"][rng.below(5)]
    if rng.below(6) > 0 {
      lines.push("{folder}/duga {part}.mp3 = {5001 + rng.below(6)}")
    }
  }

  archive_of(lines.join("\n"))
}

// How each sort of line names a pair.
const citations = [("the neighbor ", " goes with "), ("the pair ", " and ")]

test "a pair that's cited is called withdrawn just if it's neither intact nor proposed" {
  var rng = random.new(1), seen = Set<(Text, Bool)>()
  for _ in 0..400 {
    files = archive_of_parts(edit rng)
    found = take_survey(files)
    var standing = copy found.intact
    for companion, verdict in found.verdicts {
      if verdict is :reunion(fit) { standing.push(Pair { companion, recording: fit.recording }) }
    }

    for line in render(files, found).lines() {
      is_marked = line.ends_with(" (a first guess, since withdrawn)")
      (opening, link) = citations.first_where(((words, _)) => line.contains(words)) else {
        expect not is_marked
        continue
      }

      stands = standing.any(pair => {
        from = files.companions[pair.companion].at.name
        line.contains("{opening}{from}{link}{files.recordings[pair.recording].at.name}")
      })

      expect is_marked == not stands
      seen.add((opening, is_marked))
    }
  }

  expect seen.size == 4
}

fn doubles_in(listing: Str) -> Text {
  files = archive_of(listing)
  report = render(files, take_survey(files))
  report.cut_text("ALREADY MORE THAN ONE OF A KIND AND LANGUAGE\n").1 else ""
}

fn chosen(names: [Str], bits: Int) -> List<Text> {
  List.filled_by(names.size, at => at).filter(at => (bits >> at) & 1 == 1).map(at => "{names[at]}")
}

test "a companion counts for the recording whose whole name it has, or else for every format" {
  (ending, slot) = each((".txt", "notes"), (".fr.srt", "transcript, fr"))
  for formats in 1..8 {
    for notes in 0..32 {
      recordings = chosen(["Duga.mp3", "Duga.ogg", "Duga.wav"], formats)
      stems = chosen(["Duga", "Duga.mp3", "Duga.ogg", "Duga.wav", "duga.WAV"], notes)
      expected = recordings.filter_map(recording => {
        own = stems.filter(stem => {
          named = recordings.first_where(name => name.equals_no_case_ascii(stem))
          named is none or named == recording
        })

        if own.size < 2 { return none }
        "  {recording}\n" + own.map(stem => "    has {stem}{ending} ({slot})\n").join("")
      })

      listing = recordings + stems.map(stem => "{stem}{ending}") + ["x/Duga.mp3", "x/Duga.ogg"]
      entries = doubles_in(listing.join("\n")).split_text("\n\n").map(entry => "{entry.trim()}")
      expect entries.filter(entry => not entry.is_empty()).sorted()
        == expected.map(entry => "{entry.trim()}")
    }
  }
}

test "a whole name outranks a longer recording's, and its case counts if that tells two apart" {
  expect doubles_in("a.mp3\na.mp3.wav\na.mp3.txt\na.mp3.wav.txt") == ""
  expect doubles_in("a.mp3\na.MP3\na.mp3.txt\na.MP3.txt") == ""
}

test "a companion that counts for one format still fills its place in the other" {
  expect outcome("a/duga.mp3\na/duga.wav\na/duga.mp3.txt\nx/duga.txt")
    == "x/duga.txt can't have a/duga.mp3"
}

test "what's printed for a name is one safe line, and for no other name" (
  one: Text,
  another: Text,
) {
  expect not printable(one).chars.any(char => char.is_unsafe_to_print() or char is '\t' | '\n')
  expect (printable(one) == printable(another)) == (one == another)
}
