// Reads the report back as a person would, and compares it with what the survey decided.
import random
import ./helpers { archive_of }
import ./survey { take_survey }

const titles = ["duga", "duga kela", "kaira", "kaira kita", "tara kela", "sj", "REC"]
const endings = [".txt", ".txt", ".fr.srt", ".fr.vtt", ".bm.srt"]
const contents = ["", "", "Sung at a wedding", "5000 bytes", "6 KB|Sung in Kela", "File: duga.wav"]

fn drawn_archive(seed: u32) -> Archive {
  var rng = random.new(seed), lines = Map<Text, Str>()
  for _ in 0..rng.below(30) {
    stem = "{["a", "b", "c", "d"][rng.below(4)]}/{titles[rng.below(titles.size)]}{["", " 1", " 2"][rng.below(3)]}"
    if rng.below(2) == 0 {
      lines["{stem}.mp3"] = ["5000", "6000", "7000"][rng.below(3)]
    } else {
      lines["{stem}{endings[rng.below(endings.size)]}"] = contents[rng.below(contents.size)]
    }
  }

  archive_of(lines.map((path, text) => "{path} = {text}").join("\n"))
}

// What the report says of one companion. `lines` has its remark, and its offers such as "-> a.mp3".
data Said { companion: Text, section: Text, lines: List<Text> }

// Fails the test unless the evidence below each offer adds up to the offer's points.
fn read_entry(entry: Str, section: Str) -> List<Said> {
  var companions = List<Text>(), lines = List<Text>(), unexplained = 0
  for line in entry.lines() {
    text = line.trim()
    if line.starts_with("      ") {
      unexplained -= text.cut(' ').0.to_int() else panic("{line} has no points")
    } else if line.starts_with("    ") {
      expect unexplained == 0
      if text.starts_with("begins ") { continue }
      lines.push(text)
      if text.cut_last('[') is (_, some(points)) {
        unexplained = points.trim_suffix(" points]").to_int() else panic("{line} has no points")
      }
    } else {
      expect lines.is_empty()
      companions.push(text.cut_text(" (").0)
    }
  }

  expect unexplained == 0
  companions.map(companion => Said { companion, section, lines })
}

fn read_back(report: Str) -> List<Said> {
  var found = List<Said>(), section = ""
  for block in report.split_text("\n\n").list()[1..] {
    var entry = block
    if not block.starts_with(" ") and block.cut('\n') is (title, some(rest)) {
      section = title
      entry = rest
    }

    if not section.starts_with("RENAMING") and not section.starts_with("ALREADY") {
      found.append(read_entry(entry, section))
    }
  }

  found
}

fn to_be_said(files: Archive, found: Survey, companion: Size) -> Said? {
  paths = files.recordings.map(file => file.at.path())
  names = files.companions.map(file => file.at.path())
  listen = "TO SETTLE BY LISTENING"
  lost = "NO RECORDING FOUND"
  (section, remark, offers): (Str, Text, List<Fit>) = match found.verdicts[companion] {
    :intact => {
      guess = try found.renamed.first_where(one => one.pair.companion == companion)
      name = files.recordings[guess.pair.recording].at.name
      ("STILL TOGETHER UNDER DIFFERENT NAMES", "== {name}: {guess.ground.text}", [])
    }
    :reunion(fit) => ("PROPOSED REUNIONS", "", [fit])
    :tie(fits) => (listen, "These fit equally well, so none is chosen.", fits)
    :contested(fit, rival) => (listen, "{names[rival]} fits the same place equally well.", [fit])
    :overshadowed(fit, better) =>
      (listen, "{paths[better.recording]} fits better, but already has its own.", [fit])
    :weak(fit) => (listen, "There's too little evidence to propose this.", [fit])
    :outdone(fit, rival) =>
      (lost, "It fits {paths[fit.recording]}, but {names[rival]} fits that better.", [])
    :no_room(fit) => (lost, "It fits {paths[fit.recording]}, which already has its own.", [])
    :unmatched => (lost, "", [])
  }

  mark = if section == listen { "??" } else { "->" }
  lines = [remark] + offers.map(fit => "{mark} {paths[fit.recording]} [{fit.points} points]")
  Said { companion: names[companion], section, lines: lines.filter(line => not line.is_empty()) }
}

fn expect_true_report(files: Archive, found: Survey) {
  report = render(files, found)
  said = read_back(report)
  expected =
    List.filled_by(files.companions.size, at => to_be_said(files, found, at)).filter_map(one => one)
  expect said.sorted_by(one => one.companion[..]) == expected.sorted_by(one => one.companion[..])

  [proposed, to_listen, lost] = ["PROPOSED", "TO SETTLE", "NO RECORDING"].map(title => {
    said.count(one => one.section.starts_with(title))
  }) else panic("there are three sections")

  together = files.companions.size - proposed - to_listen - lost
  expect report.lines()[0].ends_with(
    ": {together} still together, {proposed} to reunite, {to_listen} to settle by listening, {lost} unmatched."
  )
}

test "the report has each orphan once, all of each tie, and evidence that adds up" (seed: u32) {
  files = drawn_archive(seed)
  expect_true_report(files, take_survey(files))
}

test "the report is true of every sort of verdict" {
  var seen = Set<Text>()
  for seed in 0..200 {
    files = drawn_archive(u32(seed))
    found = take_survey(files)
    expect_true_report(files, found)
    for verdict in found.verdicts { seen.add("{verdict}".cut('(').0) }
  }

  expect seen.size == 9
}

test "what's printed for a name is one safe line, and for no other name" (
  one: Text,
  another: Text,
) {
  expect not printable(one).chars.any(char => char.is_unsafe_to_print() or char is '\t' | '\n')
  expect (printable(one) == printable(another)) == (one == another)
}
