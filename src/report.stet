// Writes the survey out for a person to read.
import system
import ./archive { Archive }
import ./survey { Survey }
import ./verdicts { Fit, Pair, Verdict }

// Escapes whatever could disturb a terminal or forge a line, and keeps different names different.
pub fn printable(text: Str) -> Text {
  var shown = ""
  for char in text.chars {
    if char == '\\' {
      shown.add("\\\\")
    } else if char.is_unsafe_to_print() or char is '\t' | '\n' or system.has_escapes("{char}") {
      for byte in system.raw_name_bytes("{char}") { shown.add("\\x{Int(byte).hex(2)}") }
    } else {
      shown.push_char(char)
    }
  }

  shown
}

fn companion_text(files: Archive, companion: Size) -> Text {
  file = files.companions[companion]
  "{file.at.path()} ({file.label.slot.describe()})"
}

// The lines about one matter.
type Entry = List<Text>

fn renamed_entries(files: Archive, found: Survey) -> List<Entry> {
  found.renamed.map(one => {
    recording = files.recordings[one.pair.recording].at.name
    entry: Entry = [
      companion_text(files, one.pair.companion),
      "  == {recording}: {one.ground.text}",
    ]
    entry
  })
}

fn doubled_entries(files: Archive, found: Survey) -> List<Entry> {
  by_place = found.intact.group_by(pair => files.place_of(pair))
  by_place.filter_map((place, sharing) => {
    if sharing.size < 2 { return none }
    var entry: Entry = [files.recordings[place.recording].at.path()]
    for pair in sharing { entry.push("  has {companion_text(files, pair.companion)}") }
    entry
  })
}

table Section | title: Str {
  proposed    | "PROPOSED REUNIONS"
  to_listen   | "TO SETTLE BY LISTENING"
  unmatched   | "NO RECORDING FOUND"
}

fn section_of(verdict: Verdict) -> Section? {
  match verdict {
    :intact => none
    :reunion(_) => :proposed
    :tie(_) | :contested(_, _) | :overshadowed(_, _) | :weak(_) => :to_listen
    :outdone(_, _) | :no_room(_) | :unmatched => :unmatched
  }
}

// Returns what's said of one orphan, below its name.
fn verdict_lines(files: Archive, found: Survey, companion: Size) -> List<Text> {
  (remark, shown): (Text?, List<Fit>) = match found.verdicts[companion] {
    :intact | :unmatched => (none, [])
    :reunion(fit) => (none, [fit])
    :tie(fits) => ("These fit equally well, so none is chosen.", copy fits)
    :contested(fit, rival) =>
      ("{files.companions[rival].at.path()} fits the same place equally well.", [fit])
    :overshadowed(fit, better) =>
      ("{fit_path(files, better)} fits better, but already has its own.", [fit])
    :weak(fit) => ("There's too little evidence to propose this.", [fit])
    :outdone(fit, rival) => (
      "It fits {fit_path(files, fit)}, but {files.companions[rival].at.path()} fits that better.",
      [],
    )
    :no_room(fit) => ("It fits {fit_path(files, fit)}, which already has its own.", [])
  }

  var lines = List<Text>()
  if remark is some(text) { lines.push("  {text}") }
  mark = if found.verdicts[companion] is :reunion(_) { "->" } else { "??" }
  for fit in shown {
    lines.push("  {mark} {fit_path(files, fit)} [{fit.points} points]")
    for item in found.evidence[Pair { companion, recording: fit.recording }] {
      signed = if item.points > 0 { "+{item.points}" } else { "{item.points}" }
      lines.push("     {signed.pad_start(3)}  {item.text}")
    }
  }

  lines
}

fn fit_path(files: Archive, fit: Fit) -> Text { files.recordings[fit.recording].at.path() }

// Companions of which the same is said share an entry, so that one listen settles them all.
fn orphan_entries(files: Archive, found: Survey, section: Section) -> List<Entry> {
  var headings = Map<List<Text>, List<Text>>()
  for companion, verdict in found.verdicts {
    if section_of(verdict) != section { continue }
    edit heading = headings.get_or_insert(verdict_lines(files, found, companion), [])
    heading.push(companion_text(files, companion))
    if section is :to_listen and files.companions[companion].clues.opening is some(words) {
      heading.push("  begins \"{words}\"")
    }
  }

  headings.map((lines, heading) => heading + lines)
}

fn add_section(edit out: Text, title: Str, entries: [Entry]) {
  if entries.is_empty() { return }
  out.add("\n{title}\n")
  for index, entry in entries {
    if index > 0 { out.add("\n") }
    for line in entry { out.add("  {printable(line)}\n") }
  }
}

fn count_in(found: Survey, section: Section?) -> Int {
  found.verdicts.count(verdict => section_of(verdict) == section)
}

fn summary(files: Archive, found: Survey) -> Text {
  recordings = files.recordings.size.with_noun("recording", "recordings")
  companions = files.companions.size.with_noun("companion", "companions")
  "{recordings} and {companions}: {count_in(found, none)} still together, "
    + "{count_in(found, :proposed)} to reunite, {count_in(found, :to_listen)} to settle by listening, "
    + "{count_in(found, :unmatched)} unmatched.\n"
}

pub fn render(files: Archive, found: Survey) -> Text {
  var out = summary(files, found)
  problems: List<Entry> = files.problems.map(problem => ["{problem.path}: {problem.reason}"])
  add_section(edit out, "COULD NOT BE READ, SO THIS SURVEY IS INCOMPLETE", problems)
  for section in Section.all {
    add_section(edit out, section.title, orphan_entries(files, found, section))
  }

  habit_lines = found.habits.map(habit => habit.describe())
  if not habit_lines.is_empty() { add_section(edit out, "RENAMING HABITS", [habit_lines]) }
  add_section(edit out, "STILL TOGETHER UNDER DIFFERENT NAMES", renamed_entries(files, found))
  add_section(
    edit out,
    "ALREADY MORE THAN ONE OF A KIND AND LANGUAGE",
    doubled_entries(files, found),
  )
  out
}
