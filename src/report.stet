// Writes the survey out for a person to read.
import system
import ./archive { Archive }
import ./evidence { Evidence }
import ./hints { Hint }
import ./pairs
import ./survey { Survey }
import ./verdicts { Fit, Pair, Verdict }

// Escapes whatever could disturb a terminal or forge a line, and keeps different names different.
pub fn printable(text: Str) -> Text {
  var shown = ""
  for char in text.chars {
    if char == '\\' {
      shown.add("\\\\")
    } else if char.is_unsafe_to_print() or char is '\t' | '\n' or system.has_escapes("{char}") {
      for byte in system.raw_name_bytes("{char}") { shown.add("\\x{Int(byte).hex(2)}") }
    } else {
      shown.push_char(char)
    }
  }

  shown
}

fn companion_text(files: Archive, companion: Size) -> Text {
  file = files.companions[companion]
  "{file.at.path()} ({file.label.slot.describe()})"
}

// The lines about one matter.
type Entry = List<Text>

fn guess_entries(files: Archive, found: Survey) -> List<Entry> {
  found.guesses.map(one => {
    recording = files.recordings[one.pair.recording].at.name
    entry: Entry = [
      companion_text(files, one.pair.companion),
      "  == {recording}: {one.ground.text}",
    ]
    entry
  })
}

fn doubled_entries(files: Archive, found: Survey) -> List<Entry> {
  by_place = pairs.as_counted(files, found.intact).group_by(pair => files.place_of(pair))
  by_place.filter_map((place, sharing) => {
    if sharing.size < 2 { return none }
    var entry: Entry = [files.recordings[place.recording].at.path()]
    for pair in sharing { entry.push("  has {companion_text(files, pair.companion)}") }
    entry
  })
}

table Section | title: Str {
  proposed    | "PROPOSED REUNIONS"
  to_listen   | "TO SETTLE BY LISTENING"
  unmatched   | "NO RECORDING FOUND"
}

fn section_of(verdict: Verdict) -> Section? {
  claim (result is none) == (verdict is :intact)
  claim (result == :proposed) == (verdict is :reunion(_))

  match verdict {
    :intact => none
    :reunion(_) => :proposed
    :tie(_) | :contested(_, _) | :overshadowed(_, _) | :weak(_) => :to_listen
    :outdone(_, _) | :no_room(_) | :unmatched => :unmatched
  }
}

// Returns the remark on a verdict, and the recordings that it offers.
pub fn explain(files: Archive, verdict: Verdict) -> (Text?, List<Fit>) {
  claim every fit: Fit { result.1.has(fit) == verdict.shows(fit) }

  match verdict {
    :intact | :unmatched => (none, [])
    :reunion(fit) => (none, [fit])
    :tie(fits) => ("These fit equally well, so none is chosen.", copy fits)
    :contested(fit, rival) =>
      ("{files.companions[rival].at.path()} fits the same place equally well.", [fit])
    :overshadowed(fit, better) =>
      ("{fit_path(files, better)} fits better, but already has its own.", [fit])
    :weak(fit) => ("There's too little evidence to propose this.", [fit])
    :outdone(fit, rival) => (
      "It fits {fit_path(files, fit)}, but {files.companions[rival].at.path()} fits that better.",
      [],
    )
    :no_room(fit) => ("It fits {fit_path(files, fit)}, which already has its own.", [])
  }
}

fn hint_line(files: Archive, hint: Hint) -> Text {
  match hint {
    :beside(recording) => "  It may still belong to {path_of(files, recording)}, beside it."
    :namesakes(only, 1) => "  It has the name of {path_of(files, only)}."
    :namesakes(first, count) =>
      "  It has the name of {count} recordings, such as {path_of(files, first)}."
  }
}

fn offer_line(files: Archive, verdict: Verdict, fit: Fit) -> Text {
  "  {if verdict is :reunion(_) { "->" } else { "??" }} {fit_path(files, fit)} [{fit.points} points]"
}

// An intact companion is only ever cited with a recording that it's intact with.
fn is_withdrawn(cited: Pair, verdicts: [Verdict]) -> Bool {
  match verdicts[cited.companion] {
    :intact => false
    :reunion(fit) => fit.recording != cited.recording
    else => true
  }
}

fn evidence_line(item: Evidence, verdicts: [Verdict]) -> Text {
  signed = if item.points > 0 { "+{item.points}" } else { "{item.points}" }
  line = "     {signed.pad_start(3)}  {item.text}"
  if item.cites is some(pair) and is_withdrawn(pair, verdicts) {
    "{line} (a first guess, since withdrawn)"
  } else {
    line
  }
}

// The lines have the offer of this recording, and each piece of its evidence.
spec fn has_offer(lines: [Text], fit: Fit, companion: Size, files: Archive, found: Survey) -> Bool {
  found.verdicts.get(companion) is some(verdict)
    and offer_line(files, verdict, fit) returns _
    and lines.has(offer_line(files, verdict, fit))
    and found.evidence.get(Pair { companion, recording: fit.recording }) is some(items)
    and every item in items {
      evidence_line(item, found.verdicts) returns _
        and lines.has(evidence_line(item, found.verdicts))
    }
}

spec fn has_offers(lines: [Text], companion: Size, files: Archive, found: Survey) -> Bool {
  found.verdicts.get(companion) is some(verdict) and every fit: Fit {
    if verdict.shows(fit) { has_offer(lines, fit, companion, files, found) }
  }
}

spec fn has_hint(lines: [Text], companion: Size, files: Archive, found: Survey) -> Bool {
  if found.hints.get(companion) is some(hint) {
    hint_line(files, hint) returns _ and lines.has(hint_line(files, hint))
  }
}

fn offer_lines(files: Archive, found: Survey, companion: Size, fit: Fit) -> List<Text> {
  claim has_offer(result, fit, companion, files, found)

  items = found.evidence[Pair { companion, recording: fit.recording }]
  [offer_line(files, found.verdicts[companion], fit)]
    + items.map(item => evidence_line(item, found.verdicts))
}

// Returns what's said of one orphan, below its name.
fn verdict_lines(files: Archive, found: Survey, companion: Size) -> List<Text> {
  claim has_offers(result, companion, files, found) and has_hint(result, companion, files, found)

  (remark, shown) = explain(files, found.verdicts[companion])
  var lines = List<Text>()
  if remark is some(text) { lines.push("  {text}") }
  if found.hints.get(companion) is some(hint) { lines.push(hint_line(files, hint)) }
  for at, fit in shown {
    invariant every done in shown[..at] { has_offer(lines, done, companion, files, found) }

    lines.append(offer_lines(files, found, companion, fit))
  }

  lines
}

fn path_of(files: Archive, recording: Size) -> Text { files.recordings[recording].at.path() }

fn fit_path(files: Archive, fit: Fit) -> Text { path_of(files, fit.recording) }

// The companions of which each thing is said.
type Groups = Map<List<Text>, List<Size>>

// Each of the section's first `count` companions is in one group, once, and no other is in any.
spec fn are_groups_of(
  groups: Groups,
  section: Section,
  count: Int,
  files: Archive,
  found: Survey,
) -> Bool {
  (every companion: Size {
    groups.values().sum(group => group.count_of(companion))
      == if companion < count
          and found.verdicts.get(companion) is some(verdict)
          and section_of(verdict) == section {
            1
          } else {
            0
          }
  })
    and every lines, group in groups {
      every companion in group {
        has_offers(lines, companion, files, found) and has_hint(lines, companion, files, found)
      }
    }
}

// Companions of which the same is said share an entry, so that one listen settles them all.
fn groups_in(section: Section, files: Archive, found: Survey) -> Groups {
  claim are_groups_of(result, section, found.verdicts.size, files, found)

  var groups = Groups()
  for companion, verdict in found.verdicts {
    invariant are_groups_of(groups, section, companion, files, found)

    if section_of(verdict) != section { continue }
    groups.get_or_insert(verdict_lines(files, found, companion), []).push(companion)
  }

  groups
}

fn heading_lines(files: Archive, companion: Size, section: Section) -> List<Text> {
  var lines: List<Text> = [companion_text(files, companion)]
  if section is :to_listen and files.companions[companion].clues.opening is some(words) {
    lines.push("  begins \"{words}\"")
  }

  lines
}

fn orphan_entries(files: Archive, found: Survey, section: Section) -> List<Entry> {
  groups_in(section, files, found).map((lines, group) => {
    group.flat_map(companion => heading_lines(files, companion, section)) + lines
  })
}

fn add_section(edit out: Text, title: Str, entries: [Entry]) {
  if entries.is_empty() { return }
  out.add("\n{title}\n")
  for index, entry in entries {
    if index > 0 { out.add("\n") }
    for line in entry { out.add("  {printable(line)}\n") }
  }
}

fn count_in(found: Survey, section: Section?) -> Int {
  found.verdicts.count(verdict => section_of(verdict) == section)
}

fn summary(files: Archive, found: Survey) -> Text {
  recordings = files.recordings.size.with_noun("recording", "recordings")
  companions = files.companions.size.with_noun("companion", "companions")
  "{recordings} and {companions}: {count_in(found, none)} still together, "
    + "{count_in(found, :proposed)} to reunite, {count_in(found, :to_listen)} to settle by listening, "
    + "{count_in(found, :unmatched)} unmatched.\n"
}

pub fn render(files: Archive, found: Survey) -> Text {
  var out = summary(files, found)
  problems: List<Entry> = files.problems.map(problem => ["{problem.path}: {problem.reason}"])
  add_section(edit out, "COULD NOT BE READ, SO THIS SURVEY IS INCOMPLETE", problems)
  for section in Section.all {
    add_section(edit out, section.title, orphan_entries(files, found, section))
  }

  habit_lines = found.habits.map(habit => habit.describe())
  if not habit_lines.is_empty() { add_section(edit out, "RENAMING HABITS", [habit_lines]) }
  add_section(edit out, "STILL TOGETHER UNDER DIFFERENT NAMES", guess_entries(files, found))
  add_section(
    edit out,
    "ALREADY MORE THAN ONE OF A KIND AND LANGUAGE",
    doubled_entries(files, found),
  )
  out
}
