// Writes the survey out for a person to read.
import system
import ./archive { Archive }
import ./survey { Survey }
import ./verdicts { Place, Slot }

// Escapes whatever could disturb a terminal or forge a line, and keeps different names different.
pub fn printable(text: Str) -> Text {
  var shown = ""
  for char in text.chars {
    if char == '\\' {
      shown.add("\\\\")
    } else if char.is_unsafe_to_print() or char is '\t' | '\n' or system.has_escapes("{char}") {
      for byte in system.raw_name_bytes("{char}") { shown.add("\\x{Int(byte).hex(2)}") }
    } else {
      shown.push_char(char)
    }
  }

  shown
}

fn slot_text(slot: Slot) -> Text {
  if slot.language is some(code) { "{slot.kind.name}, {code}" } else { slot.kind.name }
}

fn companion_text(files: Archive, companion: Size) -> Text {
  file = files.companions[companion]
  "{file.at.path()} ({slot_text(file.label.slot)})"
}

// The lines about one matter.
type Entry = List<Text>

fn doubled_entries(files: Archive, found: Survey) -> List<Entry> {
  by_place = found.intact.group_by(pair => {
    Place { recording: pair.recording, slot: files.companions[pair.companion].label.slot }
  })

  by_place.filter_map((place, sharing) => {
    if sharing.size < 2 { return none }
    var entry: Entry = [files.recordings[place.recording].at.path()]
    for pair in sharing { entry.push("  has {companion_text(files, pair.companion)}") }
    entry
  })
}

fn add_section(edit out: Text, title: Str, entries: [Entry]) {
  if entries.is_empty() { return }
  out.add("\n{title} ({entries.size})\n")
  for index, entry in entries {
    if index > 0 and (entry.size > 1 or entries[index - 1].size > 1) { out.add("\n") }
    for line in entry { out.add("  {printable(line)}\n") }
  }
}

fn summary(files: Archive, found: Survey) -> Text {
  recordings = files.recordings.size.with_noun("recording", "recordings")
  companions = files.companions.size.with_noun("companion", "companions")
  intact = found.verdicts.count(verdict => verdict is :intact)
  "{recordings} and {companions}: {intact} still together, {found.verdicts.size - intact} orphaned.\n"
}

pub fn render(files: Archive, found: Survey) -> Text {
  var unmatched = List<Entry>()
  for companion, verdict in found.verdicts {
    if verdict is not :intact { unmatched.push([companion_text(files, companion)]) }
  }

  var out = summary(files, found)
  add_section(
    edit out,
    "COULD NOT BE READ, SO THIS SURVEY IS INCOMPLETE",
    files.problems.map(problem => ["{problem.path}: {problem.reason}"]),
  )
  add_section(edit out, "NO RECORDING FOUND", unmatched)
  add_section(
    edit out,
    "ALREADY MORE THAN ONE OF A KIND AND LANGUAGE",
    doubled_entries(files, found),
  )
  out
}
