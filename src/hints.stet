// Finds the obvious place to look for the recording of a companion that nothing fits. A hint is
// only a remark, and changes no verdict.
import system
import ./archive { Archive, Companion }
import ./catalog { Catalog }
import ./comparisons { compare }
import ./fragments { Fragment, has_word }
import ./names { old_names }
import ./namesakes { has_very_name, is_titled }
import ./verdicts { Pair, Place, Slot, Verdict }

// Each of these recordings is free.
pub type Hint =
  | beside(Size)                         // The companion's pair with this one was set aside.
  | namesakes(first: Size, count: Size)  // These have its very name. The first is by byte order.

// The companion's name has a word of its own, and the recording has that very name and is free.
spec fn is_free_namesake(
  recording: Size,
  companion: Companion,
  intact: [Pair],
  files: Archive,
  recordings: Catalog,
) -> Bool {
  old_names(companion) returns _
    and old_names(companion).first() is some(own)
    and (any fragment in own.fragments { fragment.sort is :word })
    and (any name in old_names(companion) {
      name.source is not :stated and is_titled(recording, name.fragments, recordings)
    })
    and not files.fills(intact, Place { recording, slot: companion.label.slot })
}

// Rule 10, over every recording in the archive that isn't a link.
pub spec fn leave_none_out(
  hints: Map<Size, Hint>,
  verdicts: [Verdict],
  intact: [Pair],
  files: Archive,
  recordings: Catalog,
) -> Bool {
  every companion, verdict in verdicts {
    every recording, file in files.recordings {
      if verdict is :unmatched
          and not file.is_link
          and files.companions.get(companion) is some(orphan)
          and is_free_namesake(recording, orphan, intact, files, recordings) {
        hints.has(companion)
      }
    }
  }
}

// A companion's name, with and without its tags, and the slot that it needs.
data Wanted { names: List<List<Fragment>>, slot: Slot }

spec fn Wanted.is_met_by(self, recording: Size, recordings: Catalog, filled: Set<Place>) -> Bool {
  not filled.has(Place { recording, slot: @slot })
    and any name in @names { is_titled(recording, name, recordings) }
}

// Returns none if the name has no word of its own.
fn wanted_by(companion: Companion) -> Wanted? {
  known = old_names(companion)
  if not has_word(known[0].fragments) { return none }
  Wanted {
    names: known.filter(name => name.source is not :stated).map(name => name.fragments),
    slot: companion.label.slot,
  }
}

// A hint changes no verdict, so a crowd of them counts, and so does one that a size rules out.
fn free_namesakes(wanted: Wanted, recordings: Catalog, filled: Set<Place>) -> Set<Size> {
  claim every recording: Size {
    if recordings.has_title(recording) and wanted.is_met_by(recording, recordings, filled) {
      result.has(recording)
    }
  }

  // A title of the very name has each of its fragments, so the catalog can't miss it.
  prove every name in wanted.names {
    every recording, title in recordings.titles {
      if is_titled(recording, name, recordings) {
        name.size > 0 and every fragment in name { title.has(fragment) }
      }
    }
  } by {
    prove name.count_of(compare(name, title).shared[0]) > 0
    prove every fragment in name { compare(name, title).shared.has(fragment) } by {
      prove name.count_of(fragment) > 0
    }
  }

  Set.of(wanted.names.flat_map(name => recordings.with_all(name).filter(recording => {
    not filled.has(Place { recording, slot: wanted.slot })
      and has_very_name(recording, name, recordings)
  })))
}

fn hint_of(namesakes: [Size], files: Archive) -> Hint? {
  first =
    try namesakes.min_by(recording => system.raw_name_bytes(files.recordings[recording].at.path()))
  :namesakes(first, namesakes.size)
}

// Returns a hint for each unmatched companion that has a place to look.
pub fn find(
  files: Archive,
  recordings: Catalog,
  verdicts: [Verdict],
  intact: [Pair],
  set_aside: [Pair],
) -> Map<Size, Hint> {
  proved require recordings.covers(files.recordings)
  claim leave_none_out(result, verdicts, intact, files, recordings)

  filled = files.places_of(intact)
  beside = Map.of(
    set_aside.filter(pair => not filled.has(files.place_of(pair))),
    pair => (pair.companion, pair.recording),
  )

  // Thousands of companions may have the name of thousands of recordings, so it's looked up once.
  var found = Map<Size, Hint>(), by_name = Map<Wanted, Hint?>()
  for companion, verdict in verdicts {
    invariant leave_none_out(found, verdicts[..companion], intact, files, recordings)
    invariant every wanted, hint in by_name {
      every recording: Size {
        if recordings.has_title(recording) and wanted.is_met_by(recording, recordings, filled) {
          hint is not none
        }
      }
    }

    if verdict is not :unmatched { continue }
    if beside.get(companion) is some(recording) {
      found[companion] = :beside(recording)
      continue
    }

    wanted = wanted_by(files.companions[companion]) else continue
    if not by_name.has(wanted) {
      by_name[wanted] = hint_of(free_namesakes(wanted, recordings, filled).keys(), files)
    }

    if by_name[wanted] is some(hint) { found[companion] = hint }
  }

  found
}
