// Finds the obvious place to look for the recording of a companion that nothing fits. A hint is
// only a remark, and changes no verdict.
import system
import ./archive { Archive, Companion }
import ./catalog { Catalog }
import ./fragments { Fragment, compare, has_word }
import ./names { old_names, overlap_of }
import ./verdicts { Pair, Place, Slot, Verdict }

// Each of these recordings is free.
pub type Hint =
  | beside(Size)                         // The companion's pair with this one was set aside.
  | namesakes(first: Size, count: Size)  // These have its very name. The first is by byte order.

// A companion's name, with and without its tags, and the slot that it needs.
data Wanted { names: List<List<Fragment>>, slot: Slot }

// Returns none if the name has no word of its own.
fn wanted_by(companion: Companion) -> Wanted? {
  known = old_names(companion)
  if not has_word(known[0].fragments) { return none }
  Wanted {
    names: known.filter(name => name.source is not :stated).map(name => name.fragments),
    slot: companion.label.slot,
  }
}

fn free_namesakes(wanted: Wanted, recordings: Catalog, filled: Set<Place>) -> Set<Size> {
  Set.of(wanted.names.flat_map(name => recordings.with_all(name).filter(recording => {
    not filled.has(Place { recording, slot: wanted.slot })
      and overlap_of(compare(name, recordings.titles[recording])) == :same
  })))
}

fn hint_of(namesakes: [Size], files: Archive) -> Hint? {
  first =
    try namesakes.min_by(recording => system.raw_name_bytes(files.recordings[recording].at.path()))
  :namesakes(first, namesakes.size)
}

// Returns a hint for each unmatched companion that has a place to look.
pub fn find(
  files: Archive,
  recordings: Catalog,
  verdicts: [Verdict],
  intact: [Pair],
  set_aside: [Pair],
) -> Map<Size, Hint> {
  filled = files.places_of(intact)
  beside = Map.of(
    set_aside.filter(pair => not filled.has(files.place_of(pair))),
    pair => (pair.companion, pair.recording),
  )

  // Thousands of companions may have the name of thousands of recordings, so it's looked up once.
  var found = Map<Size, Hint>(), by_name = Map<Wanted, Hint?>()
  for companion, verdict in verdicts {
    if verdict is not :unmatched { continue }
    if beside.get(companion) is some(recording) {
      found[companion] = :beside(recording)
      continue
    }

    wanted = wanted_by(files.companions[companion]) else continue
    if not by_name.has(wanted) {
      by_name[wanted] = hint_of(free_namesakes(wanted, recordings, filled).keys(), files)
    }

    if by_name[wanted] is some(hint) { found[companion] = hint }
  }

  found
}
