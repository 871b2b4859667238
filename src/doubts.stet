// Sets aside the guessed pairs that would hide a free recording of the companion's very name.
import ./archive { Archive }
import ./catalog { Catalog }
import ./evidence { crowd }
import ./fragments { compare, has_word }
import ./names { overlap_of }
import ./orphans { Orphan, sibling_key }
import ./verdicts { Pair, Place, Slot }

// Returns the recordings that have the orphan's very name, or the very file name that it gives.
fn very_namesakes(orphan: Orphan, recordings: Catalog) -> List<Size> {
  var found = List<Size>()
  for name in orphan.old_names {
    // Neither a tag nor the folder's name is a word of the companion's own.
    own = if name.source is :stated { name.fragments[..] } else { orphan.own_name() }
    if not has_word(own) { continue }
    holders = recordings.with_all(name.fragments)
    if holders.size > crowd { continue }
    found.extend(
      holders.filter(
        recording => overlap_of(compare(name.fragments, recordings.titles[recording])) == :same
      )
    )
  }

  found
}

// A guessed pair that's set aside if it, or a sibling's, has a rival with room for all the `slots`.
data Doubt { pair: Pair, siblings: (Text, Text), slots: List<Slot>, rivals: List<Size> }

// Returns none if the guessed recording has the exact size, or such a very name itself.
fn doubt_of(files: Archive, recordings: Catalog, orphan: Orphan, pair: Pair) -> Doubt? {
  namesakes = very_namesakes(orphan, recordings)
  if namesakes.has(pair.recording) or orphan.is_exact_size(files.recordings[pair.recording]) {
    return none
  }

  companion = files.companions[pair.companion]
  rivals = namesakes.filter(recording => {
    file = files.recordings[recording]
    file.at.folder != companion.at.folder
      and file.size is some(bytes)
      and not orphan.rules_out(bytes)
  })

  slots = orphan.sibling_slots + [companion.label.slot]
  Doubt { pair, siblings: sibling_key(companion), slots, rivals }
}

fn Doubt.has_free_rival(self, filled: Set<Place>) -> Bool {
  @rivals.any(recording => not @slots.any(slot => filled.has(Place { recording, slot })))
}

// One recording that was renamed in some way could be chance, so a run takes two.
pub fn is_run(pairs: [Pair]) -> Bool { pairs.any(pair => pair.recording != pairs[0].recording) }

// Returns the guesses that can't stand. A guess that stands takes up room, which may clear another
// of doubt. But one that's in doubt takes up none, so two wrong guesses can't shield each other.
pub fn set_aside(
  files: Archive,
  recordings: Catalog,
  orphans: [Orphan],
  same_name: [Pair],
  guessed: [Pair],
  take runs: List<List<Pair>>,
) -> List<Pair> {
  var filled = Set.of(same_name.map(pair => files.place_of(pair))), open = List<Doubt>()
  by_companion = Map.of(guessed, pair => (pair.companion, pair))
  for orphan in orphans {
    pair = by_companion.get(orphan.companion) else continue
    match doubt_of(files, recordings, orphan, pair) {
      some(doubt) => open.push(doubt)
      none => { filled.add(files.place_of(pair)) }
    }
  }

  loop {
    doubted =
      Set.of(open.filter(doubt => doubt.has_free_rival(filled)).map(doubt => doubt.siblings))

    // A pair that's set aside can't vouch for the rest of its run.
    runs.retain(run => {
      trusted = run.filter(pair => not doubted.has(sibling_key(files.companions[pair.companion])))
      not is_run(trusted)
    })

    unvouched = Set.of(runs.flat_map(run => run))
    cleared = Set.of(open.filter_map(doubt => {
      if doubted.has(doubt.siblings) or unvouched.has(doubt.pair) { none } else { doubt.pair }
    }))

    if cleared.is_empty() { return open.map(doubt => doubt.pair) }
    for pair in cleared { filled.add(files.place_of(pair)) }
    open.retain(doubt => not cleared.has(doubt.pair))
  }
}
