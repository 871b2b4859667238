// What the survey knows about the files in the tree.
import ./clues { Clues }
import ./labels { CompanionLabel, label_of }
import ./locations { Location }
import ./recording_names { RecordingNames }
import ./recordings { Recording }
import ./verdicts { Pair, Place, Slot }

pub data Companion {
  at: Location,
  label: CompanionLabel,
  clues: Clues,
  is_link: Bool = false,
  is_brought: Bool = false,  // by an apply, and not taken back
}

// The language that notes give is their recording's, so only a transcript takes it as its own.
pub fn Companion.new(at: Location, clues: Clues, recording_names: RecordingNames) -> Companion {
  var label = label_of(at.folder, at.name, recording_names)
  if label.slot is Slot { kind: :transcript, language: none } {
    label.slot.language = clues.language
  }

  Companion { at, label, clues }
}

pub data Problem { path: Text, reason: Text }

pub data Archive {
  recordings: List<Recording> = [],
  companions: List<Companion> = [],
  problems: List<Problem> = [],
}

pub fn Archive.place_of(self, pair: Pair) -> Place {
  Place { recording: pair.recording, slot: @companions[pair.companion].label.slot }
}

pub spec fn Archive.slot_of(self, companion: Int) -> Slot? {
  @companions.get(companion)?.label.slot
}

pub spec fn Archive.folder_of(self, companion: Int) -> Text? {
  @companions.get(companion)?.at.folder
}

// Both pairs give one recording a companion of the same kind and language.
pub spec fn Archive.clash(self, a: Pair, b: Pair) -> Bool {
  a.recording == b.recording and @slot_of(a.companion) == @slot_of(b.companion)
}

pub spec fn Archive.puts(self, pair: Pair, place: Place) -> Bool {
  pair.recording == place.recording and @slot_of(pair.companion) == place.slot
}

pub spec fn Archive.fills(self, pairs: [Pair], place: Place) -> Bool {
  any pair in pairs { @puts(pair, place) }
}

pub spec fn Archive.are_places_of(self, places: Set<Place>, pairs: [Pair]) -> Bool {
  every place: Place { places.has(place) == @fills(pairs, place) }
}

pub fn Archive.places_of(self, pairs: [Pair]) -> Set<Place> {
  claim @are_places_of(result, pairs)

  Set.of(pairs.map(pair => @place_of(pair)))
}
