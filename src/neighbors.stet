// Recordings that lay side by side tend to be moved together.
import ./archive { Archive, Companion }
import ./catalog { Catalog }
import ./evidence { Evidence, sum_of }
import ./lookups { Lookup, are_rising, worth }
import ./splitting { fragments_of }
import ./verdicts { Pair }

// An orphan's recording has been renamed or moved, so a neighbor that stayed says less about it.
const moved_points = 10
const stayed_points = 5

data Anchor { order: Text, pair: Pair }

// The paired companions of each folder, in order of name.
pub type Neighborhood { by_folder: Map<Text, List<Anchor>> }

// Sorts as people do, with 9 before 10. Siblings have the same key.
fn order_of(companion: Companion) -> Text {
  keys = fragments_of(companion.label.name.untagged).map(fragment => {
    if fragment.sort is :number | :year {
      "{fragment.key.size.zero_pad(3)}{fragment.key}"
    } else {
      fragment.key
    }
  })

  keys.join(" ")
}

pub fn Neighborhood.new(files: Archive, known: [Pair]) -> Neighborhood {
  var by_folder = Map<Text, List<Anchor>>()
  for pair in known {
    file = files.companions[pair.companion]
    by_folder.get_or_insert(file.at.folder, []).push(Anchor { order: order_of(file), pair })
  }

  for _, edit anchors in by_folder { anchors.sort_by(anchor => anchor.order[..]) }
  Neighborhood { by_folder }
}

// Returns the nearest pair on each side. A companion and its siblings can't vouch for themselves.
pub fn Neighborhood.around(self, companion: Companion) -> List<Pair> {
  anchors = @by_folder.get(companion.at.folder) else return []
  order = order_of(companion)
  var found = List<Pair>()
  if anchors[..anchors.partition_point(anchor => anchor.order < order)].last() is some(before) {
    found.push(before.pair)
  }

  if anchors.get(anchors.partition_point(anchor => anchor.order <= order)) is some(after) {
    found.push(after.pair)
  }

  found
}

pub fn vouches_for(files: Archive, neighbor: Pair, recording: Size) -> Bool {
  neighbor.recording != recording
    and files.recordings[neighbor.recording].at.folder == files.recordings[recording].at.folder
}

fn points_of(files: Archive, neighbor: Pair) -> Size {
  stayed =
    files.companions[neighbor.companion].at.folder == files.recordings[neighbor.recording].at.folder
  if stayed { stayed_points } else { moved_points }
}

spec fn most_from(neighbor: Pair, folder: Text, files: Archive) -> Int {
  from = files.companions.get(neighbor.companion) else return 0
  to = files.recordings.get(neighbor.recording) else return 0
  if to.at.folder != folder { return 0 }
  if from.at.folder == folder { stayed_points } else { moved_points }
}

// The most that the neighbors add to a recording in this folder.
pub spec fn most_in(folder: Text, files: Archive, around: [Pair]) -> Int {
  around.sum(neighbor => most_from(neighbor, folder, files))
}

// Returns the recordings that each neighbor may vouch for.
pub fn lookups(files: Archive, recordings: Catalog, around: [Pair]) -> List<Lookup> {
  claim are_rising(result)
  claim every recording, file in files.recordings {
    if recordings.has_folder(recording, file.at.folder) {
      most_in(file.at.folder, files, around) <= worth(result, recording)
    }
  }

  around.map(neighbor => Lookup {
    holders: recordings.in_folder(files.recordings[neighbor.recording].at.folder),
    points: points_of(files, neighbor),
  })
}

pub fn weigh(files: Archive, around: [Pair], recording: Size) -> List<Evidence> {
  claim if files.recordings.get(recording) is some(file) {
    sum_of(result) <= most_in(file.at.folder, files, around)
  }

  around.filter(neighbor => vouches_for(files, neighbor, recording)).map(neighbor => {
    from = files.companions[neighbor.companion].at
    to = files.recordings[neighbor.recording].at
    Evidence {
      points: points_of(files, neighbor),
      text: "the neighbor {from.name} goes with {to.name}, in this recording's folder",
      cites: neighbor,
    }
  })
}
