// Finds the recordings that could earn so many points, without going through them all.

// The recordings that a clue is true of, in rising order, and the most that it adds to any of them.
pub data Lookup { holders: [Size], points: Size }

pub fn is_among(recording: Size, rising: [Size]) -> Bool {
  rising.get(rising.partition_point(other => other < recording)) == recording
}

// Both lists are in rising order. Walking the longer is quicker than searching it, unless it's much
// longer.
pub fn in_both(few: [Size], many: [Size]) -> List<Size> {
  if many.size > 32 * few.size { return few.filter(recording => is_among(recording, many)) }
  var found = List<Size>(), at = 0
  for recording in few {
    while at < many.size and many[at] < recording { at += 1 }
    if many.get(at) == recording { found.push(recording) }
  }

  found
}

// A recording, and the most that the clues add to it.
pub data Ceiling { recording: Size, points: Int }

// Returns at least the recordings whose clues add up to `need`, some of them more than once. The
// longest lists aren't gone through, as long as all of those together fall short.
pub fn reaching(lookups: [Lookup], need: Int) -> List<Ceiling> {
  require need > 0

  var found = List<Size>(), left_out = 0
  for lookup in lookups.sorted_by(lookup => -lookup.holders.size) {
    if left_out + lookup.points < need {
      left_out += lookup.points
    } else {
      found.extend(lookup.holders)
    }
  }

  found.map(recording => Ceiling {
    recording,
    points: lookups.sum(lookup => if is_among(recording, lookup.holders) {
      lookup.points
    } else {
      0
    }),
  })
}
