// Finds the recordings that could earn so many points, without going through them all.

// The recordings that a clue is true of, in rising order, and the most that it adds to any of them.
pub data Lookup { holders: [Size], points: Size }

pub fn is_among(recording: Size, rising: [Size]) -> Bool {
  claim if result { rising.has(recording) }
  claim if rising.is_sorted() and rising.has(recording) { result }

  rising.get(rising.partition_point(other => other < recording)) == recording
}

// Both lists are in rising order. Walking the longer is quicker than searching it, unless it's much
// longer.
pub fn in_both(few: [Size], many: [Size]) -> List<Size> {
  claim every recording in result { few.has(recording) and many.has(recording) }
  claim if few.is_sorted() and many.is_sorted() {
    result.is_sorted()
      and every recording in few { result.has(recording) or not many.has(recording) }
  }

  if many.size > 32 * few.size { return few.filter(recording => is_among(recording, many)) }
  var found = List<Size>(), at = 0
  for done, recording in few {
    invariant if few.is_sorted() and many.is_sorted() {
      found.is_sorted()
        and (every earlier in few[..done] { found.has(earlier) or not many.has(earlier) })
        and (at == 0 or (done > 0 and many[at - 1] < few[done - 1]))
    }

    while at < many.size and many[at] < recording { at += 1 }

    if many.get(at) == recording { found.push(recording) }
  }

  found
}

// A recording, and the most that the clues add to it.
pub data Ceiling { recording: Size, points: Int }

pub spec fn worth(lookups: [Lookup], recording: Size) -> Int {
  lookups.sum(lookup => if lookup.holders.has(recording) { lookup.points } else { 0 })
}

pub spec fn allows(ceilings: [Ceiling], recording: Size, points: Int) -> Bool {
  any one in ceilings { one.recording == recording and one.points >= points }
}

pub spec fn are_rising(lookups: [Lookup]) -> Bool {
  every lookup in lookups { lookup.holders.is_sorted() }
}

// Returns at least the recordings whose clues add up to `need`, some of them more than once. The
// longest lists aren't gone through, as long as all of those together fall short.
pub fn reaching(lookups: [Lookup], need: Int) -> List<Ceiling> {
  require need > 0
  claim every recording: Size {
    if are_rising(lookups) and worth(lookups, recording) >= need {
      allows(result, recording, worth(lookups, recording))
    }
  }

  var found = List<Size>(), left_out = 0
  longest_first = lookups.sorted_by(lookup => -lookup.holders.size)
  for at, lookup in longest_first {
    invariant 0 <= left_out < need
    invariant every recording: Size {
      found.has(recording) or worth(longest_first[..at], recording) <= left_out
    }

    if left_out + lookup.points < need {
      left_out += lookup.points
    } else {
      found.extend(lookup.holders)
    }
  }

  found.map(recording => Ceiling {
    recording,
    points: lookups.sum(lookup => if is_among(recording, lookup.holders) {
      lookup.points
    } else {
      0
    }),
  })
}
