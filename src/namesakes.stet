// Says whether a recording has a name. Which names are worth asking about, and which of their
// recordings count, is each caller's own rule.
import ./catalog { Catalog }
import ./comparisons { Comparison, compare }
import ./fragments { Fragment }
import ./names { Overlap, overlap_of }

spec fn is_same(names: Comparison) -> Bool {
  names.shared.size > 0 and names.missing.size == 0 and names.extra.size == 0
}

pub spec fn is_titled(recording: Size, name: [Fragment], recordings: Catalog) -> Bool {
  recordings.titles.get(recording) is some(title)
    and compare(name, title) returns _
    and is_same(compare(name, title))
}

pub fn overlap_with(recording: Size, name: [Fragment], recordings: Catalog) -> Overlap? {
  claim (result == :same) == is_titled(recording, name, recordings)

  overlap_of(compare(name, recordings.titles[recording]))
}

// The recording has all of the name's fragments, and no other of its own.
pub fn has_very_name(recording: Size, name: [Fragment], recordings: Catalog) -> Bool {
  claim result == is_titled(recording, name, recordings)

  overlap_with(recording, name, recordings) == :same
}
