// Finds the pairs that are still together, though the recording was renamed where it lay.
import ./archive { Archive }
import ./catalog { Catalog }
import ./doubts { is_run }
import ./fragments { Fragment, compare, keys_of }
import ./names { OldName, overlap_of }
import ./orphans { Orphan, sibling_key }
import ./verdicts { Pair, Place }

pub table Ground | text: Str {
  size           | "no other recording has the exact size that's mentioned"
  name           | "the recording's name has all of the old name"
  alone          | "it's the only recording in the folder"
  run            | "their numbers agree, and others in the folder were renamed the same way"
}

pub data Renamed { pair: Pair, ground: Ground }

data Search {
  files: read Archive,
  recordings: read Catalog,
  // A recording with a companion of its own name has probably kept that name.
  unchanged: Set<Size>,
}

fn only(recordings: [Size]) -> Size? {
  if recordings is [one] { one } else { none }
}

fn Search.folder(self, orphan: Orphan) -> Str { @files.companions[orphan.companion].at.folder }

fn Search.may_be_beside(self, orphan: Orphan, recording: Size) -> Bool {
  file = @files.recordings[recording]
  file.at.folder == @folder(orphan) and file.size is some(bytes) and not orphan.rules_out(bytes)
}

fn Search.by_size(self, orphan: Orphan) -> Size? {
  exact = orphan.sizes.flat_map(size => size.bands.filter(band => band.agreement is :exact))
  recording = try only(Set.of(exact.flat_map(band => copy @recordings.with_size(band))).keys())
  if @may_be_beside(orphan, recording) { recording } else { none }
}

// "Duga 1998" may be "Duga" renamed, but "Duga 2" is likelier to be its sequel.
fn Search.bears_name(self, name: OldName, recording: Size) -> Bool {
  match overlap_of(compare(name.fragments, @recordings.titles[recording])) {
    some(:same) => true
    some(:extended) => not @unchanged.has(recording)
    some(:numbered) | some(:shortened) | none => false
  }
}

fn Search.namesakes_beside(self, orphan: Orphan) -> List<Size> {
  var found = Set<Size>()
  for name in orphan.old_names {
    if name.source is not :stem | :stated { continue }
    for recording in @recordings.with_all(name.fragments) {
      if @may_be_beside(orphan, recording) and @bears_name(name, recording) { found.add(recording) }
    }
  }

  found.keys()
}

fn Search.partner(self, orphan: Orphan) -> (Size, Ground)? {
  if @by_size(orphan) is some(recording) { return (recording, :size) }
  if only(@namesakes_beside(orphan)) is some(recording) { return (recording, :name) }
  lone = try only(@recordings.in_folder(@folder(orphan)))
  if orphan.own_name().is_empty() and @may_be_beside(orphan, lone) { (lone, :alone) } else { none }
}

// The numbers, dates and sides in a name.
fn numbering(name: [Fragment]) -> Text {
  keys_of(name.filter(fragment => fragment.sort.tells_apart))
}

// Finds runs such as "sj 1" and "sj 2" beside "Sunjata 1" and "Sunjata 2". One such pair could be
// chance, so it takes two with the same change of words.
fn Search.runs(self, orphans: [Orphan], spoken_for: Set<Size>) -> List<List<Pair>> {
  var numbered = Map<(Text, Text), List<Size>>()
  for recording, title in @recordings.titles {
    if spoken_for.has(recording) { continue }
    numbered.get_or_insert((@files.recordings[recording].at.folder, numbering(title.own)), [])
      .push(recording)
  }

  var by_change = Map<(Text, Text, Text), List<Pair>>()
  for (folder, numbers), group in orphans.group_by(
    orphan => (copy @folder(orphan), numbering(orphan.own_name()))
  ) {
    recording = only(numbered.get((folder, numbers)) else []) else continue
    siblings = Set.of(group.map(orphan => sibling_key(@files.companions[orphan.companion])))
    if numbers.is_empty()
        or siblings.size > 1
        or not group.all(orphan => @may_be_beside(orphan, recording)) {
      continue
    }

    // If the old name lives on elsewhere, the recording was moved and this one is a stranger.
    name = group[0].own_name()
    if @recordings.with_all(name).any(other => not spoken_for.has(other)) { continue }
    change = compare(name, @recordings.titles[recording])
    by_change.get_or_insert((folder, keys_of(change.missing), keys_of(change.extra)), [])
      .append(group.map(orphan => Pair { companion: orphan.companion, recording }))
  }

  by_change.values().filter(pairs => is_run(pairs))
}

pub data Findings { intact: List<Renamed>, set_aside: List<Pair> }

// These pairs are inferred, so none is made for a place that's filled or that two companions want.
pub fn find(files: Archive, recordings: Catalog, same_name: [Pair], orphans: [Orphan]) -> Findings {
  search = Search { files, recordings, unchanged: Set.of(same_name.map(pair => pair.recording)) }
  var found = List<Renamed>(), left = List<Orphan>(), spoken_for = copy search.unchanged
  for orphan in orphans {
    if search.partner(orphan) is some((recording, ground)) {
      found.push(Renamed { pair: Pair { companion: orphan.companion, recording }, ground })
      spoken_for.add(recording)
    } else {
      left.push(orphan)
    }
  }

  runs = search.runs(left, spoken_for)
  found.append(runs.flat_map(run => run.map(pair => Renamed { pair, ground: :run })))
  var wanted = Map<Place, Int>()
  for pair in same_name { wanted.increment(files.place_of(pair)) }
  for one in found { wanted.increment(files.place_of(one.pair)) }
  found.retain(one => wanted[files.place_of(one.pair)] == 1)

  set_aside =
    doubts.set_aside(files, recordings, orphans, same_name, found.map(one => one.pair), runs)
  dropped = Set.of(set_aside)
  Findings { intact: found.filter(one => not dropped.has(one.pair)), set_aside }
}
