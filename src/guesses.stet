// Finds the pairs that are still together, though the recording was renamed where it lay. In the
// code, a guess is always such a pair.
import ./archive { Archive }
import ./catalog { Catalog }
import ./comparisons { compare }
import ./doubts { are_runs, has_cause, hides_nothing, is_run }
import ./fragments { Fragment, keys_of }
import ./names { OldName }
import ./namesakes { overlap_with }
import ./orphans { Orphan, sibling_key }
import ./verdicts { Pair, Place }

pub table Ground | text: Str {
  size           | "no other recording has the exact size that's mentioned"
  name           | "the recording's name has all of the old name"
  alone          | "it's the only recording in the folder"
  run            | "their numbers agree, and others in the folder were renamed the same way"
}

pub data Guess { pair: Pair, ground: Ground }

data Search {
  files: read Archive,
  recordings: read Catalog,
  // A recording with a companion of its own name has probably kept that name.
  unchanged: Set<Size>,
}

// Returns the recordings of these pairs, leaving out a pair whose companion an apply brought. That
// one was named after its recording, so it's no sign of what the recording used to be called.
pub fn vouched_for(pairs: [Pair], files: Archive) -> Set<Size> {
  by_hand = pairs.filter(pair => not files.companions[pair.companion].is_brought)
  Set.of(by_hand.map(pair => pair.recording))
}

fn only(recordings: [Size]) -> Size? {
  claim if result is some(one) {
    recordings.has(one) and every other in recordings { other == one }
  }

  if recordings is [one] { one } else { none }
}

fn Search.folder(self, orphan: Orphan) -> Str { @files.companions[orphan.companion].at.folder }

// The recording is in the orphan's folder, isn't a link, and isn't ruled out by a size.
pub spec fn lies_beside(recording: Size, orphan: Orphan, files: Archive) -> Bool {
  files.recordings.get(recording) is some(file)
    and file.at.folder == files.folder_of(orphan.companion)
    and file.size is some(bytes)
    and orphan.allows(bytes)
}

// No other recording meets the ground as well, so a guess by size or by being alone hides no tie.
spec fn is_sole(ground: Ground, recording: Size, orphan: Orphan, files: Archive) -> Bool {
  every other, file in files.recordings {
    if file.size is some(bytes) {
      match ground {
        :size => other == recording or not orphan.gives_exactly(bytes)
        :alone => other == recording or file.at.folder != files.folder_of(orphan.companion)
        :name | :run => true
      }
    }
  }
}

pub spec fn is_grounded(guess: Guess, orphans: [Orphan], files: Archive) -> Bool {
  any orphan in orphans {
    orphan.companion == guess.pair.companion
      and lies_beside(guess.pair.recording, orphan, files)
      and is_sole(guess.ground, guess.pair.recording, orphan, files)
  }
}

fn Search.may_be_beside(self, orphan: Orphan, recording: Size) -> Bool {
  claim result == lies_beside(recording, orphan, @files)

  file = @files.recordings[recording]
  file.at.folder == @folder(orphan) and file.size is some(bytes) and not orphan.rules_out(bytes)
}

fn Search.by_size(self, orphan: Orphan) -> Size? {
  proved require @recordings.covers(@files.recordings)
  claim if result is some(recording) {
    lies_beside(recording, orphan, @files) and is_sole(:size, recording, orphan, @files)
  }

  exact = orphan.sizes.flat_map(size => size.bands.filter(band => band.agreement is :exact))
  holders = Set.of(exact.flat_map(band => copy @recordings.with_size(band)))
  prove every other, file in @files.recordings {
    if file.size is some(bytes) and orphan.gives_exactly(bytes) { holders.has(other) }
  } by {
    prove any band in exact { band.has(file.size else 0) }
  }

  recording = try only(holders.keys())
  if @may_be_beside(orphan, recording) { recording } else { none }
}

// Within one folder, any very name will do, even one with no word. So may a longer one: "Duga 1998"
// may be "Duga" renamed, but "Duga 2" is likelier to be its sequel.
fn Search.bears_name(self, name: OldName, recording: Size) -> Bool {
  match overlap_with(recording, name.fragments, @recordings) {
    some(:same) => true
    some(:extended) => not @unchanged.has(recording)
    some(:numbered) | some(:shortened) | none => false
  }
}

fn Search.namesakes_beside(self, orphan: Orphan) -> List<Size> {
  claim every recording in result { lies_beside(recording, orphan, @files) }

  var found = Set<Size>()
  for name in orphan.old_names {
    invariant every one in found { lies_beside(one, orphan, @files) }

    if name.source is not :stem | :stated { continue }
    for recording in @recordings.with_all(name.fragments) {
      if @may_be_beside(orphan, recording) and @bears_name(name, recording) { found.add(recording) }
    }
  }

  found.keys()
}

fn Search.partner(self, orphan: Orphan) -> (Size, Ground)? {
  proved require @recordings.covers(@files.recordings)
  claim if result is some((recording, ground)) {
    lies_beside(recording, orphan, @files) and is_sole(ground, recording, orphan, @files)
  }

  if @by_size(orphan) is some(recording) { return (recording, :size) }
  if only(@namesakes_beside(orphan)) is some(recording) { return (recording, :name) }
  lone = try only(@recordings.in_folder(@folder(orphan)))
  if orphan.own_name().is_empty() and @may_be_beside(orphan, lone) { (lone, :alone) } else { none }
}

// The numbers, dates and sides in a name.
fn numbering(name: [Fragment]) -> Text {
  keys_of(name.filter(fragment => fragment.sort.tells_apart))
}

// A folder, and the numbering of some names in it.
type Spot = (Text, Text)

// A folder, and the words that its recordings lost and gained.
type Change = (Text, Text, Text)

fn Search.numbered(self, spoken_for: Set<Size>) -> Map<Spot, List<Size>> {
  var found = Map<Spot, List<Size>>()
  for recording, title in @recordings.titles {
    if spoken_for.has(recording) { continue }
    found.get_or_insert((@files.recordings[recording].at.folder, numbering(title.own)), [])
      .push(recording)
  }

  found
}

// Returns how the recording was renamed, if it may be that of these orphans, which share a number.
fn Search.change_of(self, group: [Orphan], recording: Size) -> Change? {
  claim if result is some(change) {
    every orphan in group {
      lies_beside(recording, orphan, @files) and change.0 == @files.folder_of(orphan.companion)
    }
  }

  siblings = Set.of(group.map(orphan => sibling_key(@files.companions[orphan.companion])))
  if siblings.size > 1 or not group.all(orphan => @may_be_beside(orphan, recording)) { return none }
  change = compare(group[0].own_name(), @recordings.titles[recording])
  (@folder(group[0]), keys_of(change.missing), keys_of(change.extra))
}

// The pair is of an orphan at some spot, and the first recording at that spot.
spec fn is_from_spot(
  pair: Pair,
  groups: Map<Spot, List<Orphan>>,
  numbered: Map<Spot, List<Size>>,
  files: Archive,
) -> Bool {
  any spot, group in groups {
    numbered.get(spot) is some(recordings)
      and recordings.first() == pair.recording
      and any orphan in group {
        orphan.companion == pair.companion and lies_beside(pair.recording, orphan, files)
      }
  }
}

// The pairs in `broken_up` would have been in a run, but for an old name that lives on elsewhere.
data Runs { whole: List<List<Pair>>, broken_up: List<Pair> }

// Finds runs such as "sj 1" and "sj 2" beside "Sunjata 1" and "Sunjata 2". One such pair could be
// chance, so it takes two with the same change of words.
fn Search.runs(self, orphans: [Orphan], spoken_for: Set<Size>) -> Runs {
  proved require orphans.all_distinct(orphan => orphan.companion)
  claim are_runs(result.whole, @files)
  claim every run in result.whole {
    every pair in run { is_grounded(Guess { pair, ground: :run }, orphans, @files) }
  }

  claim every one in result.whole {
    every another in result.whole {
      every a in one {
        every b in another { a.companion != b.companion or a == b }
      }
    }
  }

  numbered = @numbered(spoken_for)
  groups = orphans.group_by(orphan => (copy @folder(orphan), numbering(orphan.own_name())))
  prove every _, group in groups {
    every orphan in group { orphans.has(orphan) }
  }

  prove every here, one in groups {
    every there, another in groups {
      every a in one {
        every b in another { a.companion != b.companion or here == there }
      }
    }
  }

  var by_change = Map<Change, List<Pair>>(), possible = Map<Change, List<Pair>>()
  for spot, group in groups {
    invariant every change, run in by_change {
      every pair in run {
        change.0 == @files.folder_of(pair.companion)
          and is_from_spot(pair, groups, numbered, @files)
      }
    }

    if spot.1.is_empty() { continue }
    recording = only(numbered.get(spot) else []) else continue
    change = @change_of(group, recording) else continue
    pairs = group.map(orphan => Pair { companion: orphan.companion, recording })
    possible.get_or_insert(change, []).extend(pairs)

    // If the old name lives on elsewhere, the recording was moved and this one is a stranger.
    if @recordings.with_all(group[0].own_name()).any(other => not spoken_for.has(other)) {
      continue
    }

    by_change.get_or_insert(change, []).append(pairs)
  }

  found = by_change.values().filter(pairs => is_run(pairs))
  prove every run in found {
    any _, listed in by_change { listed == run }
  }

  prove every run in found {
    every pair in run { is_from_spot(pair, groups, numbered, @files) }
  }

  prove every run in found {
    every pair in run { is_grounded(Guess { pair, ground: :run }, orphans, @files) }
  } by {
    prove any orphan in orphans {
      orphan.companion == pair.companion and lies_beside(pair.recording, orphan, @files)
    }
  }

  prove every a: Pair {
    every b: Pair {
      if a.companion == b.companion
          and is_from_spot(a, groups, numbered, @files)
          and is_from_spot(b, groups, numbered, @files) {
        a == b
      }
    }
  }

  kept = Set.of(found.flat_map(run => run))
  broken_up = possible.values()
    .filter(pairs => is_run(pairs))
    .flat_map(run => run.filter(pair => not kept.has(pair)))
  Runs { whole: found, broken_up }
}

// The guesses so far, and the orphans that have none.
data Partnered { found: List<Guess>, left: List<Orphan> }

spec fn Partnered.is_sound(self, orphans: [Orphan], files: Archive) -> Bool {
  @found.all_distinct(one => one.pair.companion)
    and @left.all_distinct(orphan => orphan.companion)
    and (every one in @found { is_grounded(one, orphans, files) })
    and every orphan in @left {
      orphans.has(orphan) and every one in @found { one.pair.companion != orphan.companion }
    }
}

fn Search.partners(self, orphans: [Orphan]) -> Partnered {
  proved require @recordings.covers(@files.recordings)
    and orphans.all_distinct(orphan => orphan.companion)
  claim result.is_sound(orphans, @files)

  var sorted = Partnered { found: [], left: [] }
  for at, orphan in orphans {
    invariant sorted.is_sound(orphans[..at], @files)

    if @partner(orphan) is some((recording, ground)) {
      sorted.found.push(Guess { pair: Pair { companion: orphan.companion, recording }, ground })
    } else {
      sorted.left.push(orphan)
    }
  }

  sorted
}

// Returns the pair that would be guessed for each of these orphans, if no other had a say.
pub fn lone_guesses(files: Archive, unchanged: Set<Size>, orphans: [Orphan]) -> List<Pair> {
  recordings = Catalog(files.recordings)
  search = Search { files, recordings, unchanged }
  orphans.filter_map(orphan => {
    (recording, _) = try search.partner(orphan)
    Pair { companion: orphan.companion, recording }
  })
}

// No guess takes the place of a pair of one name, or of another guess.
pub spec fn have_own_places(guesses: [Guess], same_name: [Pair], files: Archive) -> Bool {
  every at, one in guesses {
    (every pair in same_name { not files.clash(one.pair, pair) })
      and every earlier in 0..at { not files.clash(one.pair, guesses[earlier].pair) }
  }
}

// These pairs are inferred, so none is kept for a place that's filled or that two companions want.
fn uncontested(guesses: [Guess], same_name: [Pair], files: Archive) -> List<Guess> {
  claim have_own_places(result, same_name, files)
  claim every one in result { guesses.has(one) }

  var wanted = Map<Place, Int>()
  for at, one in guesses {
    invariant every place: Place {
      (wanted.get(place) else 0) == guesses[..at].count(done => files.puts(done.pair, place))
    }

    wanted.increment(files.place_of(one.pair))
  }

  filled = files.places_of(same_name)
  var found = List<Guess>()
  for at, one in guesses {
    invariant have_own_places(found, same_name, files)
    invariant every kept in found { guesses[..at].has(kept) }

    place = files.place_of(one.pair)
    if wanted[place] > 1 or filled.has(place) { continue }
    prove guesses[..at].count(done => files.puts(done.pair, place)) == 0
    found.push(one)
  }

  found
}

// The pairs in `broken_up` were set aside before they were guessed, so they earn no points.
pub data Findings { intact: List<Guess>, set_aside: List<Pair>, broken_up: List<Pair> }

pub fn find(files: Archive, recordings: Catalog, same_name: [Pair], orphans: [Orphan]) -> Findings {
  proved require recordings.covers(files.recordings)
    and orphans.all_distinct(orphan => orphan.companion)
  claim result.are_sound(same_name, orphans, files)
  claim result.weigh_doubts(
    same_name + result.intact.map(one => one.pair),
    orphans,
    files,
    recordings,
  )

  search = Search { files, recordings, unchanged: vouched_for(same_name, files) }
  first = search.partners(orphans)
  spoken_for = search.unchanged.union(vouched_for(first.found.map(one => one.pair), files))
  Runs { whole: runs, broken_up } = search.runs(first.left, spoken_for)
  in_runs = runs.flat_map(run => run.map(pair => Guess { pair, ground: :run }))
  prove every one in in_runs {
    one.ground is :run and any run in runs { run.has(one.pair) }
  }

  prove every one in in_runs { is_grounded(one, first.left, files) }
  prove every one in in_runs { is_grounded(one, orphans, files) }
  prove every a in first.found + in_runs {
    every b in first.found + in_runs { a.pair.companion != b.pair.companion or a.pair == b.pair }
  }

  found = uncontested(first.found + in_runs, same_name, files)

  guessed = found.map(one => one.pair)
  set_aside = doubts.set_aside(files, recordings, orphans, same_name, guessed, runs)
  dropped = Set.of(set_aside)
  intact = found.filter(one => not dropped.has(one.pair))
  prove intact.map(one => one.pair) == guessed.filter(pair => not set_aside.has(pair))
  prove have_own_places(intact, same_name, files)
  Findings { intact, set_aside, broken_up }
}

// Each guess has its ground and a place of its own, and no companion is guessed twice.
pub spec fn Findings.are_sound(self, same_name: [Pair], orphans: [Orphan], files: Archive) -> Bool {
  have_own_places(@intact, same_name, files)
    and @intact.all_distinct(one => one.pair.companion)
    and every one in @intact { is_grounded(one, orphans, files) }
}

// No guess that stands hides a recording, and none is set aside without cause.
pub spec fn Findings.weigh_doubts(
  self,
  all: [Pair],
  orphans: [Orphan],
  files: Archive,
  recordings: Catalog,
) -> Bool {
  (every one in @intact { hides_nothing(one.pair, all, orphans, files, recordings) })
    and every pair in @set_aside {
      has_cause(pair, @set_aside, all, orphans, files, recordings)
        and every one in @intact { one.pair.companion != pair.companion }
    }
}
