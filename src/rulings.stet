// Decides which lines of a plan may be carried out. Points play no part in that.
part proofs/rulings

import system
import ./archive { Archive, Companion }
import ./arrivals { arrival_of, keeps_label }
import ./culprits { Departure, harmless_among }
import ./guesses { lone_guesses, vouched_for }
import ./locations { Location }
import ./orphans { Orphan, orphans_of }
import ./pairs
import ./plan { Request }
import ./recording_names { RecordingNames }
import ./survey { intact_pairs }
import ./verdicts { Pair, Place, is_orphan }

// A line is refused for the first of these that applies.
pub table Refusal | text: Str {
  no_companion    | "no such companion"
  no_recording    | "no such recording"
  intact          | "it's already with a recording"
  no_room         | "the recording has its own"
  misread         | "the new name would be misread"
  taken           | "the new name is taken"
  conflict        | "another line conflicts"
  breakup         | "it would break up a pair"
}

// `arrival` is the companion once it has moved, and `places` are those that it needs.
pub data Reunion { pair: Pair, arrival: Companion, places: List<Place> }

pub type Ruling = granted(Reunion) | refused(Refusal)

// The position of each file that isn't a link, by its path.
data Paths { companions: Map<Text, Size> = Map(), recordings: Map<Text, Size> = Map() }

fn Paths.new(files: Archive) -> Paths {
  claim result.are_of(files)

  var found = Paths {}
  for index, file in files.companions {
    if not file.is_link { found.companions[file.at.path()] = index }
  }

  for index, file in files.recordings {
    if not file.is_link { found.recordings[file.at.path()] = index }
  }

  found
}

fn Paths.pair_of(self, request: Request) -> Pair? {
  Pair {
    companion: try @companions.get(request.companion),
    recording: try @recordings.get(request.recording),
  }
}

// What would come of a move, if it were the only one. `namesakes` are the recordings whose name the
// companion would have, as Kaira.txt has Kaira.mp3's and Kaira.wav's. If it has none, the survey
// may still guess a pair, as it has to for the Vietnamese "Duga.vi.srt", which reads as part 6.
data Trial { arrival: Companion, namesakes: List<Size> = [], guess: Size? = none }

fn trials_of(wanted: [Pair], files: Archive) -> Map<Pair, Trial> {
  recording_names = RecordingNames(files.recordings)
  arrivals = wanted.map(pair => {
    arrival_of(files.companions[pair.companion], files.recordings[pair.recording], recording_names)
  })

  var trials = Map<Pair, Trial>()
  for at, pair in wanted { trials[pair] = Trial { arrival: arrivals[at] } }

  // Its companions are numbered as `wanted` is.
  after = Archive { recordings: files.recordings, companions: arrivals }
  same_name = pairs.with_same_name(after)
  for pair in same_name {
    trials[wanted[pair.companion]].namesakes.push(pair.recording)
  }

  // The other arrivals may never come, so none takes a size from them.
  alone = orphans_of(after, same_name)
    .map(orphan => Orphan { ..orphan, sizes: arrivals[orphan.companion].clues.sizes })
  unchanged = vouched_for(pairs.with_same_name(files), files)
  for pair in lone_guesses(after, unchanged, alone) {
    trials[wanted[pair.companion]].guess = pair.recording
  }

  trials
}

// A companion that gains a language needs its place both with that and without.
fn places_for(before: Companion, after: Companion, recordings: [Size]) -> List<Place> {
  claim every recording in recordings { result.has(Place { recording, slot: after.label.slot }) }

  slots = [before.label.slot, after.label.slot]
  Set.of(recordings.flat_map(recording => slots.map(slot => Place { recording, slot }))).keys()
}

// The archive as the run finds it.
data Judge {
  files: read Archive,
  paths: Paths,
  intact: [Pair],
  together: Set<Size>,
  filled: Set<Place>,
  trials: Map<Pair, Trial>,
}

fn Judge.rule_on(self, request: Request, is_taken: fn(Str) -> Bool) -> Ruling {
  proved require @knows_archive()
  claim if result is :granted(reunion) { is_safe(reunion, request, @intact, @files) }

  if not @paths.companions.has(request.companion) { return :refused(:no_companion) }
  pair = @paths.pair_of(request) else return :refused(:no_recording)
  if @together.has(pair.companion) { return :refused(:intact) }

  companion = @files.companions[pair.companion]
  trial = @trials[pair]
  places = places_for(companion, trial.arrival, trial.namesakes + [pair.recording])
  if places.any(place => @filled.has(place)) { return :refused(:no_room) }

  is_found = trial.namesakes.has(pair.recording) or trial.guess == pair.recording
  if not (is_found and keeps_label(companion, trial.arrival)) { return :refused(:misread) }
  if is_taken(trial.arrival.at.path()) { return :refused(:taken) }
  :granted(Reunion { pair, arrival: trial.arrival, places })
}

// What only one line can have.
type Need = companion(Size) | name(Location) | place(Place)

spec fn Ruling.has_need(self, need: Need) -> Bool {
  self is :granted(reunion) and match need {
    :companion(companion) => reunion.pair.companion == companion
    :name(at) => reunion.arrival.at == at
    :place(place) => reunion.places.has(place)
  }
}

fn Ruling.needs(self) -> List<Need> {
  claim every need: Need { result.has(need) == @has_need(need) }

  :granted(reunion) = self else return []
  [Need.companion(reunion.pair.companion), Need.name(reunion.arrival.at)]
    + reunion.places.map(place => Need.place(place))
}

// No two moves have the same companion, new name or place.
spec fn are_apart(rulings: [Ruling]) -> Bool {
  every i, one in rulings {
    every j, another in rulings {
      every need: Need {
        i == j or not (one.has_need(need) and another.has_need(need))
      }
    }
  }
}

fn without_conflicts(rulings: [Ruling]) -> List<Ruling> {
  claim are_apart(result) and grants_no_more(result, rulings)

  // Each need's line, or none if several have it.
  var owners = Map<Need, Size?>()
  for at, ruling in rulings {
    invariant are_owners(owners, rulings[..at])

    needs = ruling.needs()
    for done, need in needs {
      invariant are_owners(owners, rulings[..at])
      invariant every one in needs[..done] { is_owner(owners, one, at) }

      edit owner = owners.get_or_insert(need, at)
      if owner != at { owner = none }
    }
  }

  rulings.map(ruling => {
    if ruling.needs().any(need => owners[need] is none) {
      Ruling.refused(:conflict)
    } else {
      ruling
    }
  })
}

// Returns the pairs that a survey would find intact once the moves are made. Each companion keeps
// the number that it has now.
fn intact_after(rulings: [Ruling], files: Archive) -> Set<Pair> {
  var numbered = List<(Size, Companion)>()
  for index, file in files.companions { numbered.push((index, file)) }
  for ruling in rulings {
    if ruling is :granted(reunion) { numbered[reunion.pair.companion].1 = reunion.arrival }
  }

  // A folder is read in byte order, and the first sibling to give a size speaks for the others.
  numbered.sort_by(((_, file)) => system.raw_name_bytes(file.at.name))
  after = Archive { recordings: files.recordings, companions: numbered.map(((_, file)) => file) }
  Set.of(intact_pairs(after).map(pair => Pair { ..pair, companion: numbered[pair.companion].0 }))
}

// Keeps the rulings on these lines, and refuses the others that were granted.
fn with_only(lines: Set<Size>, rulings: [Ruling]) -> List<Ruling> {
  claim grants_no_more(result, rulings)

  List.filled_by(rulings.size, line => {
    if lines.has(line) or rulings[line] is :refused(_) {
      rulings[line]
    } else {
      Ruling.refused(:breakup)
    }
  })
}

fn without_breakups(rulings: [Ruling], intact: [Pair], files: Archive) -> List<Ruling> {
  claim grants_no_more(result, rulings)

  var departures = List<Departure>()
  for line, ruling in rulings {
    :granted(reunion) = ruling else continue
    departures.push(Departure { line, companion: files.companions[reunion.pair.companion] })
  }

  harmless = harmless_among(departures, lines => {
    after = intact_after(with_only(lines, rulings), files)
    intact.filter(pair => not after.has(pair)).map(pair => files.companions[pair.companion])
  })

  with_only(harmless, rulings)
}

// A guess may not stand among its neighbors, so this tries the moves together, until their own
// pairs hold and so do the `intact` ones.
fn tried_together(take rulings: List<Ruling>, intact: [Pair], files: Archive) -> List<Ruling> {
  claim grants_no_more(result, old rulings) and keep_pairs(result, intact, files)

  while rulings.any(ruling => ruling is :granted(_)) {
    after = intact_after(rulings, files)
    if rulings.any(ruling => ruling.is_missing_from(after)) {
      rulings = rulings.map(ruling => {
        if ruling.is_missing_from(after) { Ruling.refused(:misread) } else { ruling }
      })
    } else if intact.all(pair => after.has(pair)) {
      return rulings
    } else {
      rulings = without_breakups(rulings, intact, files)
    }
  }

  rulings
}

fn Ruling.is_missing_from(self, intact: Set<Pair>) -> Bool {
  self is :granted(reunion) and not intact.has(reunion.pair)
}

// The move is the one that was asked for, involves no link, and takes neither a companion nor a
// place from the `intact` pairs.
spec fn is_safe(reunion: Reunion, request: Request, intact: [Pair], files: Archive) -> Bool {
  files.companions.get(reunion.pair.companion) is some(companion)
    and files.recordings.get(reunion.pair.recording) is some(recording)
    and is_path_of(request.companion, companion.at)
    and is_path_of(request.recording, recording.at)
    and not companion.is_link
    and not recording.is_link
    and is_orphan(intact, reunion.pair.companion)
    and reunion.arrival.label.slot.kind == companion.label.slot.kind
    and (companion.label.slot.language is none
      or reunion.arrival.label.slot == companion.label.slot)
    and reunion.places.has(Place {
      recording: reunion.pair.recording,
      slot: reunion.arrival.label.slot,
    })
    and every place in reunion.places { not files.fills(intact, place) }
}

// If anything moves, a survey will still find each of the `intact` pairs.
spec fn keep_pairs(rulings: [Ruling], intact: [Pair], files: Archive) -> Bool {
  (every ruling in rulings { ruling is :refused(_) })
    or (intact_after(rulings, files) returns _
      and every pair in intact { intact_after(rulings, files).has(pair) })
}

// Returns a ruling for each request. `is_taken` says whether anything at all has a path.
pub fn judge_all(requests: [Request], files: Archive, is_taken: fn(Str) -> Bool) -> List<Ruling> {
  claim result.size == requests.size and are_apart(result)
  claim if intact_pairs(files) returns intact {
    every at, ruling in result {
      if ruling is :granted(reunion) { is_safe(reunion, requests[at], intact, files) }
    }
  }

  claim if intact_pairs(files) returns intact { keep_pairs(result, intact, files) }

  paths = Paths(files)
  intact = intact_pairs(files)
  judge = Judge {
    trials: trials_of(requests.filter_map(request => paths.pair_of(request)), files),
    files,
    paths,
    intact,
    together: Set.of(intact.map(pair => pair.companion)),
    filled: files.places_of(intact),
  }

  one_by_one = requests.map(request => judge.rule_on(request, is_taken))
  tried_together(without_conflicts(one_by_one), intact, files)
}

// Rules again, once it's known that only the moves on the `made` lines came about.
pub fn judge_again(rulings: [Ruling], made: Set<Size>, files: Archive) -> List<Ruling> {
  claim grants_no_more(result, rulings)
  claim if intact_pairs(files) returns intact { keep_pairs(result, intact, files) }

  tried_together(with_only(made, rulings), intact_pairs(files), files)
}
