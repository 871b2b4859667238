// Decides which lines of a plan may be carried out. Points play no part in that.
import system
import ./archive { Archive, Companion }
import ./arrivals { arrival_of, keeps_label }
import ./orphans { Orphan, orphans_of }
import ./pairs
import ./plan { Request }
import ./renamed { lone_guesses }
import ./survey { intact_pairs }
import ./verdicts { Pair, Place }

// A line is refused for the first of these that applies.
pub table Refusal | text: Str {
  no_companion    | "no such companion"
  no_recording    | "no such recording"
  intact          | "it's already with a recording"
  no_room         | "the recording has its own"
  misread         | "the new name would be misread"
  taken           | "the new name is taken"
  conflict        | "another line conflicts"
}

// `arrival` is the companion once it has moved, and `places` are those that it needs.
pub data Reunion { pair: Pair, arrival: Companion, places: List<Place> }

pub type Ruling = granted(Reunion) | refused(Refusal)

// The position of each file that isn't a link, by its path.
data Paths { companions: Map<Text, Size> = Map(), recordings: Map<Text, Size> = Map() }

fn Paths.new(files: Archive) -> Paths {
  var found = Paths {}
  for index, file in files.companions {
    if not file.is_link { found.companions[file.at.path()] = index }
  }

  for index, file in files.recordings {
    if file.size is not none { found.recordings[file.at.path()] = index }
  }

  found
}

fn Paths.pair_of(self, request: Request) -> Pair? {
  Pair {
    companion: try @companions.get(request.companion),
    recording: try @recordings.get(request.recording),
  }
}

// What would come of a move, if it were the only one. `namesakes` are the recordings whose name the
// companion would have, as Kaira.txt has Kaira.mp3's and Kaira.wav's. If it has none, the survey
// may still guess a pair, as it has to for "Duga (1998).fr.srt" beside "Duga (1998).mp3".
data Trial { arrival: Companion, namesakes: List<Size> = [], guess: Size? = none }

fn trials_of(wanted: [Pair], files: Archive) -> Map<Pair, Trial> {
  arrivals = wanted.map(pair => {
    arrival_of(files.companions[pair.companion], files.recordings[pair.recording])
  })

  var trials = Map<Pair, Trial>()
  for at, pair in wanted { trials[pair] = Trial { arrival: arrivals[at] } }

  // Its companions are numbered as `wanted` is.
  after = Archive { recordings: files.recordings, companions: arrivals }
  same_name = pairs.with_same_name(after)
  for pair in same_name {
    trials[wanted[pair.companion]].namesakes.push(pair.recording)
  }

  // The other arrivals may never come, so none takes a size from them.
  alone = orphans_of(after, same_name)
    .map(orphan => Orphan { ..orphan, sizes: arrivals[orphan.companion].clues.sizes })
  unchanged = Set.of(pairs.with_same_name(files).map(pair => pair.recording))
  for pair in lone_guesses(after, unchanged, alone) {
    trials[wanted[pair.companion]].guess = pair.recording
  }

  trials
}

// A companion that gains a language needs its place both with that and without.
fn places_for(before: Companion, after: Companion, recordings: [Size]) -> List<Place> {
  slots = [before.label.slot, after.label.slot]
  Set.of(recordings.flat_map(recording => slots.map(slot => Place { recording, slot }))).keys()
}

// The archive as the run finds it.
data Judge {
  files: read Archive,
  paths: Paths,
  together: Set<Size>,
  filled: Set<Place>,
  trials: Map<Pair, Trial>,
}

fn Judge.rule_on(self, request: Request, is_taken: fn(Str) -> Bool) -> Ruling {
  if not @paths.companions.has(request.companion) { return :refused(:no_companion) }
  pair = @paths.pair_of(request) else return :refused(:no_recording)
  if @together.has(pair.companion) { return :refused(:intact) }

  companion = @files.companions[pair.companion]
  trial = @trials[pair]
  places = places_for(companion, trial.arrival, trial.namesakes + [pair.recording])
  if places.any(place => @filled.has(place)) { return :refused(:no_room) }

  is_found = trial.namesakes.has(pair.recording) or trial.guess == pair.recording
  if not (is_found and keeps_label(companion, trial.arrival)) { return :refused(:misread) }
  if is_taken(trial.arrival.at.path()) { return :refused(:taken) }
  :granted(Reunion { pair, arrival: trial.arrival, places })
}

// What only one line can have.
type Need = companion(Size) | name(Text) | place(Place)

fn Reunion.needs(self) -> List<Need> {
  [Need.companion(@pair.companion), Need.name(@arrival.at.path())]
    + @places.map(place => Need.place(place))
}

fn without_conflicts(rulings: [Ruling]) -> List<Ruling> {
  var wanted = Map<Need, Int>()
  for ruling in rulings {
    :granted(reunion) = ruling else continue
    for need in reunion.needs() { wanted.increment(need) }
  }

  rulings.map(ruling => {
    if ruling is :granted(reunion) and reunion.needs().any(need => wanted[need] > 1) {
      Ruling.refused(:conflict)
    } else {
      ruling
    }
  })
}

// Returns the pairs that a survey would find intact once the moves are made. Each companion keeps
// the number that it has now.
fn intact_after(rulings: [Ruling], files: Archive) -> Set<Pair> {
  var numbered = List<(Size, Companion)>()
  for index, file in files.companions { numbered.push((index, file)) }
  for ruling in rulings {
    if ruling is :granted(reunion) { numbered[reunion.pair.companion].1 = reunion.arrival }
  }

  // A folder is read in byte order, and the first sibling to give a size speaks for the others.
  numbered.sort_by(((_, file)) => system.raw_name_bytes(file.at.name))
  after = Archive { recordings: files.recordings, companions: numbered.map(((_, file)) => file) }
  Set.of(intact_pairs(after).map(pair => Pair { ..pair, companion: numbered[pair.companion].0 }))
}

// A guess may not stand among its neighbors, so this tries the moves together, until all hold.
fn without_failed_guesses(take rulings: List<Ruling>, files: Archive) -> List<Ruling> {
  loop {
    intact = intact_after(rulings, files)
    if not rulings.any(ruling => ruling.is_missing_from(intact)) { return rulings }
    rulings = rulings.map(ruling => {
      if ruling.is_missing_from(intact) { Ruling.refused(:misread) } else { ruling }
    })
  }
}

fn Ruling.is_missing_from(self, intact: Set<Pair>) -> Bool {
  self is :granted(reunion) and not intact.has(reunion.pair)
}

// Returns a ruling for each request. `is_taken` says whether anything at all has a path.
pub fn judge_all(requests: [Request], files: Archive, is_taken: fn(Str) -> Bool) -> List<Ruling> {
  paths = Paths(files)
  intact = intact_pairs(files)
  judge = Judge {
    trials: trials_of(requests.filter_map(request => paths.pair_of(request)), files),
    files,
    paths,
    together: Set.of(intact.map(pair => pair.companion)),
    filled: files.places_of(intact),
  }

  one_by_one = requests.map(request => judge.rule_on(request, is_taken))
  without_failed_guesses(without_conflicts(one_by_one), files)
}
