// Finds the recordings that may be an orphan's, and weighs all the evidence for each.
import ./archive { Archive }
import ./catalog { Catalog }
import ./evidence { Evidence, crowd, total }
import ./fragments { Fragment }
import ./habits { Habits }
import ./names { Guess }
import ./neighbors { Neighborhood, vouches_for }
import ./orphans { Orphan }
import ./series { Guide, Lineup, renumbered }
import ./verdicts { Pair, Place }

// A recording that fits worse than this isn't worth anyone's time.
const enough_to_mention = 25

// All that the evidence is drawn from.
pub data Context {
  files: read Archive,
  recordings: read Catalog,
  habits: read Habits,
  neighborhood: read Neighborhood,
  lineup: read Lineup,
  filled: read Set<Place>,
}

pub data Candidate { recording: Size, evidence: List<Evidence> }

fn Context.bytes(self, recording: Size) -> Int {
  @files.recordings[recording].size else panic("the catalog never offers a link")
}

// Many recordings may have a name such as REC001, so the size and then the folder thin them out.
fn Context.namesakes(self, name: [Fragment], orphan: Orphan, around: [Pair]) -> List<Size> {
  var found = @recordings.with_all(name)
  if found.size > crowd {
    found.retain(recording => not orphan.rules_out(@bytes(recording)))
  }

  if found.size > crowd {
    found.retain(recording => around.any(neighbor => vouches_for(@files, neighbor, recording)))
  }

  if found.size > crowd { [] } else { found }
}

// Returns the recordings that some clue singles out, in the archive's order.
fn Context.leads(self, orphan: Orphan, around: [Pair], guides: [Guide]) -> List<Size> {
  var found = Set.of(orphan.size_leads(@recordings))
  found.extend(orphan.set_aside_from)
  for guide in guides { found.extend(guide.recordings) }
  var wanted = List<List<Fragment>>()
  for name in orphan.old_names {
    wanted.push_unique(name.fragments)
    wanted.push_unique(@habits.predict(name.fragments))
  }

  for name in wanted {
    found.extend(@namesakes(name, orphan, around))
    for fragment in name {
      holders = @recordings.with_fragment(fragment)
      if holders.size <= crowd { found.extend(holders) }
    }
  }

  found.keys().sorted()
}

// If the recording's series was renumbered, the orphan's name is compared under its new number.
fn Context.weigh_names(self, guesses: [Guess], guides: [Guide], recording: Size) -> List<Evidence> {
  title = @recordings.titles[recording]
  number = @lineup.expected_number(guides, recording)
    else return names.weigh(guesses, title, @recordings, @habits)

  var shifted = copy guesses
  for edit guess in shifted {
    if guess.name.source is not :stated {
      guess.name.fragments = renumbered(guess.name.fragments, number)
    }
  }

  names.weigh(shifted, title, @recordings, @habits)
}

fn Context.shares_word(self, orphan: Orphan, recording: Size) -> Bool {
  title = @recordings.titles[recording].own
  orphan.own_name().any(mine => mine.sort is :word and title.any(other => other.key == mine.key))
}

// Siblings had one recording, and it wouldn't have had a second of any of them.
fn Context.weigh_siblings(self, orphan: Orphan, recording: Size) -> Evidence? {
  slot = try orphan.sibling_slots.first_where(slot => @filled.has(Place { recording, slot }))
  Evidence {
    points: -15,
    text: "the recording has no room for this companion's sibling ({slot.describe()})",
  }
}

pub fn Context.candidates(self, orphan: Orphan) -> List<Candidate> {
  around = @neighborhood.around(@files.companions[orphan.companion])
  guides = @lineup.guides(orphan.companion)
  guesses = orphan.old_names.map(name => Guess(name, @recordings, @habits))
  @leads(orphan, around, guides).filter_map(recording => {
    var evidence = @weigh_names(guesses, guides, recording)
    if orphan.weigh_size(@bytes(recording), @recordings) is some(item) { evidence.push(item) }
    if @weigh_siblings(orphan, recording) is some(item) { evidence.push(item) }
    evidence.append(neighbors.weigh(@files, around, recording))
    pair = Pair { companion: orphan.companion, recording }
    evidence.append(@lineup.weigh(@files, guides, pair, @shares_word(orphan, recording)))
    if orphan.set_aside_from.has(recording) {
      evidence.push(Evidence { points: 5, text: "it lies in the companion's folder" })
    }

    if total(evidence) < enough_to_mention { none } else { Candidate { recording, evidence } }
  })
}
