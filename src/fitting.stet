// Finds the recordings that may be an orphan's, and weighs all the evidence for each.
import ./archive { Archive }
import ./catalog { Catalog }
import ./evidence { Evidence, Rarity, crowd, total }
import ./fragments { Fragment, compare, has_word }
import ./habits { Habits }
import ./lookups { is_among }
import ./names { Guess, OldName, overlap_of }
import ./neighbors { Neighborhood, vouches_for }
import ./orphans { Orphan, crowded_size_points }
import ./series { Guide, Lineup, renumbered }
import ./verdicts { Pair, Place, margin }

// A recording that fits worse than this isn't worth anyone's time.
const enough_to_mention = 25

// A fit this good has to hold its own against the whole archive. Neighbors and a common size can
// give 30 points to every recording in a folder, so a weaker fit could tie with thousands.
const enough_to_weigh_all = 40

// All that the evidence is drawn from.
pub data Context {
  files: read Archive,
  recordings: read Catalog,
  habits: read Habits,
  neighborhood: read Neighborhood,
  lineup: read Lineup,
  filled: read Set<Place>,
}

pub data Candidate { recording: Size, evidence: List<Evidence> }

// What's worked out once for an orphan, and then held against each recording.
data Inquiry {
  orphan: read Orphan,
  around: List<Pair>,
  guides: List<Guide>,
  guesses: List<Guess>,
  // The recordings that have all of its name, if that's free among a crowd. They're in rising
  // order.
  crowd_of_name: List<Size>,
}

fn Context.bytes(self, recording: Size) -> Int {
  @files.recordings[recording].size else panic("the catalog never offers a link")
}

// Many recordings may have a name such as REC001, so the size and then the folder thin them out.
fn Context.namesakes(self, name: [Fragment], orphan: Orphan, around: [Pair]) -> List<Size> {
  var found = @recordings.with_all(name)
  if found.size > crowd {
    found.retain(recording => not orphan.rules_out(@bytes(recording)))
  }

  if found.size > crowd {
    found.retain(recording => around.any(neighbor => vouches_for(@files, neighbor, recording)))
  }

  if found.size > crowd { [] } else { found }
}

// Returns the recordings that some clue singles out.
fn Context.leads(self, inquiry: Inquiry) -> Set<Size> {
  orphan = inquiry.orphan
  var found = Set.of(orphan.size_leads(@recordings))
  found.extend(orphan.set_aside_from)
  for guide in inquiry.guides { found.extend(guide.recordings) }
  var wanted = List<List<Fragment>>()
  for name in orphan.old_names {
    wanted.push_unique(name.fragments)
    wanted.push_unique(@habits.predict(name.fragments))
  }

  for name in wanted {
    found.extend(@namesakes(name, orphan, inquiry.around))
    for fragment in name {
      holders = @recordings.with_fragment(fragment)
      if holders.size <= crowd { found.extend(holders) }
    }
  }

  found
}

// The file name that a companion gives is the recording's own, so it keeps its number.
fn with_number(guess: Guess, number: Int) -> Guess {
  if guess.name.source is :stated { return guess }
  Guess {
    ..guess,
    name: OldName { ..guess.name, fragments: renumbered(guess.name.fragments, number) },
  }
}

// If the recording's series was renumbered, the orphan's name is compared under its new number.
fn Context.weigh_names(self, inquiry: Inquiry, recording: Size) -> List<Evidence> {
  title = @recordings.titles[recording]
  number = @lineup.expected_number(inquiry.guides, recording)
    else return names.weigh(inquiry.guesses, title, @recordings, @habits)

  names.weigh(inquiry.guesses.map(guess => with_number(guess, number)), title, @recordings, @habits)
}

fn Context.shares_word(self, orphan: Orphan, recording: Size) -> Bool {
  title = @recordings.titles[recording].own
  orphan.own_name().any(mine => mine.sort is :word and title.any(other => other.key == mine.key))
}

// Siblings had one recording, and it wouldn't have had a second of any of them.
fn Context.weigh_siblings(self, orphan: Orphan, recording: Size) -> Evidence? {
  slot = try orphan.sibling_slots.first_where(slot => @filled.has(Place { recording, slot }))
  Evidence {
    points: -15,
    text: "the recording has no room for this companion's sibling ({slot.describe()})",
  }
}

// In a crowd, a name says less about which of them it is, but not that it's none of them. So what
// they lose by being a crowd, the other recordings lose too.
fn Inquiry.weigh_crowd(self, recording: Size) -> Evidence? {
  if @crowd_of_name.is_empty() or is_among(recording, @crowd_of_name) { return none }
  Evidence {
    points: Rarity.everywhere.whole_name - Rarity.common.whole_name,
    text: "{@crowd_of_name.size} other recordings have all of the old name",
  }
}

fn Context.weigh(self, inquiry: Inquiry, recording: Size) -> List<Evidence> {
  orphan = inquiry.orphan
  var evidence = @weigh_names(inquiry, recording)
  if inquiry.weigh_crowd(recording) is some(item) { evidence.push(item) }
  if orphan.weigh_size(@bytes(recording), @recordings) is some(item) { evidence.push(item) }
  if @weigh_siblings(orphan, recording) is some(item) { evidence.push(item) }
  evidence.append(neighbors.weigh(@files, inquiry.around, recording))
  pair = Pair { companion: orphan.companion, recording }
  evidence.append(@lineup.weigh(@files, inquiry.guides, pair, @shares_word(orphan, recording)))
  if orphan.set_aside_from.has(recording) {
    evidence.push(Evidence { points: 5, text: "it lies in the companion's folder" })
  }

  evidence
}

// Returns the recordings that get at least `need` points.
fn Context.weigh_each(self, inquiry: Inquiry, recordings: [Size], need: Int) -> List<Candidate> {
  recordings.filter_map(recording => {
    evidence = @weigh(inquiry, recording)
    if total(evidence) < need { none } else { Candidate { recording, evidence } }
  })
}

// Returns at least the recordings that get `need` points though no clue singles them out.
fn Context.contenders(self, inquiry: Inquiry, need: Int) -> List<Size> {
  require need >= enough_to_mention

  var guesses = copy inquiry.guesses
  for guide in inquiry.guides {
    for guess in inquiry.guesses {
      guesses.push_unique(with_number(guess, guide.expected.number))
    }
  }

  others = neighbors.lookups(@files, @recordings, inquiry.around)
    + [@lineup.rank_lookup(inquiry.orphan.companion)]
  without_size = if inquiry.orphan.sizes.is_empty() { need } else { need - crowded_size_points }
  ceilings = guesses.flat_map(guess => guess.contenders(others, without_size, @recordings, @habits))
  ceilings.filter_map(one => {
    bytes = try @files.recordings[one.recording].size
    if one.points + inquiry.orphan.size_ceiling(bytes) < need { none } else { one.recording }
  })
}

fn Context.has_room(self, orphan: Orphan, recording: Size) -> Bool {
  not @filled.has(@files.place_of(Pair { companion: orphan.companion, recording }))
}

// A crowd counts if the name has a word of its own, and one of that very name could be the
// orphan's.
fn Context.crowd_of_name(self, orphan: Orphan, own: Guess) -> List<Size> {
  name = own.name.fragments
  if own.namesakes <= crowd or not has_word(name) { return [] }
  holders = @recordings.with_all(name)
  is_free = holders.any(recording => {
    @has_room(orphan, recording)
      and not orphan.rules_out(@bytes(recording))
      and overlap_of(compare(name, @recordings.titles[recording])) == :same
  })

  if is_free { holders } else { [] }
}

fn Context.inquiry(self, orphan: Orphan) -> Inquiry {
  guesses = orphan.old_names.map(name => Guess(name, @recordings, @habits))
  crowd_of_name = @crowd_of_name(orphan, guesses[0])
  Inquiry {
    orphan,
    around: @neighborhood.around(@files.companions[orphan.companion]),
    guides: @lineup.guides(orphan.companion),
    guesses,
    crowd_of_name,
  }
}

// Returns the recordings that some clue singles out. If a free one fits well, it also returns every
// other that fits as well, however common its clues are. They're in the archive's order.
pub fn Context.candidates(self, orphan: Orphan) -> List<Candidate> {
  inquiry = @inquiry(orphan)
  leads = @leads(inquiry)
  var found = @weigh_each(inquiry, leads.keys(), enough_to_mention)
  free = found.filter(one => @has_room(orphan, one.recording))
  if free.map(one => total(one.evidence)).max() is some(best) and best >= enough_to_weigh_all {
    need = best - margin + 1
    rest = @contenders(inquiry, need).filter(recording => not leads.has(recording))
    found.append(@weigh_each(inquiry, Set.of(rest).keys(), need))
  }

  found.sort_by(one => one.recording)
  found
}
