// Finds the recordings that may be an orphan's, and weighs all the evidence for each.
part proofs/fitting

import ./archive { Archive }
import ./catalog { Catalog }
import ./comparisons { conflict_of_folders }
import ./evidence { Evidence, Rarity, crowd, sum_of, total }
import ./fragments { Fragment, Title, has_word }
import ./habits { Habits }
import ./lookups { allows, are_rising, is_among, worth }
import ./names { CountedName, OldName }
import ./namesakes { has_very_name }
import ./neighbors { Neighborhood, vouches_for }
import ./orphans { Orphan, SizeCounts, crowded_size_points }
import ./series { Guide, Lineup, renumbered }
import ./splitting { title_of }
import ./verdicts { Fit, Pair, Place, margin }

// A recording that fits worse than this isn't worth anyone's time.
const enough_to_mention = 25

// A fit this good has to hold its own against the whole archive. Neighbors and a common size can
// give 30 points to every recording in a folder, so a weaker fit could tie with thousands.
const enough_to_weigh_all = 40

// All that the evidence is drawn from.
pub data Context {
  files: read Archive,
  recordings: read Catalog,
  habits: read Habits,
  neighborhood: read Neighborhood,
  lineup: read Lineup,
  filled: read Set<Place>,
}

pub data Candidate { recording: Size, evidence: List<Evidence> }

pub spec fn lists(candidates: [Candidate], fit: Fit) -> Bool {
  any one in candidates {
    one.recording == fit.recording and sum_of(one.evidence) == fit.points
  }
}

// The recordings that have all of a name, and all of what the habits make of it, in rising order.
pub data Crowd { namesakes: List<Size>, by_habit: List<Size> }

// What's worked out once for an orphan, and then held against each recording.
pub data Inquiry {
  orphan: read Orphan,
  title: Title,
  around: List<Pair>,
  guides: List<Guide>,
  counted_names: List<CountedName>,
  variants: List<CountedName>,  // those, and each under the number that a guide expects
  crowd: Crowd?,
  size_counts: SizeCounts,
}

fn Context.bytes(self, recording: Size) -> Int {
  @files.recordings[recording].size else panic("the catalog never offers a link")
}

// Many recordings may have a name such as REC001, so the size and then the folder thin them out.
fn Context.namesakes(self, name: [Fragment], orphan: Orphan, around: [Pair]) -> List<Size> {
  var found = @recordings.with_all(name)
  if found.size > crowd {
    found.retain(recording => not orphan.rules_out(@bytes(recording)))
  }

  if found.size > crowd {
    found.retain(recording => around.any(neighbor => vouches_for(@files, neighbor, recording)))
  }

  if found.size > crowd { [] } else { found }
}

fn Context.name_leads(self, name: [Fragment], inquiry: Inquiry) -> List<Size> {
  claim every recording: Size {
    if @has_rare_fragment(recording, name) { result.has(recording) }
  }

  by_fragment = name.flat_map(fragment => {
    holders = @recordings.with_fragment(fragment)
    if holders.size <= crowd { copy holders } else { [] }
  })

  by_fragment + @namesakes(name, inquiry.orphan, inquiry.around)
}

// Returns the recordings that some clue singles out.
fn Context.leads(self, inquiry: Inquiry) -> Set<Size> {
  claim every recording: Size {
    if @is_lead(inquiry, recording) { result.has(recording) }
  }

  orphan = inquiry.orphan
  var wanted = orphan.old_names.map(name => name.fragments)
  for name in orphan.old_names { wanted.push_unique(@habits.predict(name.fragments)) }

  by_name = wanted.flat_map(name => @name_leads(name, inquiry))
  by_series = inquiry.guides.flat_map(guide => guide.recordings)
  Set.of(orphan.size_leads(@recordings) + orphan.set_aside_from + by_series + by_name)
}

// The file name that a companion gives is the recording's own, so it keeps its number.
fn with_number(counted: CountedName, number: Int) -> CountedName {
  if counted.name.source is :stated { return counted }
  CountedName {
    ..counted,
    name: OldName { ..counted.name, fragments: renumbered(counted.name.fragments, number) },
  }
}

fn variants_of(counted_names: [CountedName], guides: [Guide]) -> List<CountedName> {
  claim are_variants(result, counted_names, guides)

  var found = copy counted_names
  for guide in guides {
    found.append(
      counted_names
        .map(counted => with_number(counted, guide.expected.number))
        .filter(counted => not found.has(counted))
    )
  }

  found
}

// If the recording's series was renumbered, the orphan's name is compared under its new number.
fn Context.weigh_names(self, inquiry: Inquiry, recording: Size) -> List<Evidence> {
  claim if inquiry.is_complete()
      and not inquiry.is_guided_to(recording)
      and @recordings.titles.get(recording) is some(title) {
    any counted in inquiry.variants {
      sum_of(result) <= counted.ceiling(title, @recordings, @habits)
    }
  }

  title = @recordings.titles[recording]
  if conflict_of_folders(inquiry.title, title) is some(sort) { return [names.weigh_conflict(sort)] }
  number = @lineup.expected_number(inquiry.guides, recording)
    else return names.weigh(inquiry.counted_names, title, @recordings, @habits)

  names.weigh(
    inquiry.counted_names.map(counted => with_number(counted, number)),
    title,
    @recordings,
    @habits,
  )
}

fn Context.shares_word(self, orphan: Orphan, recording: Size) -> Bool {
  title = @recordings.titles[recording].own
  orphan.own_name().any(mine => mine.sort is :word and title.any(other => other.key == mine.key))
}

// Siblings had one recording, and it wouldn't have had a second of any of them.
fn Context.weigh_siblings(self, orphan: Orphan, recording: Size) -> Evidence? {
  slot = try orphan.sibling_slots.first_where(slot => @filled.has(Place { recording, slot }))
  Evidence {
    points: -15,
    text: "the recording has no room for this companion's sibling ({slot.describe()})",
  }
}

// In a crowd, a name says less about which of them it is, but not that it's none of them. So what
// they lose by being a crowd, the other recordings lose too.
fn Crowd.weigh(self, recording: Size) -> Evidence? {
  if is_among(recording, @namesakes) or is_among(recording, @by_habit) { return none }
  Evidence {
    points: Rarity.everywhere.whole_name - Rarity.common.whole_name,
    text: "{@namesakes.size} other recordings have all of the old name",
  }
}

fn Context.weigh(self, inquiry: Inquiry, recording: Size) -> List<Evidence> {
  claim if @is_ready(inquiry) and not @is_singled_out(inquiry, recording) {
    @may_reach(inquiry, recording, sum_of(result))
  }

  orphan = inquiry.orphan
  var evidence = @weigh_names(inquiry, recording)
  if inquiry.crowd?.weigh(recording) is some(item) { evidence.push(item) }
  if orphan.weigh_size(@bytes(recording), inquiry.size_counts) is some(item) { evidence.push(item) }
  if @weigh_siblings(orphan, recording) is some(item) { evidence.push(item) }
  evidence.append(neighbors.weigh(@files, inquiry.around, recording))
  pair = Pair { companion: orphan.companion, recording }
  evidence.append(@lineup.weigh(@files, inquiry.guides, pair, @shares_word(orphan, recording)))
  if orphan.set_aside_from.has(recording) {
    evidence.push(Evidence { points: 5, text: "it lies in the companion's folder" })
  }

  evidence
}

// Returns the recordings that get at least `need` points.
fn Context.weigh_each(self, inquiry: Inquiry, recordings: [Size], need: Int) -> List<Candidate> {
  claim every one in result {
    recordings.has(one.recording) and @gives(inquiry, one.recording, sum_of(one.evidence))
  }

  claim every fit: Fit {
    if recordings.has(fit.recording)
        and @gives(inquiry, fit.recording, fit.points)
        and fit.points >= need {
      lists(result, fit)
    }
  }

  claim if recordings.all_distinct(recording => recording) {
    result.all_distinct(one => one.recording)
  }

  var found = List<Candidate>()
  for at, recording in recordings {
    invariant every one in found {
      recordings[..at].has(one.recording) and @gives(inquiry, one.recording, sum_of(one.evidence))
    }

    evidence = @weigh(inquiry, recording)
    if total(evidence) >= need { found.push(Candidate { recording, evidence }) }
  }

  found
}

// Returns at least the recordings that get `need` points though no clue singles them out.
fn Context.contenders(self, inquiry: Inquiry, need: Int) -> List<Size> {
  require need >= enough_to_mention
  claim every recording: Size {
    if @is_ready(inquiry) and @may_reach(inquiry, recording, need) { result.has(recording) }
  }

  by_neighbors = neighbors.lookups(@files, @recordings, inquiry.around)
  by_rank = @lineup.rank_lookup(inquiry.orphan.companion)
  others = by_neighbors + [by_rank]
  prove are_rising(others)

  // These lookups cover all that the neighbors and the rank can add.
  prove every recording, file in @files.recordings {
    if @is_ready(inquiry) and not file.is_link {
      neighbors.most_in(file.at.folder, @files, inquiry.around)
          + @lineup.rank_ceiling(inquiry.orphan.companion, recording)
        <= worth(others, recording)
    }
  }

  without_size = if inquiry.orphan.sizes.is_empty() { need } else { need - crowded_size_points }
  ceilings = inquiry.variants.flat_map(
    counted => counted.contenders(others, without_size, @recordings, @habits)
  )
  prove every recording, file in @files.recordings {
    if @is_ready(inquiry) and @may_reach(inquiry, recording, need) and file.size is some(bytes) {
      allows(ceilings, recording, need - inquiry.orphan.size_ceiling(bytes))
    }
  }

  ceilings.filter_map(one => {
    bytes = try @files.recordings[one.recording].size
    if one.points + inquiry.orphan.size_ceiling(bytes) < need { none } else { one.recording }
  })
}

fn Context.has_room(self, orphan: Orphan, recording: Size) -> Bool {
  not @filled.has(@files.place_of(Pair { companion: orphan.companion, recording }))
}

// A crowd counts if the name has a word of its own, and one of that very name could be the
// orphan's.
fn Context.crowd_of_name(self, orphan: Orphan, own: CountedName) -> Crowd? {
  name = own.name.fragments
  if own.namesakes <= crowd or not has_word(name) { return none }
  holders = @recordings.with_all(name)
  is_free = holders.any(recording => {
    @has_room(orphan, recording)
      and not orphan.rules_out(@bytes(recording))
      and has_very_name(recording, name, @recordings)
  })

  if not is_free { return none }
  Crowd { namesakes: holders, by_habit: @recordings.with_all(@habits.predict(name)) }
}

pub fn Context.inquiry(self, orphan: Orphan) -> Inquiry {
  claim result.is_complete() and identical(result.orphan, orphan)
  claim orphan.is_counted_in(result.size_counts, @recordings)

  counted_names = orphan.old_names.map(name => CountedName(name, @recordings, @habits))
  guides = @lineup.guides(orphan.companion)
  file = @files.companions[orphan.companion]
  Inquiry {
    orphan,
    title: title_of(file.at.folder, file.label.name.untagged),
    around: @neighborhood.around(file),
    variants: variants_of(counted_names, guides),
    crowd: @crowd_of_name(orphan, counted_names[0]),
    size_counts: orphan.count_sizes(@recordings),
    guides,
    counted_names,
  }
}

// The recording gets these points if it's weighed, which a link never is.
pub spec fn Context.gives(self, inquiry: Inquiry, recording: Size, points: Int) -> Bool {
  @weigh(inquiry, recording) returns _ and sum_of(@weigh(inquiry, recording)) == points
}

// Returns the recordings that some clue singles out. If a free one fits well, it also returns every
// other that fits as well, however common its clues are.
pub fn Context.candidates(self, inquiry: Inquiry) -> List<Candidate> {
  claim result.all_distinct(one => one.recording)
  claim every one in result { @gives(inquiry, one.recording, sum_of(one.evidence)) }

  claim every fit: Fit {
    if @is_lead(inquiry, fit.recording)
        and @gives(inquiry, fit.recording, fit.points)
        and fit.points >= 25 {
      lists(result, fit)
    }
  }

  // Once a free recording has 40 points, no other is left out unless a free one leads it by 10.
  claim every fit: Fit {
    if @is_ready(inquiry)
        and (any good in result {
          @is_free(inquiry, good.recording) and sum_of(good.evidence) >= 40
        })
        and @gives(inquiry, fit.recording, fit.points) {
      lists(result, fit) or any one in result {
        @is_free(inquiry, one.recording) and sum_of(one.evidence) >= fit.points + 10
      }
    }
  }

  leads = @leads(inquiry)
  var found = @weigh_each(inquiry, leads.keys(), enough_to_mention)
  free = found.filter(one => @has_room(inquiry.orphan, one.recording))
  if free.max_by(one => total(one.evidence)) is some(best)
      and total(best.evidence) >= enough_to_weigh_all {
    need = total(best.evidence) - margin + 1
    rest = Set.of(@contenders(inquiry, need).filter(recording => not leads.has(recording)))
    prove every fit: Fit {
      if @is_ready(inquiry) and @gives(inquiry, fit.recording, fit.points) and fit.points >= need {
        leads.has(fit.recording) or rest.has(fit.recording)
      }
    }

    found.append(@weigh_each(inquiry, rest.keys(), need))
  }

  found
}

// It leads by 10 every other free recording in the archive that has 25 points.
pub spec fn Context.is_unequaled(self, inquiry: Inquiry, fit: Fit) -> Bool {
  every other: Fit {
    if other.recording != fit.recording
        and @is_free(inquiry, other.recording)
        and @gives(inquiry, other.recording, other.points) {
      other.points < 25 or other.points + 10 <= fit.points
    }
  }
}

// Whether another free recording fits as well or better, even one that no clue singles out.
pub fn Context.has_equal(self, inquiry: Inquiry, fit: Fit) -> Bool {
  claim if @is_ready(inquiry) and not result { @is_unequaled(inquiry, fit) }

  need = max(Int(fit.points) - margin + 1, enough_to_mention)
  (@leads(inquiry).keys() + @contenders(inquiry, need)).any(recording => {
    recording != fit.recording
      and @has_room(inquiry.orphan, recording)
      and total(@weigh(inquiry, recording)) >= need
  })
}

pub spec fn Context.is_free(self, inquiry: Inquiry, recording: Size) -> Bool {
  @files.companions.get(inquiry.orphan.companion) is some(file)
    and not @filled.has(Place { recording, slot: file.label.slot })
}
