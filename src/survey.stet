// Puts the steps of the survey together.
import unicode
import ./archive { Archive }
import ./catalog { Catalog }
import ./comparisons { Comparison, compare }
import ./doubts { hides_nothing }
import ./evidence { Evidence }
import ./fitting { Context }
import ./guesses { Findings, Guess }
import ./habits { Habit, Habits }
import ./hints { Hint, leave_none_out }
import ./names
import ./neighbors { Neighborhood }
import ./orphans { Orphan, are_orphans_of, orphans_of }
import ./pairs { are_alike }
import ./rounds { Round, keep_rules }
import ./series { Lineup }
import ./verdicts { Pair, Verdict }

// `intact` has the pairs in `guesses` too. `unequaled` is as in a Round.
pub data Survey {
  intact: List<Pair>,
  guesses: List<Guess>,
  habits: List<Habit>,
  verdicts: List<Verdict>,
  evidence: Map<Pair, List<Evidence>>,
  unequaled: Set<Size>,
  hints: Map<Size, Hint>,
}

// `intact` has the pairs of one name, and then the guesses that stand.
data Together { intact: List<Pair>, same_name: List<Pair>, guessed: Findings }

// The first step of a survey. It's inline so that its callers' claims can be proved from its body.
inline fn find_together(files: Archive, recordings: Catalog) -> Together {
  same_name = pairs.with_same_name(files)
  guessed = guesses.find(files, recordings, same_name, orphans_of(files, same_name))
  Together { intact: same_name + guessed.intact.map(one => one.pair), same_name, guessed }
}

// Compares the old and new names of each recording in an intact pair, where the old one is known.
// If a companion was renamed along with its recording, only its text still has the old name.
fn renamings(
  files: Archive,
  recordings: Catalog,
  same_name: [Pair],
  in_place: [Guess],
) -> List<Comparison> {
  // A recording that's kept in several formats was renamed just once.
  var found = Map<(Text, Text), Comparison>()
  for at, pair in same_name + in_place.map(one => one.pair) {
    known = names.old_names(files.companions[pair.companion]).filter(name => {
      name.source is :stated or (name.source is :stem and at >= same_name.size)
    })

    for name in known {
      change = compare(name.fragments, recordings.titles[pair.recording])
      is_changed = not (change.missing.is_empty() and change.extra.is_empty())
      if is_changed and not name.fragments.is_empty() {
        file = files.recordings[pair.recording]
        _ = found.get_or_insert((file.at.folder, unicode.name_key(file.stem)), change)
      }
    }
  }

  found.values()
}

// What's the same in every round.
data Facts {
  files: read Archive,
  recordings: read Catalog,
  habits: read Habits,
  intact: [Pair],
  orphans: [Orphan],
}

fn Facts.weigh_all(self, anchors: Anchors, vets_weak_fits: Bool) -> Round {
  proved require @recordings.covers(@files.recordings) and are_orphans_of(@orphans, @files, @intact)
  claim keep_rules(result.verdicts, result.evidence, @intact, @files)
  claim every companion in result.unequaled { result.verdicts.get(companion) is some(:weak(_)) }

  neighborhood = Neighborhood(@files, anchors.known)
  lineup = Lineup(@files, @recordings, anchors.sure)
  filled = @files.places_of(@intact)
  context = Context {
    filled,
    files: @files,
    recordings: @recordings,
    habits: @habits,
    neighborhood,
    lineup,
  }

  rounds.play(context, @orphans, @intact, vets_weak_fits)
}

// The pairs that a round may draw on. Those in `sure` don't rest on names alone.
data Anchors { known: List<Pair>, sure: List<Pair> }

fn Anchors.add_proposals(edit self, files: Archive, orphans: [Orphan], first: [Verdict]) {
  for orphan in orphans {
    :reunion(fit) = first[orphan.companion] else continue
    pair = Pair { companion: orphan.companion, recording: fit.recording }
    @known.push(pair)
    if orphan.is_exact_size(files.recordings[fit.recording]) { @sure.push(pair) }
  }
}

// The first round knows only the intact pairs, and the second also knows what the first proposed.
// There's no third, so that no proposal is built on a chain of others.
// Vetting the weak fits takes time and changes no verdict, so it's only for a caller that may
// choose one.
pub fn take_survey(files: Archive, vets_weak_fits: Bool = false) -> Survey {
  claim keep_rules(result.verdicts, result.evidence, result.intact, files)
  claim every companion in result.unequaled { result.verdicts.get(companion) is some(:weak(_)) }

  // The intact pairs are those of one name and the guesses, and a companion beside a recording of
  // its name is never guessed about.
  claim every pair in result.intact {
    are_alike(files, pair) or any one in result.guesses { one.pair == pair }
  }

  claim every pair: Pair {
    if are_alike(files, pair) {
      any kept in result.intact { kept.companion == pair.companion and are_alike(files, kept) }
    }
  }

  // A guess stays within a folder, and shares neither its companion nor its place with another
  // pair.
  claim every one in result.guesses {
    result.intact.has(one.pair)
      and files.recordings.get(one.pair.recording) is some(file)
      and file.at.folder == files.folder_of(one.pair.companion)
      and every pair in result.intact {
        pair == one.pair
          or (pair.companion != one.pair.companion and not files.clash(pair, one.pair))
      }
  }

  // No guess hides a free recording of its companion's very name.
  claim if Catalog(files.recordings) returns catalog {
    if orphans_of(files, pairs.with_same_name(files)) returns alone {
      every one in result.guesses {
        hides_nothing(one.pair, result.intact, alone, files, catalog)
      }
    }
  }

  // No companion is unmatched without a hint while a free recording has its very name.
  claim if Catalog(files.recordings) returns catalog {
    leave_none_out(result.hints, result.verdicts, result.intact, files, catalog)
  }

  recordings = Catalog(files.recordings)
  Together { intact, same_name, guessed } = find_together(files, recordings)
  in_place = guessed.intact
  learned = habits.learn(renamings(files, recordings, same_name, in_place))
  orphans = orphans_of(files, intact, in_place.map(one => one.pair), guessed.set_aside)

  facts = Facts { files, recordings, habits: learned, intact, orphans }
  var anchors = Anchors { known: intact, sure: intact }
  first = facts.weigh_all(anchors, vets_weak_fits: false)
  anchors.add_proposals(files, orphans, first.verdicts)
  last = facts.weigh_all(anchors, vets_weak_fits)
  Survey {
    hints: hints.find(
      files,
      recordings,
      last.verdicts,
      intact,
      guessed.set_aside + guessed.broken_up,
    ),
    intact,
    guesses: in_place,
    habits: learned.all(),
    verdicts: last.verdicts,
    evidence: last.evidence,
    unequaled: last.unequaled,
  }
}

// Returns just the intact pairs of a survey, which take much less time.
pub fn intact_pairs(files: Archive) -> List<Pair> {
  claim if take_survey(files) returns whole { result == whole.intact }

  find_together(files, Catalog(files.recordings)).intact
}
