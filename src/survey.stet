// Puts the steps of the survey together.
import ./archive { Archive }
import ./catalog { Catalog }
import ./evidence { Evidence, total }
import ./fitting { Context }
import ./fragments { Comparison, compare }
import ./habits { Habit }
import ./names
import ./neighbors { Neighborhood }
import ./orphans { Orphan, orphans_of }
import ./pairs
import ./renamed { Renamed }
import ./verdicts { Fit, Pair, Seeker, Verdict }

// `intact` has the pairs in `renamed` too.
pub data Survey {
  intact: List<Pair>,
  renamed: List<Renamed>,
  habits: List<Habit>,
  verdicts: List<Verdict>,
  evidence: Map<Pair, List<Evidence>>,
}

// Compares the old and new names of each recording in an intact pair, where the old one is known.
// If a companion was renamed along with its recording, only its text still has the old name.
fn renamings(
  files: Archive,
  recordings: Catalog,
  same_name: [Pair],
  in_place: [Renamed],
) -> List<Comparison> {
  var found = Map<Size, Comparison>()
  for at, pair in same_name + in_place.map(one => one.pair) {
    known = names.old_names(files.companions[pair.companion]).filter(name => {
      name.source is :stated or (name.source is :stem and at >= same_name.size)
    })

    for name in known {
      change = compare(name.fragments, recordings.titles[pair.recording])
      is_changed = not (change.missing.is_empty() and change.extra.is_empty())
      if is_changed and not name.fragments.is_empty() {
        _ = found.get_or_insert(pair.recording, change)
      }
    }
  }

  found.values()
}

data Round { verdicts: List<Verdict>, evidence: Map<Pair, List<Evidence>> }

fn weigh_all(context: Context, orphans: [Orphan], intact: [Pair]) -> Round {
  var seekers = context.files.companions.map(file => Seeker { slot: file.label.slot, fits: [] })
  var evidence = Map<Pair, List<Evidence>>()
  for orphan in orphans {
    for one in take context.candidates(orphan) {
      seekers[orphan.companion].fits.push(Fit {
        recording: one.recording,
        points: total(one.evidence),
      })

      evidence[Pair { companion: orphan.companion, recording: one.recording }] = one.evidence
    }
  }

  Round { verdicts: verdicts.settle(seekers, intact), evidence }
}

fn Round.reunions(self) -> List<Pair> {
  var found = List<Pair>()
  for companion, verdict in @verdicts {
    if verdict is :reunion(fit) { found.push(Pair { companion, recording: fit.recording }) }
  }

  found
}

// The first round knows only the intact pairs, and the second also knows what the first proposed.
// There's no third, so that a guess isn't built on a chain of guesses.
pub fn take_survey(files: Archive) -> Survey {
  recordings = Catalog(files.recordings)
  same_name = pairs.with_same_name(files)
  in_place = renamed.find(files, recordings, same_name, orphans_of(files, same_name))
  intact = same_name + in_place.map(one => one.pair)
  learned = habits.learn(renamings(files, recordings, same_name, in_place))
  orphans = orphans_of(files, intact)

  at_first = Neighborhood(files, intact)
  proposed = weigh_all(
    Context { files, recordings, habits: learned, neighborhood: at_first },
    orphans,
    intact,
  ).reunions()
  neighborhood = Neighborhood(files, intact + proposed)
  last = weigh_all(Context { files, recordings, habits: learned, neighborhood }, orphans, intact)
  Survey {
    intact,
    renamed: in_place,
    habits: learned.all(),
    verdicts: last.verdicts,
    evidence: last.evidence,
  }
}
