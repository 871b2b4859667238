// Puts the steps of the survey together.
import ./archive { Archive }
import ./catalog { Catalog }
import ./evidence { Evidence, crowd, total }
import ./fragments { Comparison, compare }
import ./habits { Habit, Habits }
import ./names
import ./orphans { Orphan, orphans_of }
import ./pairs
import ./renamed { Renamed }
import ./verdicts { Fit, Pair, Seeker, Verdict }

// A recording that fits worse than this isn't worth anyone's time.
const enough_to_mention = 25

// `intact` has the pairs in `renamed` too.
pub data Survey {
  intact: List<Pair>,
  renamed: List<Renamed>,
  habits: List<Habit>,
  verdicts: List<Verdict>,
  evidence: Map<Pair, List<Evidence>>,
}

// All that the evidence is drawn from.
data Context { files: read Archive, recordings: read Catalog, habits: read Habits }

fn Context.bytes(self, recording: Size) -> Int {
  @files.recordings[recording].size else panic("the catalog never offers a link")
}

// Returns the recordings that some clue singles out, in the archive's order.
fn Context.leads(self, orphan: Orphan) -> List<Size> {
  var found = Set.of(orphan.size_leads(@recordings))
  for name in orphan.old_names.flat_map(one => [one.fragments, @habits.predict(one.fragments)]) {
    for fragment in name {
      holders = @recordings.with_fragment(fragment)
      if holders.size <= crowd { found.extend(holders) }
    }

    var namesakes = @recordings.with_all(name)
    if namesakes.size > crowd {
      namesakes.retain(recording => not orphan.rules_out(@bytes(recording)))
    }

    if namesakes.size <= crowd { found.extend(namesakes) }
  }

  found.keys().sorted()
}

fn Context.weigh(self, orphan: Orphan, recording: Size) -> List<Evidence> {
  var found = names.weigh(orphan.old_names, @recordings.titles[recording], @recordings, @habits)
  if orphan.weigh_size(@bytes(recording), @recordings) is some(item) { found.push(item) }
  found
}

// Compares the old and new names of each recording in an intact pair, where the old one is known.
// If a companion was renamed along with its recording, only its text still has the old name.
fn renamings(
  files: Archive,
  recordings: Catalog,
  same_name: [Pair],
  in_place: [Renamed],
) -> List<Comparison> {
  var found = Map<Size, Comparison>()
  for at, pair in same_name + in_place.map(one => one.pair) {
    known = names.old_names(files.companions[pair.companion]).filter(name => {
      name.source is :stated or (name.source is :stem and at >= same_name.size)
    })

    for name in known {
      change = compare(name.fragments, recordings.titles[pair.recording])
      is_changed = not (change.missing.is_empty() and change.extra.is_empty())
      if is_changed and not name.fragments.is_empty() {
        _ = found.get_or_insert(pair.recording, change)
      }
    }
  }

  found.values()
}

pub fn take_survey(files: Archive) -> Survey {
  recordings = Catalog(files.recordings)
  same_name = pairs.with_same_name(files)
  in_place = renamed.find(files, recordings, same_name, orphans_of(files, same_name))
  intact = same_name + in_place.map(one => one.pair)
  learned = habits.learn(renamings(files, recordings, same_name, in_place))
  context = Context { files, recordings, habits: learned }

  var seekers = files.companions.map(file => Seeker { slot: file.label.slot, fits: [] })
  var evidence = Map<Pair, List<Evidence>>()
  for orphan in orphans_of(files, intact) {
    for recording in context.leads(orphan) {
      found = context.weigh(orphan, recording)
      if total(found) < enough_to_mention { continue }
      seekers[orphan.companion].fits.push(Fit { recording, points: total(found) })
      evidence[Pair { companion: orphan.companion, recording }] = found
    }
  }

  Survey {
    intact,
    renamed: in_place,
    habits: learned.all(),
    verdicts: verdicts.settle(seekers, intact),
    evidence,
  }
}
