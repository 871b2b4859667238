// Puts the steps of the survey together.
import ./archive { Archive }
import ./catalog { Catalog }
import ./evidence { Evidence, crowd, total }
import ./names { OldName }
import ./pairs
import ./verdicts { Fit, Pair, Seeker, Verdict }

// A recording that fits worse than this isn't worth anyone's time.
const enough_to_mention = 25

pub data Survey { intact: List<Pair>, verdicts: List<Verdict>, evidence: Map<Pair, List<Evidence>> }

// Returns the recordings that some clue singles out, in the archive's order.
fn leads(old_names: [OldName], recordings: Catalog) -> List<Size> {
  var found = Set<Size>()
  for name in old_names {
    for fragment in name.fragments {
      holders = recordings.with_fragment(fragment)
      if holders.size <= crowd { found.extend(holders) }
    }

    namesakes = recordings.with_all(name.fragments)
    if namesakes.size <= crowd { found.extend(namesakes) }
  }

  found.keys().sorted()
}

pub fn take_survey(files: Archive) -> Survey {
  recordings = Catalog(files.recordings)
  intact = pairs.with_same_name(files)
  together = Set.of(intact.map(pair => pair.companion))

  var seekers = List<Seeker>(), evidence = Map<Pair, List<Evidence>>()
  for companion, file in files.companions {
    var fits = List<Fit>()
    if not together.has(companion) {
      old_names = names.old_names(file)
      for recording in leads(old_names, recordings) {
        found = names.weigh(old_names, recordings.titles[recording], recordings)
        if total(found) < enough_to_mention { continue }
        fits.push(Fit { recording, points: total(found) })
        evidence[Pair { companion, recording }] = found
      }
    }

    seekers.push(Seeker { slot: file.label.slot, fits })
  }

  Survey { intact, verdicts: verdicts.settle(seekers, intact), evidence }
}
