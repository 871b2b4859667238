// Puts the steps of the survey together.
import ./archive { Archive }
import ./pairs
import ./verdicts { Pair, Seeker, Verdict }

pub data Survey { intact: List<Pair>, verdicts: List<Verdict> }

pub fn take_survey(files: Archive) -> Survey {
  intact = pairs.with_same_name(files)
  seekers = files.companions.map(companion => Seeker { slot: companion.label.slot, fits: [] })
  Survey { intact, verdicts: verdicts.settle(seekers, intact) }
}
