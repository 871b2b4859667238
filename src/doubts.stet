// Sets aside the guessed pairs that would hide a free recording of the companion's very name.
part proofs/doubts

import ./archive { Archive }
import ./catalog { Catalog }
import ./evidence { crowd }
import ./fragments { has_word }
import ./names { OldName }
import ./namesakes { has_very_name, is_titled }
import ./orphans { Orphan, sibling_key }
import ./verdicts { Pair, Place, Slot }

// The recording has the orphan's very name, or the very file name that it gives, and that name has
// a word of its own and is in no more than 50 recordings' names.
pub spec fn is_rare_namesake(recording: Size, orphan: Orphan, recordings: Catalog) -> Bool {
  any name in orphan.old_names { is_rare_namesake_by(name, recording, orphan, recordings) }
}

spec fn is_rare_namesake_by(
  name: OldName,
  recording: Size,
  orphan: Orphan,
  recordings: Catalog,
) -> Bool {
  orphan.old_names.first() is some(own)
    and (any fragment in (if name.source is :stated { name } else { own }).fragments {
      fragment.sort is :word
    })
    and recordings.with_all(name.fragments) returns _
    and recordings.with_all(name.fragments).size <= 50
    and recordings.with_all(name.fragments).has(recording)
    and is_titled(recording, name.fragments, recordings)
}

// The guessed recording has the exact size, or the very name itself.
pub spec fn is_firm(recording: Size, orphan: Orphan, files: Archive, recordings: Catalog) -> Bool {
  is_rare_namesake(recording, orphan, recordings)
    or (files.recordings.get(recording) is some(file)
      and file.size is some(bytes)
      and orphan.gives_exactly(bytes))
}

// An alternative to the guessed recording has the very name in another folder, and no size rules it
// out.
spec fn is_alternative(
  recording: Size,
  orphan: Orphan,
  files: Archive,
  recordings: Catalog,
) -> Bool {
  is_rare_namesake(recording, orphan, recordings)
    and files.recordings.get(recording) is some(file)
    and files.folder_of(orphan.companion) != file.at.folder
    and file.size is some(bytes)
    and orphan.allows(bytes)
}

// Some alternative has room for the orphan and its siblings, beside the `intact` pairs.
pub spec fn has_free_alternative(
  orphan: Orphan,
  intact: [Pair],
  files: Archive,
  recordings: Catalog,
) -> Bool {
  files.slot_of(orphan.companion) is some(own) and any recording: Size {
    is_alternative(recording, orphan, files, recordings)
      and every slot in orphan.sibling_slots + [own] {
        not files.fills(intact, Place { recording, slot })
      }
  }
}

// Rule 8: the guess is firm, or no free recording has the very name.
pub spec fn hides_nothing(
  guess: Pair,
  intact: [Pair],
  orphans: [Orphan],
  files: Archive,
  recordings: Catalog,
) -> Bool {
  every orphan in orphans {
    if orphan.companion == guess.companion {
      is_firm(guess.recording, orphan, files, recordings)
        or not has_free_alternative(orphan, intact, files, recordings)
    }
  }
}

// The guess isn't firm, and some guess in its folder is set `aside` for a free alternative.
pub spec fn has_cause(
  guess: Pair,
  aside: [Pair],
  intact: [Pair],
  orphans: [Orphan],
  files: Archive,
  recordings: Catalog,
) -> Bool {
  (any orphan in orphans {
    orphan.companion == guess.companion and not is_firm(guess.recording, orphan, files, recordings)
  })
    and any orphan in orphans {
      files.folder_of(orphan.companion) == files.folder_of(guess.companion)
        and (any pair in aside { pair.companion == orphan.companion })
        and has_free_alternative(orphan, intact, files, recordings)
    }
}

// No orphan is there twice, or is guessed to be with two recordings.
pub spec fn are_guesses_for(guessed: [Pair], orphans: [Orphan]) -> Bool {
  orphans.all_distinct(orphan => orphan.companion) and every a in guessed {
    every b in guessed { a.companion != b.companion or a == b }
  }
}

// Each has two recordings or more, and lies in one folder.
pub spec fn are_runs(runs: [List<Pair>], files: Archive) -> Bool {
  every run in runs {
    (any a in run {
      any b in run { a.recording != b.recording }
    })
      and every a in run {
        every b in run { files.folder_of(a.companion) == files.folder_of(b.companion) }
      }
  }
}

// It takes a telling name to overturn a guess, so one with no word, or that a crowd has, is no use.
fn rare_namesakes_by(name: OldName, orphan: Orphan, recordings: Catalog) -> List<Size> {
  require orphan.old_names.size > 0
  claim every recording: Size {
    result.has(recording) == is_rare_namesake_by(name, recording, orphan, recordings)
  }

  // Neither a tag nor the folder's name is a word of the companion's own.
  own = if name.source is :stated { name.fragments[..] } else { orphan.own_name() }
  if not has_word(own) { return [] }
  holders = recordings.with_all(name.fragments)
  if holders.size > crowd { return [] }
  holders.filter(recording => has_very_name(recording, name.fragments, recordings))
}

fn rare_namesakes(orphan: Orphan, recordings: Catalog) -> List<Size> {
  claim every recording: Size {
    result.has(recording) == is_rare_namesake(recording, orphan, recordings)
  }

  orphan.old_names.flat_map(name => rare_namesakes_by(name, orphan, recordings))
}

// A guessed pair that's set aside if it, or a sibling's, has an alternative with room for all the
// `slots`.
data Doubt { pair: Pair, siblings: (Text, Text), slots: List<Slot>, alternatives: List<Size> }

// Returns none if the guessed recording has the exact size, or such a very name itself.
fn doubt_of(files: Archive, recordings: Catalog, orphan: Orphan, pair: Pair) -> Doubt? {
  proved require pair.companion == orphan.companion
  claim (result is none) == is_firm(pair.recording, orphan, files, recordings)
  claim if result is some(doubt) {
    doubt.pair == pair and doubt.is_about(orphan, files, recordings)
  }

  namesakes = rare_namesakes(orphan, recordings)
  if namesakes.has(pair.recording) or orphan.is_exact_size(files.recordings[pair.recording]) {
    return none
  }

  companion = files.companions[pair.companion]
  alternatives = namesakes.filter(recording => {
    file = files.recordings[recording]
    file.at.folder != companion.at.folder
      and file.size is some(bytes)
      and not orphan.rules_out(bytes)
  })

  slots = orphan.sibling_slots + [companion.label.slot]
  Doubt { pair, siblings: sibling_key(companion), slots, alternatives }
}

fn Doubt.has_free_alternative(self, filled: Set<Place>) -> Bool {
  claim result == @is_open(filled)

  @alternatives.any(recording => not @slots.any(slot => filled.has(Place { recording, slot })))
}

// One recording that was renamed in some way could be chance, so a run takes two.
pub fn is_run(pairs: [Pair]) -> Bool {
  claim result == any a in pairs {
    any b in pairs { a.recording != b.recording }
  }

  pairs.any(pair => pair.recording != pairs[0].recording)
}

fn doubts_of(
  files: Archive,
  recordings: Catalog,
  orphans: [Orphan],
  guessed: [Pair],
) -> List<Doubt> {
  proved require are_guesses_for(guessed, orphans)
  claim are_doubts_of(result, guessed, orphans, files, recordings)

  by_companion = Map.of(guessed, pair => (pair.companion, pair))
  prove every pair in guessed { by_companion.get(pair.companion) == pair }
  var found = List<Doubt>()
  for at, orphan in orphans {
    invariant are_doubts_of(found, guessed, orphans[..at], files, recordings)

    pair = by_companion.get(orphan.companion) else continue
    if doubt_of(files, recordings, orphan, pair) is some(doubt) { found.push(doubt) }
  }

  found
}

// A pair that's set aside can't vouch for the rest of its run.
fn is_vouched_for(run: [Pair], doubted: Set<(Text, Text)>, files: Archive) -> Bool {
  claim result
    or (every a in run {
      every b in run { a.recording == b.recording }
    })
    or any pair in run {
      any key in doubted { key.0 == files.folder_of(pair.companion) }
    }

  is_run(run.filter(pair => not doubted.has(sibling_key(files.companions[pair.companion]))))
}

// Returns the guesses that are no longer in doubt, and drops the runs that are vouched for.
fn cleared_of(
  open: [Doubt],
  filled: Set<Place>,
  edit runs: List<List<Pair>>,
  files: Archive,
) -> List<Pair> {
  proved require are_runs(runs, files)
  claim are_runs(runs, files)
  claim every pair in result {
    any doubt in open { doubt.pair == pair and not doubt.is_open(filled) }
  }

  claim every doubt in open {
    result.has(doubt.pair) or any cause in open {
      cause.is_open(filled)
        and (cause.siblings == doubt.siblings
          or cause.siblings.0 == files.folder_of(doubt.pair.companion))
    }
  }

  doubted =
    Set.of(open.filter(doubt => doubt.has_free_alternative(filled)).map(doubt => doubt.siblings))

  prove every key in doubted {
    any cause in open { cause.is_open(filled) and cause.siblings == key }
  }

  runs.retain(run => not is_vouched_for(run, doubted, files))
  unvouched = Set.of(runs.flat_map(run => run))
  prove every run in runs {
    any pair in run {
      any key in doubted { key.0 == files.folder_of(pair.companion) }
    }
  }

  prove every pair in unvouched {
    any key in doubted { key.0 == files.folder_of(pair.companion) }
  }

  open.filter_map(doubt => {
    if doubted.has(doubt.siblings) or unvouched.has(doubt.pair) { none } else { doubt.pair }
  })
}

// The doubts that are left, and the places that the pairs which stand fill.
data Settled { open: List<Doubt>, filled: Set<Place> }

// Clears doubts until no more can be.
fn settle_doubts(
  all: [Doubt],
  certain: [Pair],
  take runs: List<List<Pair>>,
  files: Archive,
) -> Settled {
  proved require are_runs(runs, files) and all.all_distinct(doubt => doubt.pair.companion)
  claim is_settled(all, result.open, result.filled, certain, files)

  var open = copy all, filled = files.places_of(certain)
  loop {
    invariant are_runs(runs, files)
    invariant every doubt in open { all.has(doubt) }
    invariant are_kept_places(filled, certain, all, open, files)
    invariant every doubt in all { open.has(doubt) or not doubt.is_open(filled) }

    cleared = cleared_of(open, filled, edit runs, files)
    if cleared.is_empty() { return Settled { open, filled } }

    spec were_open = open
    spec were_filled = filled
    filled.add_all(files.places_of(cleared))
    closed = Set.of(cleared)
    open.retain(doubt => not closed.has(doubt.pair))
    prove every doubt in all {
      if not doubt.is_open(were_filled) { not doubt.is_open(filled) }
    }

    prove every doubt in were_open {
      if cleared.has(doubt.pair) { not doubt.is_open(were_filled) }
    }

    prove every pair: Pair {
      is_kept(pair, certain, all, open)
        == (is_kept(pair, certain, all, were_open) or cleared.has(pair))
    }
  }
}

// The pairs that are intact once some guesses are set aside.
pub spec fn standing(same_name: [Pair], guessed: [Pair], aside: [Pair]) -> [Pair] {
  same_name + guessed.filter(pair => not aside.has(pair))
}

// Returns the guesses that can't stand. A guess that stands takes up room, which may clear another
// of doubt. But one that's in doubt takes up none, so two wrong guesses can't shield each other.
pub fn set_aside(
  files: Archive,
  recordings: Catalog,
  orphans: [Orphan],
  same_name: [Pair],
  guessed: [Pair],
  take runs: List<List<Pair>>,
) -> List<Pair> {
  proved require are_guesses_for(guessed, orphans) and are_runs(runs, files)
  claim every pair in result { guessed.has(pair) }
  claim every pair in guessed {
    result.has(pair)
      or hides_nothing(pair, standing(same_name, guessed, result), orphans, files, recordings)
  }

  claim every pair in result {
    has_cause(pair, result, standing(same_name, guessed, result), orphans, files, recordings)
  }

  all = doubts_of(files, recordings, orphans, guessed)
  in_doubt = Set.of(all.map(doubt => doubt.pair))
  certain = same_name + guessed.filter(pair => not in_doubt.has(pair))
  settled = settle_doubts(all, certain, runs, files)
  aside = settled.open.map(doubt => doubt.pair)
  prove every pair: Pair { aside.has(pair) == is_doubted(pair, settled.open) }

  spec intact = standing(same_name, guessed, aside)

  proof doubts_are_settled(
    all, settled.open, aside, settled.filled, certain, intact, guessed, orphans, files, recordings,
  )
  aside
}
