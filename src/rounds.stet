// Weighs every orphan once, and settles what becomes of each.
part proofs/rounds

import ./archive { Archive }
import ./evidence { Evidence, sum_of, total }
import ./fitting { Candidate, Context, Inquiry, lists }
import ./orphans { Orphan, are_orphans_of }
import ./verdicts { Fit, Pair, Seeker, Verdict, is_among_best, is_clear_fit, is_free, leads_rivals }

// `evidence` is for each fit that was weighed and is worth a mention. `unequaled` has the
// companions whose weak fit was held against every other recording, and has no equal.
pub data Round {
  verdicts: List<Verdict>,
  evidence: Map<Pair, List<Evidence>>,
  unequaled: Set<Size>,
}

pub spec fn explains(evidence: Map<Pair, List<Evidence>>, companion: Size, fit: Fit) -> Bool {
  evidence.get(Pair { companion, recording: fit.recording }) is some(items)
    and sum_of(items) == fit.points
}

// Returns the fits in the archive's order, and adds what speaks for each to `evidence`.
fn keep_evidence(
  edit evidence: Map<Pair, List<Evidence>>,
  companion: Size,
  take candidates: List<Candidate>,
) -> List<Fit> {
  proved require candidates.all_distinct(one => one.recording)
  claim result.all_distinct(fit => fit.recording)
  claim every fit: Fit { result.has(fit) == lists(old candidates, fit) }
  claim every one in old candidates {
    any fit in result {
      fit.recording == one.recording and fit.points == sum_of(one.evidence)
    }
  }

  claim every fit in result { explains(evidence, companion, fit) }
  claim every pair: Pair {
    pair.companion == companion or evidence.get(pair) == (old evidence).get(pair)
  }

  candidates.sort_by(one => one.recording)
  fits = candidates.map(one => Fit { recording: one.recording, points: total(one.evidence) })
  prove fits.all_distinct(fit => fit.recording)
  for at, one in take candidates {
    invariant every fit in fits[..at] { explains(evidence, companion, fit) }

    evidence[Pair { companion, recording: one.recording }] = one.evidence
  }

  fits
}

// The fits are true, and they leave out no recording that matters.
spec fn are_fits_of(fits: [Fit], inquiry: Inquiry, context: Context) -> Bool {
  (every fit in fits { context.gives(inquiry, fit.recording, fit.points) }) and every fit: Fit {
    if context.gives(inquiry, fit.recording, fit.points) and not fits.has(fit) {
      not (context.is_lead(inquiry, fit.recording) and fit.points >= 25)
        and if (any good in fits {
          context.is_free(inquiry, good.recording) and good.points >= 40
        }) {
          any best in fits {
            context.is_free(inquiry, best.recording) and best.points >= fit.points + 10
          }
        }
    }
  }
}

data Weighed { seekers: List<Seeker>, evidence: Map<Pair, List<Evidence>> }

spec fn Weighed.is_in_order(self, context: Context) -> Bool {
  @seekers.size == context.files.companions.size and every companion, seeker in @seekers {
    seeker.slot == context.files.companions[companion].label.slot
      and seeker.fits.all_distinct(fit => fit.recording)
      and every fit in seeker.fits { explains(@evidence, companion, fit) }
  }
}

spec fn has_weighed(seekers: [Seeker], orphans: [Orphan], context: Context) -> Bool {
  every orphan in orphans {
    context.inquiry(orphan) returns _
      and seekers.get(orphan.companion) is some(seeker)
      and are_fits_of(seeker.fits, context.inquiry(orphan), context)
  }
}

fn weigh_all(context: Context, orphans: [Orphan]) -> Weighed {
  proved require context.recordings.covers(context.files.recordings)
  proved require orphans.all_distinct(orphan => orphan.companion)
  claim result.is_in_order(context) and has_weighed(result.seekers, orphans, context)

  var found = Weighed {
    seekers: context.files.companions.map(file => Seeker { slot: file.label.slot, fits: [] }),
    evidence: Map(),
  }

  for orphan in orphans {
    inquiry = context.inquiry(orphan)
    candidates = context.candidates(inquiry)
    spec listed = candidates
    fits = keep_evidence(edit found.evidence, orphan.companion, candidates)
    proof lists_all_that_matter(fits, listed, inquiry, context)
    found.seekers[orphan.companion].fits = fits
  }

  found
}

// Of all the free recordings in the archive, none fits better than this one by 10 points.
spec fn is_best(fit: Fit, inquiry: Inquiry, context: Context) -> Bool {
  is_open(fit, inquiry, context) and every other: Fit {
    if is_open(other, inquiry, context) { other.points < fit.points + 10 }
  }
}

// It leads every other free recording in the archive by 10 points.
spec fn is_best_alone(fit: Fit, inquiry: Inquiry, context: Context) -> Bool {
  is_open(fit, inquiry, context) and every other: Fit {
    if other != fit and is_open(other, inquiry, context) { other.points + 10 <= fit.points }
  }
}

// The recording is free, and gets these points whether or not it was weighed.
spec fn is_open(fit: Fit, inquiry: Inquiry, context: Context) -> Bool {
  context.gives(inquiry, fit.recording, fit.points) and context.is_free(inquiry, fit.recording)
}

// Rule 3, over every recording in the archive.
spec fn is_fair(verdict: Verdict, inquiry: Inquiry, context: Context) -> Bool {
  (if verdict is :reunion(chosen) {
    chosen.points >= 50 and is_best_alone(chosen, inquiry, context)
  })
    and every fit: Fit {
      every other: Fit {
        if verdict.shows(fit) and fit.points >= 40 and is_best(other, inquiry, context) {
          verdict.shows(other)
        }
      }
    }
}

// No other orphan of its kind and language comes within 10 points for this recording.
spec fn is_unrivaled(fit: Fit, companion: Size, orphans: [Orphan], context: Context) -> Bool {
  every rival in orphans {
    every points: i32 {
      if rival.companion != companion
          and context.files.slot_of(rival.companion) == context.files.slot_of(companion)
          and context.inquiry(rival) returns _
          and context.gives(context.inquiry(rival), fit.recording, points) {
        points + 10 <= fit.points
      }
    }
  }
}

spec fn is_clear(fit: Fit, inquiry: Inquiry, orphans: [Orphan], context: Context) -> Bool {
  fit.points >= 50
    and context.is_lead(inquiry, fit.recording)
    and is_best_alone(fit, inquiry, context)
    and is_unrivaled(fit, inquiry.orphan.companion, orphans, context)
    and every other: Fit {
      if context.gives(inquiry, other.recording, other.points) { other.points < fit.points + 10 }
    }
}

// Rules 1, 2 and 4, as far as the verdicts go. A weak fit counts, as a plan may mark it yes.
pub spec fn keep_rules(
  found: [Verdict],
  evidence: Map<Pair, List<Evidence>>,
  intact: [Pair],
  files: Archive,
) -> Bool {
  found.size == files.companions.size
    and (every companion, verdict in found {
      (verdict is :intact) == any pair in intact { pair.companion == companion }
    })
    and (every companion, verdict in found {
      if verdict is :reunion(fit) | :weak(fit) {
        (every pair in intact {
          not files.clash(pair, Pair { companion, recording: fit.recording })
        })
          and every second, another in found {
            if second != companion and another is :reunion(other) | :weak(other) {
              other.recording != fit.recording or files.slot_of(second) != files.slot_of(companion)
            }
          }
      }
    })
    and every companion, verdict in found {
      every fit: Fit {
        if verdict.shows(fit) { explains(evidence, companion, fit) }
      }
    }
}

spec fn are_unequaled(
  companions: Set<Size>,
  orphans: [Orphan],
  found: [Verdict],
  context: Context,
) -> Bool {
  every companion in companions {
    found.get(companion) is some(:weak(fit)) and any orphan in orphans {
      orphan.companion == companion
        and context.inquiry(orphan) returns _
        and context.is_unequaled(context.inquiry(orphan), fit)
    }
  }
}

// A weak fit may be shown alone just because its equals were never weighed.
fn unequaled_weak_fits(context: Context, orphans: [Orphan], found: [Verdict]) -> Set<Size> {
  proved require context.recordings.covers(context.files.recordings)
  claim are_unequaled(result, orphans, found, context)

  var unequaled = Set<Size>()
  for orphan in orphans {
    :weak(fit) = found[orphan.companion] else continue
    if not context.has_equal(context.inquiry(orphan), fit) { unequaled.add(orphan.companion) }
  }

  unequaled
}

pub fn play(context: Context, orphans: [Orphan], intact: [Pair], vets_weak_fits: Bool) -> Round {
  proved require context.recordings.covers(context.files.recordings)
  proved require are_orphans_of(orphans, context.files, intact)
  proved require context.files.are_places_of(context.filled, intact)
  claim keep_rules(result.verdicts, result.evidence, intact, context.files)
  claim are_unequaled(result.unequaled, orphans, result.verdicts, context)
  claim every orphan in orphans {
    if context.inquiry(orphan) returns inquiry {
      is_fair(result.verdicts[orphan.companion], inquiry, context)
    }
  }

  claim every orphan in orphans {
    every fit: Fit {
      if context.inquiry(orphan) returns inquiry {
        if is_clear(fit, inquiry, orphans, context) {
          result.verdicts[orphan.companion] == :reunion(fit)
        }
      }
    }
  }

  weighed = weigh_all(context, orphans)
  found = verdicts.settle(weighed.seekers, intact)
  prove every orphan in orphans {
    if context.inquiry(orphan) returns inquiry {
      are_fits_of(weighed.seekers[orphan.companion].fits, inquiry, context)
        and agree_on_room(weighed.seekers, intact, inquiry, context)
    }
  }

  prove every orphan in orphans {
    if context.inquiry(orphan) returns inquiry {
      is_fair(found[orphan.companion], inquiry, context)
    }
  } by {
    verdict_is_fair(
      found[orphan.companion],
      weighed.seekers,
      intact,
      context.inquiry(orphan),
      context,
    )
  }

  prove every orphan in orphans {
    every fit: Fit {
      if context.inquiry(orphan) returns inquiry {
        if is_clear(fit, inquiry, orphans, context) {
          weighed.seekers[orphan.companion].fits.has(fit)
            and is_clear_fit(weighed.seekers, intact, orphan.companion, fit)
        }
      }
    }
  } by {
    if is_clear(fit, context.inquiry(orphan), orphans, context) {
      stays_clear(fit, weighed, intact, context.inquiry(orphan), orphans, context)
    }
  }

  unequaled = if vets_weak_fits {
    unequaled_weak_fits(context, orphans, found)
  } else {
    Set<Size>()
  }

  Round { verdicts: found, evidence: take weighed.evidence, unequaled }
}

pub proof fn vetting_changes_no_verdict(context: Context, orphans: [Orphan], intact: [Pair]) {
  require context.recordings.covers(context.files.recordings)
  require are_orphans_of(orphans, context.files, intact)
  require context.files.are_places_of(context.filled, intact)
  claim if play(context, orphans, intact, vets_weak_fits: true) returns vetted {
    if play(context, orphans, intact, vets_weak_fits: false) returns plain {
      vetted.verdicts == plain.verdicts
    }
  }
}
