// Why a verdict on the recordings that were weighed holds for all of them.
part of rounds

proof fn lists_all_that_matter(
  fits: [Fit],
  listed: [Candidate],
  inquiry: Inquiry,
  context: Context,
) {
  require every fit: Fit { fits.has(fit) == lists(listed, fit) }
  require every one in listed { context.gives(inquiry, one.recording, sum_of(one.evidence)) }
  require every one in listed {
    any fit in fits {
      fit.recording == one.recording and fit.points == sum_of(one.evidence)
    }
  }

  require every fit: Fit {
    if context.is_lead(inquiry, fit.recording)
        and context.gives(inquiry, fit.recording, fit.points)
        and fit.points >= 25 {
      lists(listed, fit)
    }
  }

  require every fit: Fit {
    if (any good in listed {
      context.is_free(inquiry, good.recording) and sum_of(good.evidence) >= 40
    }) and context.gives(inquiry, fit.recording, fit.points) {
      lists(listed, fit) or any one in listed {
        context.is_free(inquiry, one.recording) and sum_of(one.evidence) >= fit.points + 10
      }
    }
  }

  claim are_fits_of(fits, inquiry, context)
}

spec fn agree_on_room(
  seekers: [Seeker],
  intact: [Pair],
  inquiry: Inquiry,
  context: Context,
) -> Bool {
  every recording: Size {
    context.is_free(inquiry, recording)
      == is_free(seekers, intact, inquiry.orphan.companion, recording)
  }
}

proof fn verdict_is_fair(
  verdict: Verdict,
  seekers: [Seeker],
  intact: [Pair],
  inquiry: Inquiry,
  context: Context,
) {
  require inquiry.orphan.companion < seekers.size
  require are_fits_of(seekers[inquiry.orphan.companion].fits, inquiry, context)
  require agree_on_room(seekers, intact, inquiry, context)
  require if verdict is :reunion(chosen) {
    seekers[inquiry.orphan.companion].fits.has(chosen)
      and is_clear_fit(seekers, intact, inquiry.orphan.companion, chosen)
  }

  require every fit: Fit {
    if verdict.shows(fit) {
      seekers[inquiry.orphan.companion].fits.has(fit)
        and is_among_best(seekers, intact, inquiry.orphan.companion, fit)
        and every other in seekers[inquiry.orphan.companion].fits {
          if is_among_best(seekers, intact, inquiry.orphan.companion, other) {
            verdict.shows(other)
          }
        }
    }
  }

  claim is_fair(verdict, inquiry, context)
}

proof fn stays_clear(
  fit: Fit,
  weighed: Weighed,
  intact: [Pair],
  inquiry: Inquiry,
  orphans: [Orphan],
  context: Context,
) {
  require weighed.is_in_order(context) and has_weighed(weighed.seekers, orphans, context)
  require are_orphans_of(orphans, context.files, intact)
  require inquiry.orphan.companion < weighed.seekers.size
  require are_fits_of(weighed.seekers[inquiry.orphan.companion].fits, inquiry, context)
  require agree_on_room(weighed.seekers, intact, inquiry, context)
  require is_clear(fit, inquiry, orphans, context)
  claim weighed.seekers[inquiry.orphan.companion].fits.has(fit)
  claim is_clear_fit(weighed.seekers, intact, inquiry.orphan.companion, fit)

  prove leads_rivals(weighed.seekers, intact, inquiry.orphan.companion, fit)
}
