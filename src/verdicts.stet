// Decides what becomes of each companion, given how well it fits each recording. The family's three
// rules are kept here, so they hold however the evidence is weighed.
//
// Companions and recordings are known by their positions in the archive's two lists.

// Two fits are equally good unless they're at least this many points apart.
pub const margin = 10

// A fit below this is only worth a listen.
pub const enough_to_propose = 50

pub type Kind = transcript | notes

// A recording has room for one companion in each slot.
pub data Slot { kind: Kind, language: Text? = none }

pub fn Slot.describe(self) -> Text {
  if @language is some(code) { "{@kind.name}, {code}" } else { @kind.name }
}

pub data Place { recording: Size, slot: Slot }
pub data Pair { companion: Size, recording: Size }
pub data Fit { recording: Size, points: i32 }

// A companion, and the recordings that it may belong to.
pub data Seeker { slot: Slot, fits: List<Fit> }

pub type Verdict =
  | intact
  | reunion(Fit)
  | tie(List<Fit>)                  // These recordings fit equally well.
  | contested(Fit, rival: Size)     // Another companion fits this place equally well.
  | overshadowed(Fit, better: Fit)  // A recording whose place is filled fits better.
  | weak(Fit)
  | outdone(Fit, rival: Size)  // Another companion fits this place better.
  | no_room(Fit)               // Intact pairs fill every place that it fits.
  | unmatched

// The recording is proposed, or offered for a listen.
pub spec fn Verdict.shows(self, fit: Fit) -> Bool {
  match self {
    :reunion(one) | :contested(one, _) | :overshadowed(one, _) | :weak(one) => one == fit
    :tie(fits) => fits.has(fit)
    :intact | :outdone(_, _) | :no_room(_) | :unmatched => false
  }
}

data Bid { companion: Size, points: i32 }

fn is_clearly_better(points: i32, other: i32) -> Bool { Int(points) >= Int(other) + margin }

fn Seeker.place(self, fit: Fit) -> Place { Place { recording: fit.recording, slot: @slot } }

// Returns the free recordings that no other free recording clearly beats.
fn front_runners(seeker: Seeker, filled: Set<Place>) -> List<Fit> {
  claim every fit in result { seeker.fits.has(fit) and not filled.has(seeker.place(fit)) }
  claim every fit in seeker.fits {
    filled.has(seeker.place(fit))
      or result.has(fit)
      or any best in result { best.points >= fit.points + margin }
  }

  claim every fit in result {
    every other in seeker.fits {
      filled.has(seeker.place(other)) or other.points < fit.points + margin
    }
  }

  claim if seeker.fits.all_distinct(fit => fit.recording) {
    result.all_distinct(fit => fit.recording)
  }

  free = seeker.fits.filter(fit => not filled.has(seeker.place(fit)))
  best = free.max_by(fit => fit.points) else return []
  free.filter(fit => not is_clearly_better(best.points, fit.points))
}

spec fn has_bid(bids: Map<Place, List<Bid>>, place: Place, companion: Size, points: i32) -> Bool {
  bids.get(place) is some(made) and made.has(Bid { companion, points })
}

spec fn are_made_by(bids: Map<Place, List<Bid>>, seekers: [Seeker], fronts: [List<Fit>]) -> Bool {
  every place, made in bids {
    every bid in made {
      seekers.get(bid.companion)?.slot == place.slot
        and fronts.get(bid.companion) is some(front)
        and front.has(Fit { recording: place.recording, points: bid.points })
    }
  }
}

// Each companion bids for the places of its front runners.
fn collect_bids(seekers: [Seeker], fronts: [List<Fit>]) -> Map<Place, List<Bid>> {
  require fronts.size == seekers.size
  claim every companion, front in fronts {
    every fit in front {
      has_bid(result, seekers[companion].place(fit), companion, fit.points)
    }
  }

  claim are_made_by(result, seekers, fronts)

  var bids = Map<Place, List<Bid>>()
  for companion, front in fronts {
    invariant are_made_by(bids, seekers, fronts)
    invariant every earlier in 0..companion {
      every fit in fronts[earlier] {
        has_bid(bids, seekers[earlier].place(fit), earlier, fit.points)
      }
    }

    for at, fit in front {
      invariant are_made_by(bids, seekers, fronts)
      invariant every earlier in 0..companion {
        every done in fronts[earlier] {
          has_bid(bids, seekers[earlier].place(done), earlier, done.points)
        }
      }

      invariant every done in front[..at] {
        has_bid(bids, seekers[companion].place(done), companion, done.points)
      }

      bids.get_or_insert(seekers[companion].place(fit), [])
        .push(Bid { companion, points: fit.points })
    }
  }

  bids
}

spec fn outbids(companion: Size, seeker: Seeker, fit: Fit, bids: Map<Place, List<Bid>>) -> Bool {
  bids.get(seeker.place(fit)) is some(made) and every bid in made {
    bid.companion == companion or bid.points + margin <= fit.points
  }
}

spec fn wins(companion: Size, seeker: Seeker, fit: Fit, bids: Map<Place, List<Bid>>) -> Bool {
  fit.points >= enough_to_propose
    and (every other in seeker.fits { other.points < fit.points + margin })
    and outbids(companion, seeker, fit, bids)
}

fn judge(companion: Size, seeker: Seeker, front: [Fit], bids: Map<Place, List<Bid>>) -> Verdict {
  claim result is not :intact
  claim if result is :reunion(chosen) {
    front.size == 1 and front[0] == chosen and wins(companion, seeker, chosen, bids)
  }

  claim if result is :weak(only) {
    front.size == 1 and front[0] == only and outbids(companion, seeker, only, bids)
  }

  claim if front.size == 1 and seeker.fits.size > 0 and wins(companion, seeker, front[0], bids) {
    result == :reunion(front[0])
  }

  claim (result is :unmatched) == seeker.fits.is_empty()
  claim every fit: Fit {
    if result.shows(fit) {
      front.has(fit) and every other in front { result.shows(other) }
    }
  }

  claim if front.size > 1 and seeker.fits.size > 0 { result is :tie(shown) and shown == front }

  best = seeker.fits.max_by(fit => fit.points) else return :unmatched
  if front.is_empty() { return :no_room(best) }
  if front.size > 1 { return :tie(copy front) }

  fit = front[0]
  others = bids[seeker.place(fit)].filter(bid => bid.companion != companion)
  if others.max_by(bid => bid.points) is some(rival) {
    if is_clearly_better(rival.points, fit.points) { return :outdone(fit, rival.companion) }
    if not is_clearly_better(fit.points, rival.points) { return :contested(fit, rival.companion) }
  }

  if is_clearly_better(best.points, fit.points) { return :overshadowed(fit, best) }
  if fit.points < enough_to_propose { :weak(fit) } else { :reunion(fit) }
}

pub spec fn is_free(seekers: [Seeker], intact: [Pair], companion: Int, recording: Int) -> Bool {
  every pair in intact {
    pair.recording != recording or seekers.get(pair.companion)?.slot != seekers.get(companion)?.slot
  }
}

pub spec fn is_among_best(seekers: [Seeker], intact: [Pair], companion: Int, fit: Fit) -> Bool {
  seekers.get(companion) is some(seeker)
    and is_free(seekers, intact, companion, fit.recording)
    and every other in seeker.fits {
      if is_free(seekers, intact, companion, other.recording) { other.points < fit.points + 10 }
    }
}

pub spec fn is_orphan(intact: [Pair], companion: Int) -> Bool {
  every pair in intact { pair.companion != companion }
}

// No other orphan of this kind and language has the recording among its best, within 10 points.
pub spec fn leads_rivals(seekers: [Seeker], intact: [Pair], companion: Int, fit: Fit) -> Bool {
  every rival, seeker in seekers {
    every bid in seeker.fits {
      if rival != companion
          and is_orphan(intact, rival)
          and seekers.get(companion)?.slot == seeker.slot
          and bid.recording == fit.recording
          and is_among_best(seekers, intact, rival, bid) {
        bid.points + 10 <= fit.points
      }
    }
  }
}

// A free recording with 50 points, which leads every other free one by 10, and trails no other
// by 10.
pub spec fn is_clear_fit(seekers: [Seeker], intact: [Pair], companion: Int, fit: Fit) -> Bool {
  seekers.get(companion) is some(seeker)
    and fit.points >= 50
    and is_free(seekers, intact, companion, fit.recording)
    and leads_rivals(seekers, intact, companion, fit)
    and every other in seeker.fits {
      if other != fit and is_free(seekers, intact, companion, other.recording) {
        other.points + 10 <= fit.points
      } else {
        other.points < fit.points + 10
      }
    }
}

// A companion that's `together` with a recording has none.
fn all_front_runners(seekers: [Seeker], intact: [Pair], together: Set<Size>) -> List<List<Fit>> {
  proved require every pair in intact { pair.companion < seekers.size }
  claim result.size == seekers.size
  claim every companion, front in result {
    every fit in front {
      not together.has(companion)
        and seekers[companion].fits.has(fit)
        and is_among_best(seekers, intact, companion, fit)
    }
  }

  claim every companion, seeker in seekers {
    every fit in seeker.fits {
      if not together.has(companion) and is_free(seekers, intact, companion, fit.recording) {
        result[companion].has(fit)
          or any best in result[companion] { best.points >= fit.points + 10 }
      }
    }
  }

  claim every companion, seeker in seekers {
    if seeker.fits.all_distinct(fit => fit.recording) {
      result[companion].all_distinct(fit => fit.recording)
    }
  }

  filled = Set.of(intact.map(pair => Place {
    recording: pair.recording,
    slot: seekers[pair.companion].slot,
  }))

  List.filled_by(seekers.size, companion => {
    if together.has(companion) { List<Fit>() } else { front_runners(seekers[companion], filled) }
  })
}

// Returns a verdict for each companion. One that loses its best place isn't passed on to its second
// best, since it's more likely a spare copy than a stranger's companion.
pub fn settle(seekers: [Seeker], intact: [Pair]) -> List<Verdict> {
  require intact.all(pair => pair.companion < seekers.size)
  claim result.size == seekers.size

  // An intact pair is never broken up, from either side.
  claim every companion, verdict in result {
    (verdict is :intact) == any pair in intact { pair.companion == companion }
  }

  claim every companion, verdict in result {
    if verdict is :reunion(chosen) | :weak(chosen) {
      is_free(seekers, intact, companion, chosen.recording)
    }
  }

  // No recording is given two companions of one kind and language, even if weak fits are taken up.
  claim every first, one in result {
    every second, another in result {
      if first != second and one is :reunion(a) | :weak(a) and another is :reunion(b) | :weak(b) {
        a.recording != b.recording or seekers[first].slot != seekers[second].slot
      }
    }
  }

  // A recording is chosen only if it fits well, and clearly better than every other free one.
  claim every companion, verdict in result {
    if verdict is :reunion(chosen) {
      seekers[companion].fits.has(chosen)
        and chosen.points >= 50
        and every other in seekers[companion].fits {
          if other != chosen and is_free(seekers, intact, companion, other.recording) {
            other.points + 10 <= chosen.points
          }
        }
    }
  }

  // It's chosen only if the companion also leads its rivals, and a clear fit is always chosen.
  claim every companion, verdict in result {
    if verdict is :reunion(chosen) { is_clear_fit(seekers, intact, companion, chosen) }
  }

  claim every companion, seeker in seekers {
    every fit in seeker.fits {
      if is_orphan(intact, companion)
          and seeker.fits.all_distinct(each => each.recording)
          and is_clear_fit(seekers, intact, companion, fit) {
        result[companion] == :reunion(fit)
      }
    }
  }

  // Nothing is said to fit an orphan only if nothing does.
  claim every companion, verdict in result {
    if verdict is :unmatched { seekers[companion].fits.is_empty() }
  }

  // Whatever is shown is among the best, and is shown with all the rest of those.
  claim every companion, verdict in result {
    every fit: Fit {
      if verdict.shows(fit) {
        seekers[companion].fits.has(fit)
          and is_among_best(seekers, intact, companion, fit)
          and every other in seekers[companion].fits {
            if is_among_best(seekers, intact, companion, other) { verdict.shows(other) }
          }
      }
    }
  }

  // When two free recordings fit an orphan best, and equally well, both are shown.
  claim every companion, verdict in result {
    every a in seekers[companion].fits {
      every b in seekers[companion].fits {
        if verdict is not :intact
            and a != b
            and is_among_best(seekers, intact, companion, a)
            and is_among_best(seekers, intact, companion, b) {
          verdict is :tie(shown) and shown.has(a) and shown.has(b)
        }
      }
    }
  }

  together = Set.of(intact.map(pair => pair.companion))
  fronts = all_front_runners(seekers, intact, together)
  bids = collect_bids(seekers, fronts)
  prove every companion, seeker in seekers {
    every fit in seeker.fits {
      if is_orphan(intact, companion)
          and seeker.fits.all_distinct(each => each.recording)
          and is_clear_fit(seekers, intact, companion, fit) {
        fronts[companion].size == 1
          and fronts[companion][0] == fit
          and wins(companion, seeker, fit, bids)
      }
    }
  } by {
    prove fronts[companion].has(fit)
    prove every other in fronts[companion] { other == fit }
    prove fronts[companion][0] == fit and fronts[companion][fronts[companion].size - 1] == fit
    prove fronts[companion].size == 1
    prove has_bid(bids, seeker.place(fit), companion, fit.points)
    prove every bid in bids[seeker.place(fit)] {
      bid.companion == companion or bid.points + 10 <= fit.points
    } by {
      prove fronts[bid.companion].has(Fit { recording: fit.recording, points: bid.points })
    }
  }

  List.filled_by(seekers.size, companion => {
    if together.has(companion) { return Verdict.intact }
    judge(companion, seekers[companion], fronts[companion], bids)
  })
}
