// Decides what becomes of each companion, given how well it fits each recording. The family's three
// rules are kept here, so they hold however the evidence is weighed.
//
// Companions and recordings are known by their positions in the archive's two lists.

// Two fits are equally good unless they're at least this many points apart.
pub const margin = 10

// A fit below this is only worth a listen.
pub const enough_to_propose = 50

pub type Kind = transcript | notes

// A recording has room for one companion in each slot.
pub data Slot { kind: Kind, language: Text? = none }

pub data Place { recording: Size, slot: Slot }
pub data Pair { companion: Size, recording: Size }
pub data Fit { recording: Size, points: i32 }

// A companion, and the recordings that it may belong to.
pub data Seeker { slot: Slot, fits: List<Fit> }

pub type Verdict =
  | intact
  | reunion(Fit)
  | tie(List<Fit>)                  // These recordings fit equally well.
  | contested(Fit, rival: Size)     // Another companion fits this place equally well.
  | overshadowed(Fit, better: Fit)  // A recording whose place is filled fits better.
  | weak(Fit)
  | outdone(Fit, rival: Size)  // Another companion fits this place better.
  | no_room(Fit)               // Intact pairs fill every place that it fits.
  | unmatched

data Bid { companion: Size, points: i32 }

fn is_clearly_better(points: i32, other: i32) -> Bool { Int(points) >= Int(other) + margin }

// Returns the free recordings that no other free recording clearly beats.
fn front_runners(seeker: Seeker, filled: Set<Place>) -> List<Fit> {
  free =
    seeker.fits.filter(fit => not filled.has(Place { recording: fit.recording, slot: seeker.slot }))
  best = free.max_by(fit => fit.points) else return []
  free.filter(fit => not is_clearly_better(best.points, fit.points))
}

fn judge(companion: Size, seeker: Seeker, front: [Fit], bids: Map<Place, List<Bid>>) -> Verdict {
  best = seeker.fits.max_by(fit => fit.points) else return :unmatched
  if front.is_empty() { return :no_room(best) }
  if front.size > 1 { return :tie(copy front) }

  fit = front[0]
  others = bids[Place { recording: fit.recording, slot: seeker.slot }].filter(
    bid => bid.companion != companion
  )
  if others.max_by(bid => bid.points) is some(rival) {
    if is_clearly_better(rival.points, fit.points) { return :outdone(fit, rival.companion) }
    if not is_clearly_better(fit.points, rival.points) { return :contested(fit, rival.companion) }
  }

  if is_clearly_better(best.points, fit.points) { return :overshadowed(fit, best) }
  if fit.points < enough_to_propose { :weak(fit) } else { :reunion(fit) }
}

// Returns a verdict for each companion. One that loses its best place isn't passed on to its second
// best, since it's more likely a spare copy than a stranger's companion.
pub fn settle(seekers: [Seeker], intact: [Pair]) -> List<Verdict> {
  together = Set.of(intact.map(pair => pair.companion))
  filled = Set.of(intact.map(pair => Place {
    recording: pair.recording,
    slot: seekers[pair.companion].slot,
  }))

  fronts = List.filled_by(seekers.size, companion => {
    if together.has(companion) { List<Fit>() } else { front_runners(seekers[companion], filled) }
  })

  var bids = Map<Place, List<Bid>>()
  for companion, front in fronts {
    for fit in front {
      place = Place { recording: fit.recording, slot: seekers[companion].slot }
      bids.get_or_insert(place, []).push(Bid { companion, points: fit.points })
    }
  }

  List.filled_by(seekers.size, companion => {
    if together.has(companion) { return Verdict.intact }
    judge(companion, seekers[companion], fronts[companion], bids)
  })
}
