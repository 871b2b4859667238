const notes = Slot { kind: :notes }
const french = Slot { kind: :transcript, language: "fr" }
const bambara = Slot { kind: :transcript, language: "bm" }

fn fit(recording: Size, points: i32) -> Fit { Fit { recording, points } }
fn seeker(slot: Slot, take fits: List<Fit>) -> Seeker { Seeker { slot, fits } }

test "a clear fit is proposed, from 50 points up" {
  expect settle([seeker(notes, [fit(0, 40), fit(1, 50)])], []) == [:reunion(fit(1, 50))]
  expect settle([seeker(notes, [fit(0, 49)])], []) == [:weak(fit(0, 49))]
  expect settle([seeker(notes, [])], []) == [:unmatched]
}

test "recordings less than 10 points apart are all shown" {
  expect settle([seeker(notes, [fit(0, 81), fit(1, 90), fit(2, 80), fit(3, 90)])], [])
    == [:tie([fit(0, 81), fit(1, 90), fit(3, 90)])]
}

test "an intact pair stays, however well either half fits elsewhere" {
  seekers = [
    seeker(notes, [fit(1, 500)]),
    seeker(notes, [fit(0, 500)]),
    seeker(french, [fit(0, 60)]),
  ]
  expect settle(seekers, [Pair { companion: 0, recording: 0 }])
    == [:intact, :no_room(fit(0, 500)), :reunion(fit(0, 60))]
}

test "a filled place casts doubt on a free one only if it fits clearly better" {
  intact = [Pair { companion: 0, recording: 0 }]
  expect settle([seeker(notes, []), seeker(notes, [fit(0, 60), fit(1, 60)])], intact)[1]
    == :reunion(fit(1, 60))
  expect settle([seeker(notes, []), seeker(notes, [fit(0, 70), fit(1, 60)])], intact)[1]
    == :overshadowed(fit(1, 60), fit(0, 70))
}

test "companions compete only within one kind and language" {
  expect settle([seeker(french, [fit(0, 60)]), seeker(bambara, [fit(0, 60)])], [])
    == [:reunion(fit(0, 60)), :reunion(fit(0, 60))]
  expect settle([seeker(french, [fit(0, 60)]), seeker(french, [fit(0, 69)])], [])
    == [:contested(fit(0, 60), 1), :contested(fit(0, 69), 0)]
  expect settle([seeker(french, [fit(0, 60), fit(1, 50)]), seeker(french, [fit(0, 70)])], [])
    == [:outdone(fit(0, 60), 1), :reunion(fit(0, 70))]
}

test "a companion that clearly belongs elsewhere is no rival" {
  expect settle([seeker(notes, [fit(0, 60)]), seeker(notes, [fit(0, 65), fit(1, 120)])], [])
    == [:reunion(fit(0, 60)), :reunion(fit(1, 120))]
}

test "one proposal doesn't settle another companion's tie" {
  expect settle([seeker(notes, [fit(0, 120)]), seeker(notes, [fit(0, 60), fit(1, 60)])], [])
    == [:reunion(fit(0, 120)), :tie([fit(0, 60), fit(1, 60)])]
}

// There are few recordings, slots and scores, so that they often collide.
type Few = Int where 0 <= it <= 2
type Level = Int where 8 <= it <= 14
data Drawn { slot: Few, levels: [Level?; 3], beside: Few? }

test "the order of the companions makes no difference to who is reunited" (drawn: List<Drawn>) {
  var seekers = List<Seeker>(), intact = List<Pair>()
  for companion, one in drawn {
    var fits = List<Fit>()
    for recording, level in one.levels {
      if level is some(n) { fits.push(fit(recording, i32(5 * n))) }
    }

    seekers.push(seeker([notes, french, bambara][one.slot], fits))
    if one.beside is some(recording) { intact.push(Pair { companion, recording }) }
  }

  mirrored = intact.map(pair => Pair { ..pair, companion: drawn.size - 1 - pair.companion })
  backward = settle(seekers.reversed(), mirrored).reversed()
  for companion, verdict in settle(seekers, intact) {
    if verdict is :reunion(_) or backward[companion] is :reunion(_) {
      expect verdict == backward[companion]
    }
  }
}
