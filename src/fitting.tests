import random
import ./comparisons { compare }
import ./helpers { archive_of, outcome }
import ./orphans { orphans_of }
import ./survey { take_survey }

const old_titles = ["duga #", "duga #", "sj #", "REC #", "kaira kela # 1998", "tape #", "#"]
const new_titles = ["duga #", "duga #", "duga kela #", "Sunjata #", "REC #", "# kaira", "#"]
const mentions = ["", "", "", "5 KB", "5000 bytes", "7000 bytes", "File: duga 2.wav"]

// Short series of a few titles and sizes, so that most clues are true of more than 50 recordings.
// The first two folders teach the habits of writing "Sunjata" for "sj" and of dropping "tape".
fn crowded_archive(edit rng: random.Rng) -> Archive {
  var listing = "s/sj 1.txt\ns/sj 2.txt\ns/Sunjata 1.mp3\ns/Sunjata 2.mp3"
  listing.add("\nt/tape 1.txt\nt/tape 2.txt\nt/1.mp3\nt/2.mp3")
  usual = new_titles[rng.below(new_titles.size)]
  for folder in 0..90 {
    title = if rng.below(4) > 0 { usual } else { new_titles[rng.below(new_titles.size)] }
    shift = if rng.below(8) == 0 { 1 } else { 0 }
    old_title = old_titles[rng.below(old_titles.size)]
    for part in 1..=3 {
      size = ["5000", "5000", "5100", "{6000 + 3 * folder + part}"][rng.below(4)]
      stem = (if rng.below(12) == 0 { "sori #" } else { title }).replace("#", "{part + shift}")
      listing.add("\nx{folder}/{stem}.mp3 = {size}")
      if folder >= 8 { continue }
      mention = if rng.below(3) == 0 { "{size} bytes" } else { mentions[rng.below(mentions.size)] }
      home = if folder % 2 == 0 { "x" } else { "box" }
      listing.add("\n{home}{folder}/{old_title.replace("#", "{part}")}.txt = {mention}")
    }
  }

  archive_of(listing)
}

type Seed = Int where 0 <= it <= 999

fn for_each_inquiry(seed: Seed, check: fn(Context, Inquiry)) {
  var rng = random.new(u64(seed))
  files = crowded_archive(edit rng)
  found = take_survey(files)
  reunited = found.evidence.keys().filter(pair => {
    found.verdicts[pair.companion] is :reunion(fit) and fit.recording == pair.recording
  })

  recordings = Catalog(files.recordings)
  learned = habits.learn(found.guesses.map(one => {
    old_name = names.old_names(files.companions[one.pair.companion])[0]
    compare(old_name.fragments, recordings.titles[one.pair.recording])
  }))

  neighborhood = Neighborhood(files, found.intact + reunited)
  lineup = Lineup(files, recordings, found.intact + reunited)
  filled = Set.of(found.intact.map(pair => files.place_of(pair)))
  context = Context { files, recordings, habits: learned, neighborhood, lineup, filled }
  for orphan in orphans_of(files, found.intact) { check(context, context.inquiry(orphan)) }
}

test "a good fit is held against every recording, as if each had been weighed" (seed: Seed) {
  set_time_limit(120s)
  for_each_inquiry(seed, (context, inquiry) => {
    listed = context.candidates(inquiry)
    free = listed.filter(one => context.has_room(inquiry.orphan, one.recording))
    best = free.map(one => total(one.evidence)).max() else return
    if best < 40 { return }
    for recording in 0..context.files.recordings.size {
      evidence = context.weigh(inquiry, recording)
      if total(evidence) + 10 > best {
        expect listed.count(one => one == Candidate { recording, evidence }) == 1
      }
    }
  })
}

test "a fit's equal is found, as if every recording had been weighed" (seed: Seed) {
  set_time_limit(120s)
  for_each_inquiry(seed, (context, inquiry) => {
    fits = List.filled_by(context.files.recordings.size, recording => Fit {
      recording,
      points: total(context.weigh(inquiry, recording)),
    })

    free = fits.filter(fit => fit.points >= 25 and context.has_room(inquiry.orphan, fit.recording))
    for fit in free.sorted_by(one => -one.points).first_items(2) {
      expect context.has_equal(inquiry, fit)
        == free.any(other => other != fit and other.points + 10 > fit.points)
    }
  })
}

test "a link is never offered" {
  expect outcome("duga.txt\nx/duga.mp3 = link\ny/duga.mp3") == "duga.txt -> y/duga.mp3"
}

test "common fragments can single a recording out together" {
  var listing = "tape 7 box 9.txt"
  for tape in 0..60 {
    for box in 0..60 { listing.add("\nx/tape {tape} box {box}.mp3") }
  }

  expect outcome(listing) == "tape 7 box 9.txt -> x/tape 7 box 9.mp3"
}

test "a common name and a common size together earn a listen" {
  var listing = "REC001.txt = 12 MB\nx/REC001.mp3 = 12000000"
  for n in 0..60 {
    listing.add("\n{n}/REC001.mp3 = 500\n{n}/REC002.mp3 = 12000000")
  }

  expect outcome(listing) == "REC001.txt maybe x/REC001.mp3"
}

test "recordings that fit equally well are all shown, however many share their clues" {
  copies = each(50, 51, 60)
  var listing =
    "a/lamban 2.txt\na/lamban 2.mp3\na/lamban 3.txt\na/sori 3.mp3\na/lamban 4.txt\na/lamban 4.mp3"
  for n in 0..copies {
    for part in 2..=4 { listing.add("\n{n}/lamban {part}.mp3") }
  }

  said = outcome(listing)
  expect said.starts_with("a/lamban 3.txt ties ") and said.count("/lamban 3.mp3") == copies
}

const gap_in_series = """
  a/lamban 2.txt
  a/lamban 2.mp3
  a/lamban 4.txt
  a/lamban 4.mp3
  a/sori 3.mp3 = 5000
  """

test "one more recording of the very name doesn't settle a tie for another" {
  copies = each(50, 51, 200)
  var listing = "a/lamban 3.txt\n{gap_in_series}"
  for n in 0..copies { listing.add("\n{n}/lamban 3.mp3") }
  said = outcome(listing)
  expect said.starts_with("a/lamban 3.txt ties a/sori 3.mp3 | ")
  expect said.count("/lamban 3.mp3") == copies
}

test "a crowd counts against another recording only if one of the very name is free" {
  (mention, copy_in_folder) = each(
    ("", "#/lamban 3.mp3\n#/lamban 3.txt"),
    ("", "#/lamban 3 kela.mp3"),
    ("5 KB", "#/lamban 3.mp3 = 9000"),
  )
  var listing = "a/lamban 3.txt = {mention}\n{gap_in_series}"
  for n in 0..51 { listing.add("\n{copy_in_folder.replace("#", "{n}")}") }
  files = archive_of(listing)
  expect outcome(listing) == "a/lamban 3.txt -> a/sori 3.mp3"
  expect take_survey(files).evidence[Pair { companion: 0, recording: 2 }]
    .all(item => item.points != -10)
}

test "a crowd doesn't count against a recording that has its name by a habit" {
  var listing =
    "a/lamban 3.txt\n{gap_in_series}\nh/lamban 7.txt\nh/lamban 8.txt\nh/sori 7.mp3\nh/sori 8.mp3"
  for n in 0..51 { listing.add("\n{n}/lamban 3.mp3") }
  found = take_survey(archive_of(listing))
  evidence = found.evidence[Pair { companion: 0, recording: 2 }]
  expect evidence.any(item => item.text.contains("habit"))
    and evidence.all(item => item.points != -10)
}

test "a recording that only its neighbors and its position point to can tie" {
  expect outcome("""
    a/tape 1.txt = File: bala.wav
    a/tape 2.txt = File: duga kita.wav
    a/tape 3.txt = File: yiri.wav
    x/bala.mp3
    x/yiri.mp3
    x/REC 7.mp3
    x/REC 8.mp3
    x/REC 9.mp3
    y/duga.mp3
    z/duga 1998 2.mp3
    z/duga 1998 4.mp3
    """)
    .contains("a/tape 2.txt ties x/REC 8.mp3 | y/duga.mp3")
}

test "a weak fit doesn't put a whole folder on the listening list" {
  var listing =
    "a/bala.txt\na/duga kela.txt = 5 KB\na/yiri.txt\nx/bala.mp3\nx/yiri.mp3\ny/duga kita.mp3 = 5000"
  for n in 0..60 { listing.add("\nx/take {n}.mp3 = 5000") }

  // The neighbors and the size give each take 30 points, against 35 for the shared word and the
  // size.
  expect outcome(listing).contains("a/duga kela.txt maybe y/duga kita.mp3\n")
}
