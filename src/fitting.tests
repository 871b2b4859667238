import random
import ./comparisons { compare }
import ./helpers { archive_of }
import ./orphans { orphans_of }
import ./survey { take_survey }

const old_titles = ["duga #", "duga #", "sj #", "REC #", "kaira kela # 1998", "tape #", "#"]
const new_titles = ["duga #", "duga #", "duga kela #", "Sunjata #", "REC #", "# kaira", "#"]
const mentions = ["", "", "", "5 KB", "5000 bytes", "7000 bytes", "File: duga 2.wav"]

// Short series of a few titles and sizes, so that most clues are true of more than 50 recordings.
// The first two folders teach the habits of writing "Sunjata" for "sj" and of dropping "tape".
fn crowded_archive(edit rng: random.Rng) -> Archive {
  var listing = "s/sj 1.txt\ns/sj 2.txt\ns/Sunjata 1.mp3\ns/Sunjata 2.mp3"
  listing.add("\nt/tape 1.txt\nt/tape 2.txt\nt/1.mp3\nt/2.mp3")
  usual = new_titles[rng.below(new_titles.size)]
  for folder in 0..90 {
    title = if rng.below(4) > 0 { usual } else { new_titles[rng.below(new_titles.size)] }
    shift = if rng.below(8) == 0 { 1 } else { 0 }
    old_title = old_titles[rng.below(old_titles.size)]
    for part in 1..=3 {
      size = ["5000", "5000", "5100", "{6000 + 3 * folder + part}"][rng.below(4)]
      stem = (if rng.below(12) == 0 { "sori #" } else { title }).replace("#", "{part + shift}")
      listing.add("\nx{folder}/{stem}.mp3 = {size}")
      if folder >= 8 { continue }
      mention = if rng.below(3) == 0 { "{size} bytes" } else { mentions[rng.below(mentions.size)] }
      home = if folder % 2 == 0 { "x" } else { "box" }
      listing.add("\n{home}{folder}/{old_title.replace("#", "{part}")}.txt = {mention}")
    }
  }

  archive_of(listing)
}

type Seed = Int where 0 <= it <= 999

fn for_each_inquiry(seed: Seed, check: fn(Context, Inquiry)) {
  var rng = random.new(u64(seed))
  files = crowded_archive(edit rng)
  found = take_survey(files)
  reunited = found.evidence.keys().filter(pair => {
    found.verdicts[pair.companion] is :reunion(fit) and fit.recording == pair.recording
  })

  recordings = Catalog(files.recordings)
  learned = habits.learn(found.guesses.map(one => {
    old_name = names.old_names(files.companions[one.pair.companion])[0]
    compare(old_name.fragments, recordings.titles[one.pair.recording])
  }))

  neighborhood = Neighborhood(files, found.intact + reunited)
  lineup = Lineup(files, recordings, found.intact + reunited)
  filled = Set.of(found.intact.map(pair => files.place_of(pair)))
  context = Context { files, recordings, habits: learned, neighborhood, lineup, filled }
  for orphan in orphans_of(files, found.intact) { check(context, context.inquiry(orphan)) }
}

test "a good fit is held against every recording, as if each had been weighed" (seed: Seed) {
  set_time_limit(120s)
  for_each_inquiry(seed, (context, inquiry) => {
    listed = context.candidates(inquiry)
    free = listed.filter(one => context.has_room(inquiry.orphan, one.recording))
    best = free.map(one => total(one.evidence)).max() else return
    if best < 40 { return }
    for recording in 0..context.files.recordings.size {
      evidence = context.weigh(inquiry, recording)
      if total(evidence) + 10 > best {
        expect listed.count(one => one == Candidate { recording, evidence }) == 1
      }
    }
  })
}

test "a fit's equal is found, as if every recording had been weighed" (seed: Seed) {
  set_time_limit(120s)
  for_each_inquiry(seed, (context, inquiry) => {
    fits = List.filled_by(context.files.recordings.size, recording => Fit {
      recording,
      points: total(context.weigh(inquiry, recording)),
    })

    free = fits.filter(fit => fit.points >= 25 and context.has_room(inquiry.orphan, fit.recording))
    for fit in free.sorted_by(one => -one.points).first_items(2) {
      expect context.has_equal(inquiry, fit)
        == free.any(other => other != fit and other.points + 10 > fit.points)
    }
  })
}
