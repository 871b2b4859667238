// Applies drawn plans to drawn archives, and holds the results against whole surveys.
import random
import system { FakeDisk }
import ./helpers { listing_of_guesses, pairs_in, plan_for }
import ./survey { take_survey }
import ./verdicts { Slot }

// There are few of each, and they're alike, so that names often meet and are often misread.
table Home | path: Str {
  top      | ""
  box      | "box/"
  french   | "fr/"
  subs     | "transcripts/"
}

table Stem | text: Str {
  duga     | "Duga"
  lower    | "duga"
  dated    | "Duga (1998)"
  tagged   | "Duga.fr"
  notes    | "Duga notes"
  part     | "sj 1"
}

table Ending | text: Str {
  txt        | ".txt"
  md         | ".md"
  srt        | ".srt"
  french     | ".fr.vtt"
  bambara    | ".bm.txt"
}

table Contents | text: Str {
  nothing      | ""
  french       | "Language: fr"
  vietnamese   | "Language: vi"
  size         | "Size: 5 bytes"
  name         | "File: Duga.mp3"
}

data Sound { home: Home, stem: Stem, is_wav: Bool }
data Writing { home: Home, stem: Stem, ending: Ending, contents: Contents }

// A line of a plan, by positions among the companions and recordings that the archive then has.
data Pick { companion: u8, recording: u8 }

fn disk_with(sounds: [Sound], writings: [Writing]) -> FakeDisk {
  var disk = FakeDisk.new()
  for path in ["x/Duga (1998).mp3", "x/Kaira.mp3", "x/Kaira.wav", "y/a.fr.srt", "y/b.fr.vtt"] {
    disk.files["top/{path}"] = copy path.bytes
  }

  for one in sounds {
    (extension, contents) = if one.is_wav { ("wav", "sound") } else { ("mp3", "noises") }
    disk.files["top/{one.home.path}{one.stem.text}.{extension}"] = copy contents.bytes
  }

  // Each is numbered, so that no two can be taken for one another.
  for at, one in writings {
    disk.files["top/{one.home.path}{one.stem.text}{one.ending.text}"] =
      concat([one.contents.text, "\n{at}"])
  }

  disk
}

fn request_for(pick: Pick, files: Archive) -> Request {
  Request {
    companion: files.companions[Int(pick.companion) % files.companions.size].at.path(),
    recording: files.recordings[Int(pick.recording) % files.recordings.size].at.path(),
  }
}

// The paths of the companions that a survey finds in each place of each recording.
fn holders(files: Archive) -> Map<(Text, Slot), List<Text>> {
  var found = Map<(Text, Slot), List<Text>>()
  for pair in take_survey(files).intact {
    file = files.companions[pair.companion]
    found.get_or_insert((files.recordings[pair.recording].at.path(), file.label.slot), [])
      .push(file.at.path())
  }

  found
}

fn slot_at(path: Str, files: Archive) -> Slot {
  files.companions.first_where(file => file.at.path() == path)?.label.slot else panic("it's lost")
}

fn expect_together(move: Move, before: Archive, after: Archive) {
  (was, now) = (slot_at(move.old_path, before), slot_at(move.new_path, after))
  expect now.kind == was.kind and (was.language is none or now.language == was.language)
  expect holders(after).get((move.recording, now)) == [move.new_path]
  expect not holders(before).values().any(paths => paths.has(move.old_path))
}

test "drawn plans keep the rules, and are all undone" (
  sounds: List<Sound>,
  writings: List<Writing>,
  plans: [List<Pick>; 2],
) {
  with Fs, Disk, FileInfo, FileControl = disk_with(sounds, writings) {
    original = copy Fs.files
    turn = Turn("top")
    for picks in plans {
      before = scan.read_archive("top")
      var expected = copy Fs.files
      requests = Set.of(picks.map(pick => request_for(pick, before))).keys()
      outcomes = turn.apply(requests, before)
      for outcome in outcomes {
        :moved(from, to) = outcome else continue
        expect not expected.has("top/{to}")
        expected["top/{to}"] = expected.swap_remove("top/{from}") else panic("it was never there")
      }

      // Just what was printed has happened.
      expect Fs.files.all((path, bytes) => path.contains("/.") or expected.get(path) == bytes)
      after = scan.read_archive("top")
      expect after.recordings == before.recordings
      expect after.companions.size == before.companions.size

      if outcomes.any(outcome => outcome is :moved(_, _)) {
        made = Record.open(turn.top).applies.last() else panic("the moves weren't recorded")
        for move in made { expect_together(move, before, after) }
      }

      expect pairs_in(after).has_all(pairs_in(before))
      had = holders(before)
      expect holders(after).all((place, paths) => paths.size == 1 or had.get(place) == paths)
    }

    for _ in plans { expect turn.undo().all(outcome => outcome is :moved(_, _)) }
    expect Fs.files == original
  }
}

fn disk_of(listing: Str) -> FakeDisk {
  var disk = FakeDisk.new()
  for line in listing.lines() {
    (path, some(text)) = line.cut_text(" = ") else panic("each file has contents")
    contents = if text.to_int() is some(size) { "x".repeat(size) } else { text.replace("|", "\n") }
    disk.files["top/{path}"] = contents.into_bytes()
  }

  disk
}

test "every pair that's intact before an apply is intact after it" (seed: u32) {
  var rng = random.new(seed)
  with Fs, Disk, FileInfo, FileControl = disk_of(listing_of_guesses(edit rng)) {
    turn = Turn("top")
    for _ in 0..3 {
      before = scan.read_archive("top")
      _ = turn.apply(plan_for(before, edit rng), before)
      expect pairs_in(before).difference(pairs_in(scan.read_archive("top"))).keys() == []
    }
  }
}

test "every pair outlasts an apply whose moves into one folder all fail" (seed: u32) {
  var rng = random.new(seed)
  for _ in 0..20 {
    with Fs, Disk, FileInfo, FileControl = disk_of(listing_of_guesses(edit rng)) {
      before = scan.read_archive("top")
      Fs.denied = ["top/y"]
      _ = Turn("top").apply(plan_for(before, edit rng), before)
      Fs.denied = []
      expect pairs_in(before).difference(pairs_in(scan.read_archive("top"))).keys() == []
    }
  }
}
