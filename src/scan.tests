import system { FakeDisk }
import ./report
import ./survey

fn small_disk() -> FakeDisk {
  var disk = FakeDisk.new()
  disk.files["top/a/duga.txt"] = copy "Size: 5 bytes".bytes
  disk.files["top/a/b/duga.fr.srt"] = copy "Language: bm".bytes
  disk.files["top/x/duga.mp3"] = copy "sound".bytes
  disk.files["top/z.mp3"] = copy "noise".bytes
  disk
}

test "whichever call to the disk fails, the survey is whole or says that it isn't" {
  var whole = Archive {}, noticed = 0
  with Fs, Disk, FileInfo, FileControl = small_disk() { whole = read_archive("top") }
  expect whole.recordings.size == 2 and whole.companions.size == 2 and whole.problems.is_empty()

  last_call = 60
  for call in 0..=last_call {
    with Fs, Disk, FileInfo, FileControl = small_disk() {
      Fs.failing_calls = [call]
      found = read_archive("top") catch _ { continue }
      if found.problems.is_empty() {
        expect found == whole
      } else {
        noticed += 1
        expect call < last_call
        printed = report.render(found, survey.take_survey(found))
        expect printed.contains("COULD NOT BE READ, SO THIS SURVEY IS INCOMPLETE")
        expect found.problems.all(one => printed.contains("\n  {one.path}: {one.reason}\n"))
      }
    }
  }

  // Each of the three folders and the four files below the top takes a call at least.
  expect noticed >= 7
}

test "no system's wastebasket is read, at any depth, and a folder that's named like one is" {
  (folder, is_basket) = each(
    (".Trash-1000", true),
    (".Trashes", true),
    ("$RECYCLE.BIN", true),
    ("$Recycle.Bin", true),
    ("RECYCLER", true),
    ("Recycled", true),
    ("#recycle", true),
    ("@Recycle", true),
    ("System Volume Information", true),
    ("recycled tapes", false),
    ("recycled", false),
  )
  var disk = small_disk()
  disk.files["top/{each("", "a/b/")}{folder}/old/duga.mp3"] = copy "sound".bytes
  with Fs, Disk, FileInfo, FileControl = take disk {
    expect read_archive("top").recordings.size == if is_basket { 2 } else { 3 }
  }
}
