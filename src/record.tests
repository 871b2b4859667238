import file_details
import system { FakeDisk }
import ./helpers { archive_of }

fn disk_with_notes() -> FakeDisk {
  var disk = FakeDisk.new()
  disk.files["top/a.txt"] = copy "mine".bytes
  disk
}

with Fs, Disk, FileInfo, FileControl = disk_with_notes()

const one_move = Move { old_path: "a.txt", new_path: "b.txt", recording: "b.mp3" }

// Leaves the record as a run does that's killed just before or after its move.
fn leave_pending() -> io.Folder {
  top = io.Folder.open_to_edit("top")
  Record { applies: [[one_move.as_pending(top, "a.txt")]] }.save(top)
  top
}

test "a record reads back, with any name, and is removed once it's empty" {
  top = io.Folder.open_to_edit("top")
  expect Record.open(top) == Record {}
  odd = Move { ..one_move, old_path: system.decode_file_name([0xe9, '\n', '"']) }
  record = Record { applies: [[one_move, odd], [odd]] }
  record.save(top)
  expect Record.open(top) == record
  Record { applies: [[]] }.save(top)
  expect top.list_names() == ["a.txt"]
}

test "a run that was killed leaves the record in the form that earlier releases read" {
  paths = `"old_path":"a.txt","new_path":"b.txt","recording":"b.mp3"`
  expect leave_pending().read_text(record_name)
    == `{"applies":[[{` + paths + `,"doubt":{"checksum":1772671891}}]]}`
}

test "a pending move is forgotten if the companion is at its old path" {
  top = leave_pending()
  match each("nothing", "edited", "new name taken", "both names") {
    "edited" => top.save("a.txt", "mine, edited")
    "new name taken" => top.save("b.txt", "another's")
    "both names" => for name in ["a.txt", "b.txt"] { top.save(name, "mine, edited") }
    else => {}
  }

  expect Record.open(top) == Record {} and not top.exists(record_name)
}

test "a pending move is confirmed if the companion has left its old path" {
  top = leave_pending()
  top.rename("a.txt", "b.txt")
  match each("nothing", "edited", "gone", "old name taken", "linked") {
    "edited" => top.save("b.txt", "mine, edited")
    "gone" => top.remove("b.txt")
    "old name taken" => top.save("a.txt", "another's")
    "linked" => file_details.make_symlink("b.txt", "top/a.txt")
    else => {}
  }

  expect Record.open(top) == Record { applies: [[one_move]] }
  expect not top.read_text(record_name).contains("doubt")
}

test "a damaged record is refused, and left as it is" {
  top = io.Folder.open_to_edit("top")
  text = each("", "junk", `{"applies":[[{"old_path":"a.txt"`, `{"applies":[],"newer":1}`)
  top.save(record_name, text)
  expect Record.open(top) fails Damaged {}
  expect top.read_text(record_name) == text
}

test "a look finds what opening would, and leaves the move pending" {
  top = leave_pending()
  if each(false, true) { top.rename("a.txt", "b.txt") }
  before = copy Fs.files
  seen = Record.look_at(top)
  expect Fs.files == before
  expect seen == Record.open(top)
}

test "a companion is brought while it has the name that its latest move gave it" {
  var files = archive_of("a.txt\nb.txt\nc.txt\nd.txt")
  files.companions[3].is_link = true
  later = [
    Move { ..one_move, old_path: "b.txt", new_path: "c.txt" },
    Move { ..one_move, old_path: "e.txt", new_path: "d.txt" },
  ]
  Record { applies: [[one_move], later] }.mark_brought(edit files)
  expect files.companions.map(file => file.is_brought) == [false, false, true, false]
}
