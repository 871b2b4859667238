// Reads the tree.
import file_trees { WalkEntry }
import io
import system
import ./archive { Archive, Companion, Problem }
import ./clues { Clues, clues_in }
import ./extensions { role_of }
import ./locations { Location }
import ./record { Damaged, Record, record_name }
import ./recording_names { RecordingNames }
import ./recordings { Recording }

// The wastebaskets of Windows and of network drives, and Windows's own backups.
const system_folders = [
  "$RECYCLE.BIN",
  "$Recycle.Bin",
  "RECYCLER",
  "Recycled",
  "#recycle",
  "@Recycle",
  "System Volume Information",
]

// Hidden names hold wastebaskets, the "._" shadows that a Mac leaves beside each file, and the "~$"
// locks that Word leaves beside a document.
fn is_left_out(name: Str) -> Bool {
  name.starts_with(".") or name.starts_with("~$") or system_folders.has(name)
}

pub fn reason_text(reason: system.FsError) -> Text {
  io.error("?", reason).unquoted().trim_prefix("?: ")
}

fn add_problem(edit found: Archive, at: Location, reason: system.FsError) {
  found.problems.push(Problem { path: at.path(), reason: reason_text(reason) })
}

fn size_of(entry: WalkEntry) -> Int {
  metadata = file_trees.metadata_of(entry) else fail file_trees.error_at(entry, :missing)
  metadata.size
}

// Companions are small, so this only matters for a file that's mistaken for one.
const max_bytes_read = 1 << 20

fn read_clues(entry: WalkEntry) -> Clues {
  file = file_trees.open_entry(entry) else fail file_trees.error_at(entry, :missing)
  bytes = file.read_exact(0, min(file.size(), max_bytes_read)) else fail file.error(:changed)
  clues_in(bytes)
}

// A companion's name can't be read until all the recordings' are known.
data Unlabeled { at: Location, clues: Clues, is_link: Bool }

fn add_file(
  edit found: Archive,
  edit unlabeled: List<Unlabeled>,
  entry: WalkEntry,
  at: Location,
  is_link: Bool,
) {
  match role_of(at.name) {
    none => {}
    some(:recording(stem)) => {
      size: Int? = if is_link { none } else { size_of(entry) }
      found.recordings.push(Recording { at, stem, is_link, size })
    }
    some(:companion(is_plain_text)) => {
      // One that can't be read still fills its place, and can still be matched by its name.
      var clues = Clues {}
      if is_plain_text and not is_link {
        clues = read_clues(entry) catch e {
          add_problem(edit found, at, e.reason)
          Clues {}
        }
      }

      unlabeled.push(Unlabeled { at, clues, is_link })
    }
  }
}

// Fails only if the top can't be opened. Any other failure is listed among the archive's problems.
pub fn read_tree(top: Path) -> Archive {
  var found = Archive {}, unlabeled = List<Unlabeled>()
  file_trees.walk_in(io.Folder.open_to_read(top), entry => {
    at = Location.of(system.decode_file_name(entry.relative_path))
    if is_left_out(at.name) { return :skip }
    match entry.event {
      :found(kind) if kind is :file | :link => {
        add_file(edit found, edit unlabeled, entry, at, kind is :link) catch e {
          add_problem(edit found, at, e.reason)
        }
      }
      :failed(reason) => add_problem(edit found, at, reason)
      else => {}
    }

    :enter
  })

  recording_names = RecordingNames(found.recordings)
  for file in take unlabeled {
    found.companions.push(Companion {
      ..Companion(file.at, file.clues, recording_names),
      is_link: file.is_link,
    })
  }

  found
}

// Reads the tree, and then the record of moves, so that it has any move that the tree shows even
// while an apply is running. If the record can't be read, that's one more problem.
pub fn read_archive(top: Path) -> Archive {
  var found = read_tree(top)
  Record.look_at(io.Folder.open_to_read(top)).mark_brought(edit found) catch e {
    reason: Text = match e {
      Damaged(_) => "it's damaged"
      io.Error(failure) => reason_text(failure.reason)
    }

    found.problems.insert(0, Problem { path: record_name, reason })
  }

  found
}
