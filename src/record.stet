// The record of the moves that haven't been taken back, which is hidden at the top of the archive.
//
// A run saves its moves as being in doubt before it makes any, and settles them afterward by where
// the files are. If it's killed, the next run settles them in the same way.
import crc
import io
import json { Json }

const record_name = ".reunite-moves.json"

// The paths are relative to the top, so that they hold in a copy of the archive.
pub data Move { old_path: Text, new_path: Text, recording: Text, doubt: Doubt? = none }

// The companion may be at either path. If both have a file, its checksum tells which is which.
pub data Doubt { checksum: u32? }

// Each apply's moves, in the order that they were made.
pub data Record { applies: List<List<Move>> = [] }
pub Record is Json { is_saved = true }

pub data Damaged {}

pub Damaged is Shown {
  fn text(self) -> LogLine { "{record_name} is damaged" }
}

// As in the survey, neither a link nor what lies behind one counts.
pub fn has_file(top: io.Folder, path: Str) -> Bool {
  stat = top.stat(path) catch io.Error { reason: :link | :invalid, .. } { return false }
  stat?.kind == :file
}

// A file that can't be read can still be moved, so this returns none for it.
fn checksum_of(top: io.Folder, path: Str) -> u32? {
  var checksum: u32 = 0
  top.open(path).read_with(chunk => checksum = crc.crc32(checksum, chunk)) catch _ { return none }
  checksum
}

// Call this before the companion leaves `path`, which is either end of the move.
pub fn Move.in_doubt(self, top: io.Folder, path: Str) -> Move {
  Move { ..self, doubt: Doubt { checksum: checksum_of(top, path) } }
}

fn Move.is_at_old_path(self, top: io.Folder) -> Bool {
  doubt = @doubt else return false
  has_file(top, @old_path)
    and (not has_file(top, @new_path) or checksum_of(top, @old_path) == doubt.checksum)
}

// The archive has no record while there's nothing to take back.
pub fn Record.save(self, top: io.Folder) {
  applies = @applies.filter(moves => not moves.is_empty())
  if applies.is_empty() { return top.remove(record_name) }
  top.save(record_name, json.encode(Record { applies }))
}

// Forgets each move in doubt that wasn't made, or was taken back, and confirms the others.
pub fn Record.settle(edit self, top: io.Folder) {
  if not @applies.any(moves => moves.any(move => move.doubt is not none)) { return }
  for edit moves in @applies {
    moves =
      moves.filter(move => not move.is_at_old_path(top)).map(move => Move { ..move, doubt: none })
  }

  @applies.retain(moves => not moves.is_empty())
  @save(top)
}

// The caller holds the archive's lock.
pub fn Record.open(top: io.Folder) -> Record {
  saved = top.read(record_name) catch io.Error { reason: :missing, .. } { return Record {} }
  var record = json.decode_saved<Record>(saved) catch _ { fail Damaged {} }
  record.settle(top)
  record
}
