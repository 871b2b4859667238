// The record of the moves that haven't been taken back, which is hidden at the top of the archive.
//
// A run saves its moves as pending before it makes any, and settles them afterward by where
// the files are. If it's killed, the next run settles them in the same way.
import crc
import io
import json { Json }
import system
import ./archive { Archive }
import ./locations { Location }

pub const record_name = ".reunite-moves.json"

// The paths are relative to the top, so that they hold in a copy of the archive.
pub data Move { old_path: Text, new_path: Text, recording: Text, pending: Pending? = none }

// Records that are already in archives have this name for it.
pub Move is Json { pending as "doubt" }

// The companion may be at either path. If both have a file, its checksum tells which is which.
pub data Pending { checksum: u32? }

// Each apply's moves, in the order that they were made.
pub data Record { applies: List<List<Move>> = [] }
pub Record is Json { is_saved = true }

pub data Damaged {}

pub Damaged is Shown {
  fn text(self) -> LogLine { "{record_name} is damaged" }
}

// As in the survey, what lies behind a link doesn't count.
fn kind_at(top: io.Folder, path: Str) -> system.FileKind? {
  stat = top.stat(path) catch io.Error { reason: :link | :invalid, .. } { return none }
  stat?.kind
}

pub fn has_file(top: io.Folder, path: Str) -> Bool { kind_at(top, path) == :file }

// A file that can't be read can still be moved, so this returns none for it.
fn checksum_of(top: io.Folder, path: Str) -> u32? {
  var checksum: u32 = 0
  top.open(path).read_with(chunk => checksum = crc.crc32(checksum, chunk)) catch _ { return none }
  checksum
}

// Call this before the companion leaves `path`, which is either end of the move.
pub fn Move.as_pending(self, top: io.Folder, path: Str) -> Move {
  Move { ..self, pending: Pending { checksum: checksum_of(top, path) } }
}

fn Move.is_at_old_path(self, top: io.Folder) -> Bool {
  pending = @pending else return false
  if not has_file(top, @old_path) { return false }
  if not has_file(top, @new_path) { return true }

  // A move that's cut short can leave one file with both names.
  found = checksum_of(top, @old_path)
  found == pending.checksum or found == checksum_of(top, @new_path)
}

// The archive has no record while there's nothing to take back.
pub fn Record.save(self, top: io.Folder) {
  claim never uses files except [io.Folder.save, io.Folder.remove]
  claim before io.Folder.save(path: name) { name == ".reunite-moves.json" }
  claim before io.Folder.remove(path: name) { name == ".reunite-moves.json" }

  applies = @applies.filter(moves => not moves.is_empty())
  if applies.is_empty() { return top.remove(record_name) }
  top.save(record_name, json.encode(Record { applies }))
}

// Forgets each pending move that wasn't made, or was taken back, and confirms the others.
fn Record.resolve_pending(edit self, top: io.Folder) {
  for edit moves in @applies {
    moves =
      moves.filter(move => not move.is_at_old_path(top)).map(move => Move { ..move, pending: none })
  }

  @applies.retain(moves => not moves.is_empty())
}

// Resolves the pending moves for good.
pub fn Record.settle(edit self, top: io.Folder) {
  unsettled = @applies.flat_map(moves => moves.filter(move => move.pending is not none))
  if unsettled.is_empty() { return }

  // A move's own sync may have failed or been killed, and a power cut mustn't undo what's settled.
  paths = unsettled.flat_map(move => [move.new_path, move.old_path])
  for folder in Set.of(paths.map(path => Location.of(path).folder)) {
    if kind_at(top, folder) == :folder { top.sync(folder) }
  }

  @resolve_pending(top)
  @save(top)
}

fn Record.as_saved(top: io.Folder) -> Record {
  saved = top.read(record_name) catch io.Error { reason: :missing, .. } { return Record {} }
  json.decode_saved<Record>(saved) catch _ { fail Damaged {} }
}

// The caller holds the archive's lock.
pub fn Record.open(top: io.Folder) -> Record {
  var record = Record.as_saved(top)
  record.settle(top)
  record
}

// Returns what `open` would, but changes nothing, and so needs no lock.
pub fn Record.look_at(top: io.Folder) -> Record {
  var record = Record.as_saved(top)
  record.resolve_pending(top)
  record
}

// Marks the companions that an apply brought to where they are. As for an undo, that's whatever
// has the new name, unless it's a link.
pub fn Record.mark_brought(self, edit files: Archive) {
  var brought = Set<Text>()
  for moves in @applies {
    for move in moves {
      _ = brought.swap_remove(move.old_path)
      brought.add(move.new_path)
    }
  }

  for edit file in files.companions {
    file.is_brought = not file.is_link and brought.has(file.at.path())
  }
}
