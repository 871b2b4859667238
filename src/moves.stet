// Carries out a plan on the disk, and takes it back.
import io
import ./archive { Archive }
import ./extensions { role_of }
import ./locations { Location }
import ./plan { Request }
import ./record { Move, Record, has_file }
import ./report { printable }
import ./rulings { Refusal, Reunion, Ruling, judge_again, judge_all }
import ./scan { reason_text }

// No other run changes the archive until this is dropped.
pub type Turn { top: io.Folder, _lock: io.Lock }

pub data Busy {}

pub Busy is Shown {
  fn text(self) -> LogLine { "another apply or undo is running there" }
}

pub fn Turn.new(path: Path) -> Turn {
  top = io.Folder.open_to_edit(path)
  lock = top.lock(wait: 0s) catch io.Error { reason: :busy, .. } { fail Busy {} }
  Turn { top, _lock: lock }
}

pub type Outcome = moved(from: Text, to: Text) | left(path: Text, reason: Text)

pub fn render(outcomes: [Outcome]) -> Text {
  lines = outcomes.map(outcome => match outcome {
    :moved(from, to) => "moved {printable(from)} -> {printable(to)}\n"
    :left(path, reason) => "left {printable(path)}: {reason}\n"
  })

  moved = outcomes.count(outcome => outcome is :moved(_, _))
  "{lines.join("")}{moved} moved, {outcomes.size - moved} left.\n"
}

table Direction | if_taken: Str {
  forth         | Refusal.taken.text
  back          | "the old name is taken"
}

fn Turn.move_file(self, from: Str, to: Str, direction: Direction) -> Outcome {
  folder = Location.of(to).folder
  if direction is :back and not folder.is_empty() {
    @top.make_folders(folder) catch e { return :left(from, reason_text(e.reason)) }
  }

  @top.rename_new(from, to) catch e {
    if e.reason is :exists { return :left(from, direction.if_taken) }

    // A failing disk may report its error after the file has moved.
    has_moved = (has_file(@top, to) and not has_file(@top, from)) catch _ { false }
    if not has_moved { return :left(from, reason_text(e.reason)) }
  }

  :moved(from, to)
}

// Makes the moves among `steps`, once the record that has them as pending is saved. `steps` are
// what should happen, and the result is what did.
fn Turn.carry_out(self, steps: [Outcome], record: Record, direction: Direction) -> List<Outcome> {
  claim before io.Folder.rename_new(_, _, _, _, _) { Record.save returned _ }
  claim if fails { io.Folder.rename_new never called }

  record.save(@top)
  steps.map(step => match step {
    :moved(from, to) => @move_file(from, to, direction)
    :left(_, _) => step
  })
}

fn Turn.finish(self, take record: Record) {
  record.settle(@top) catch e {
    Log.line("reunite: the next run will finish the record: {e}")
  }
}

// The moves were judged together, so if some have failed, this takes back any that relied on them.
// The record still has them all as pending.
fn Turn.mend(self, edit outcomes: List<Outcome>, rulings: [Ruling], files: Archive) {
  var made = Set<Size>()
  for line, outcome in outcomes {
    if outcome is :moved(_, _) { made.add(line) }
  }

  for line, ruling in reverse judge_again(rulings, made, files) {
    if ruling is :refused(refusal)
        and outcomes[line] is :moved(from, to)
        and @move_file(to, from, :back) is :moved(_, _) {
      outcomes[line] = :left(from, refusal.text)
    }
  }
}

fn move_for(reunion: Reunion, files: Archive) -> Move {
  Move {
    old_path: files.companions[reunion.pair.companion].at.path(),
    new_path: reunion.arrival.at.path(),
    recording: files.recordings[reunion.pair.recording].at.path(),
  }
}

pub fn read_plan(path: Path) -> List<Request> { plan.parse(io.read(path)) }

pub fn Turn.apply(self, requests: [Request], take files: Archive) -> List<Outcome> {
  claim before io.Folder.rename_new(_, _, _, _, _) { Record.save returned _ }
  claim if fails { io.Folder.rename_new never called }

  var record = Record.open(@top)
  record.mark_brought(edit files)
  made = Set.of(record.applies.flat_map(moves => {
    moves.map(move => Request { companion: move.old_path, recording: move.recording })
  }))

  open = requests.filter(request => not made.has(request))

  // If a name can't be looked up, the move will fail and give the reason.
  rulings = judge_all(open, files, path => @top.exists(path) catch _ { false })
  var moves = List<Move>(), steps = List<Outcome>()
  for at, ruling in rulings {
    match ruling {
      :refused(refusal) => steps.push(:left(open[at].companion, refusal.text))
      :granted(reunion) => {
        move = move_for(reunion, files)
        moves.push(move.as_pending(@top, move.old_path))
        steps.push(:moved(move.old_path, move.new_path))
      }
    }
  }

  if moves.is_empty() { return steps }
  record.applies.push(moves)
  var outcomes = @carry_out(steps, record, :forth)
  if outcomes != steps { @mend(edit outcomes, rulings, files) }
  @finish(record)
  outcomes
}

// The record is only a file, so it isn't trusted to name no recording.
fn Turn.has_companion(self, path: Str) -> Bool {
  role_of(Location.of(path).name) is some(:companion(_)) and has_file(@top, path)
}

// Returns the step that takes a move back, and what the record should have in its place.
fn Turn.step_back(self, move: Move) -> (Outcome, Move?) {
  path = move.new_path
  if not @has_companion(path) { return (:left(path, Refusal.no_companion.text), none) }
  if @top.exists(move.old_path) { return (:left(path, Direction.back.if_taken), move) }
  (:moved(path, move.old_path), move.as_pending(@top, path))
}

pub fn Turn.undo(self) -> List<Outcome> {
  claim if fails { io.Folder.rename_new never called }

  var record = Record.open(@top)
  latest = record.applies.pop() else return []
  var steps = List<Outcome>(), kept = List<Move>()
  for move in reverse latest {
    (step, entry) = @step_back(move) catch e { (:left(move.new_path, reason_text(e.reason)), move) }
    steps.push(step)
    if entry is some(one) { kept.push(one) }
  }

  record.applies.push(kept.reversed())
  outcomes = @carry_out(steps, record, :back)
  @finish(record)
  outcomes
}
