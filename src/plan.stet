// A plan has a line for each reunion that a person may want, and is theirs to edit.
import system
import ./archive { Archive }
import ./clues { from_utf16 }
import ./report { explain, printable }
import ./survey { Survey }

table Mark | text: Str {
  yes      | "yes"
  unsure   | "?"
  no       | "no"
}

// The paths are relative to the top of the archive, and aren't escaped.
pub data Request { companion: Text, recording: Text }

data Line { mark: Mark, request: Request }

fn Line.text(self) -> Text {
  "{@mark.text}\t{printable(@request.companion)}\t{printable(@request.recording)}\n"
}

// A recording that the report shows for a companion. It's undisputed if only a lack of points could
// keep it from being chosen.
data Offer { request: Request, points: i32, is_undisputed: Bool }

fn offers_for(companion: Size, files: Archive, found: Survey) -> List<Offer> {
  verdict = found.verdicts[companion]
  (_, shown) = explain(files, verdict)
  shown.map(fit => Offer {
    request: Request {
      companion: files.companions[companion].at.path(),
      recording: files.recordings[fit.recording].at.path(),
    },
    points: fit.points,
    is_undisputed: verdict is :reunion(_) or found.unequaled.has(companion),
  })
}

fn sorted_offers(files: Archive, found: Survey) -> List<Offer> {
  var offers = List<Offer>()
  for companion in 0..found.verdicts.size { offers.append(offers_for(companion, files, found)) }
  offers.sort_by(offer => {
    (system.raw_name_bytes(offer.request.companion), system.raw_name_bytes(offer.request.recording))
  })

  offers
}

fn lines_of(files: Archive, found: Survey, yes_from: Int) -> List<Line> {
  sorted_offers(files, found).map(offer => Line {
    mark: if offer.is_undisputed and offer.points >= yes_from { :yes } else { :unsure },
    request: offer.request,
  })
}

pub fn render(files: Archive, found: Survey, yes_from: Int) -> Text {
  lines_of(files, found, yes_from).map(line => line.text()).join("")
}

// Reverses `printable`. A backslash that begins no escape stands for itself.
fn unescaped(written: Str) -> Text {
  raw = system.raw_name_bytes(written)
  var bytes = List<u8>(), rest = raw[..]
  while not rest.is_empty() {
    if rest is ['\\', 'x', high, low, ..] and [high, low].parse_digits(16) is some(value) {
      bytes.push(u8(value))
      rest = rest[4..]
    } else {
      bytes.push(rest[0])
      rest = rest[if rest is ['\\', '\\', ..] { 2 } else { 1 }..]
    }
  }

  system.decode_file_name(bytes)
}

fn parse_line(text: Str) -> Line? {
  [mark, companion, recording] = text.split('\t').list() else return none
  if companion.is_empty() or recording.is_empty() { return none }
  Line {
    mark: try Mark.all.first_where(one => one.text == mark.lower_ascii()),
    request: Request { companion: unescaped(companion), recording: unescaped(recording) },
  }
}

pub data BadLine { number: Int }

pub BadLine is Shown {
  fn text(self) -> LogLine {
    "line {@number} of the plan needs yes, no or ?, a companion and a recording, with tabs between"
  }
}

// Returns what the `yes` lines ask for, in order, and each only once.
pub fn parse(bytes: [u8]) -> List<Request> {
  whole = from_utf16(bytes) else system.decode_file_name(bytes)
  var requests = Set<Request>()
  for index, text in whole.lines() {
    if text.is_blank() { continue }
    line = parse_line(text) else fail BadLine { number: index + 1 }
    if line.mark is :yes { requests.add(line.request) }
  }

  requests.keys()
}
