// A plan has a line for each reunion that a person may want, and is theirs to edit.
import system
import ./archive { Archive }
import ./clues { from_utf16 }
import ./report { explain, printable }
import ./survey { Survey }
import ./verdicts { Fit }

table Mark | text: Str {
  yes      | "yes"
  unsure   | "?"
  no       | "no"
}

// The paths are relative to the top of the archive, and aren't escaped.
pub data Request { companion: Text, recording: Text }

data Line { mark: Mark, request: Request }

fn Line.text(self) -> Text {
  "{@mark.text}\t{printable(@request.companion)}\t{printable(@request.recording)}\n"
}

// A recording that the report shows for a companion. It's undisputed if only a lack of points could
// keep it from being chosen.
data Offer { companion: Size, fit: Fit, request: Request, is_undisputed: Bool }

spec fn Offer.is_true(self, files: Archive, found: Survey) -> Bool {
  @request.names(@companion, @fit, files) and @is_undisputed == is_choice(@fit, @companion, found)
}

spec fn Request.names(self, companion: Size, fit: Fit, files: Archive) -> Bool {
  files.companions.get(companion) is some(from)
    and files.recordings.get(fit.recording) is some(to)
    and from.at.path() returns _
    and to.at.path() returns _
    and @companion == from.at.path()
    and @recording == to.at.path()
}

// The survey proposes this fit, or would but for its points.
spec fn is_choice(fit: Fit, companion: Size, found: Survey) -> Bool {
  found.verdicts.get(companion) is some(verdict)
    and (verdict == :reunion(fit) or (verdict.shows(fit) and found.unequaled.has(companion)))
}

fn offers_for(companion: Size, files: Archive, found: Survey) -> List<Offer> {
  claim every offer in result { offer.is_true(files, found) }

  verdict = found.verdicts[companion]
  (_, shown) = explain(files, verdict)
  shown.map(fit => Offer {
    companion,
    fit,
    request: Request {
      companion: files.companions[companion].at.path(),
      recording: files.recordings[fit.recording].at.path(),
    },
    is_undisputed: verdict is :reunion(_) or found.unequaled.has(companion),
  })
}

fn sorted_offers(files: Archive, found: Survey) -> List<Offer> {
  claim every offer in result { offer.is_true(files, found) }

  var offers = List<Offer>()
  for companion in 0..found.verdicts.size { offers.append(offers_for(companion, files, found)) }
  offers.sort_by(offer => {
    (system.raw_name_bytes(offer.request.companion), system.raw_name_bytes(offer.request.recording))
  })

  offers
}

fn lines_of(files: Archive, found: Survey, yes_from: Int) -> List<Line> {
  claim result.size == sorted_offers(files, found).size
  claim every at, offer in sorted_offers(files, found) {
    result[at].request.names(offer.companion, offer.fit, files)
      and (result[at].mark is :yes)
        == (is_choice(offer.fit, offer.companion, found) and offer.fit.points >= yes_from)
  }

  sorted_offers(files, found).map(offer => Line {
    mark: if offer.is_undisputed and offer.fit.points >= yes_from { :yes } else { :unsure },
    request: offer.request,
  })
}

pub proof fn raising_the_bar_only_withdraws(files: Archive, found: Survey, low: Int, high: Int) {
  require low <= high
  claim lines_of(files, found, low).size == lines_of(files, found, high).size
  claim every at, line in lines_of(files, found, high) {
    lines_of(files, found, low)[at].request == line.request
      and (line.mark is :unsure or lines_of(files, found, low)[at].mark is :yes)
  }
}

pub fn render(files: Archive, found: Survey, yes_from: Int) -> Text {
  lines_of(files, found, yes_from).map(line => line.text()).join("")
}

// Reverses `printable`. A backslash that begins no escape stands for itself.
fn from_printable(written: Str) -> Text {
  raw = system.raw_name_bytes(written)
  var bytes = List<u8>(), rest = raw[..]
  while not rest.is_empty() {
    if rest is ['\\', 'x', high, low, ..] and [high, low].parse_digits(16) is some(value) {
      bytes.push(u8(value))
      rest = rest[4..]
    } else {
      bytes.push(rest[0])
      rest = rest[if rest is ['\\', '\\', ..] { 2 } else { 1 }..]
    }
  }

  system.decode_file_name(bytes)
}

fn parse_line(text: Str) -> Line? {
  [mark, companion, recording] = text.split('\t').list() else return none
  if companion.is_empty() or recording.is_empty() { return none }
  Line {
    mark: try Mark.all.first_where(one => one.text == mark.lower_ascii()),
    request: Request { companion: from_printable(companion), recording: from_printable(recording) },
  }
}

pub data BadLine { number: Int }

pub BadLine is Shown {
  fn text(self) -> LogLine {
    "line {@number} of the plan needs yes, no or ?, a companion and a recording, with tabs between"
  }
}

// Returns what the `yes` lines ask for, in order, and each only once.
pub fn parse(bytes: [u8]) -> List<Request> {
  whole = from_utf16(bytes) else system.decode_file_name(bytes)
  var requests = Set<Request>()
  for index, text in whole.lines() {
    if text.is_blank() { continue }
    line = parse_line(text) else fail BadLine { number: index + 1 }
    if line.mark is :yes { requests.add(line.request) }
  }

  requests.keys()
}
