// A plan has a line for each reunion that a person may want, and is theirs to edit.
import system
import ./archive { Archive }
import ./report { explain, printable }
import ./verdicts { Verdict }

table Mark | text: Str {
  yes      | "yes"
  unsure   | "?"
}

// The paths are relative to the top of the archive, and aren't escaped.
data Request { companion: Text, recording: Text }

data Line { mark: Mark, request: Request }

fn Line.text(self) -> Text {
  "{@mark.text}\t{printable(@request.companion)}\t{printable(@request.recording)}\n"
}

fn lines_for(companion: Size, verdict: Verdict, files: Archive) -> List<Line> {
  (_, shown) = explain(files, verdict)
  shown.map(fit => Line {
    mark: if verdict is :reunion(_) { :yes } else { :unsure },
    request: Request {
      companion: files.companions[companion].at.path(),
      recording: files.recordings[fit.recording].at.path(),
    },
  })
}

pub fn render(files: Archive, verdicts: [Verdict]) -> Text {
  var lines = List<Line>()
  for companion, verdict in verdicts { lines.append(lines_for(companion, verdict, files)) }
  lines.sort_by(line => {
    (system.raw_name_bytes(line.request.companion), system.raw_name_bytes(line.request.recording))
  })

  lines.map(line => line.text()).join("")
}
