import ./helpers { archive_of }
import ./survey { take_survey }

fn plan_of(listing: Str, yes_from: Int = 50) -> Text {
  files = archive_of(listing)
  render(files, take_survey(files, vets_weak_fits: true), yes_from)
}

test "a plan has each proposal and each recording to listen to, and nothing else" {
  // Each case has a folder of its own, so that no neighbor settles it.
  listing = """
    a/duga.txt
    x/Duga.mp3
    b/janjon.txt
    x/janjon.mp3
    y/janjon.mp3
    c/kaira.txt
    g/kaira.txt
    x/kaira.mp3
    d/lamban.txt
    x/lamban.mp3
    x/lamban.txt
    e/tara kela.txt
    x/tara kita.mp3
    h/tutu jara.txt
    i/tutu.txt
    x/tutu jara.mp3
    f/yiri.txt
    x/yiri.mp3
    x/yiri.txt
    y/yiri kita.mp3
    j/sori.txt
    j/Sori 1998.mp3
    """
  expect plan_of(listing) == """
    yes\ta/duga.txt\tx/Duga.mp3
    ?\tb/janjon.txt\tx/janjon.mp3
    ?\tb/janjon.txt\ty/janjon.mp3
    ?\tc/kaira.txt\tx/kaira.mp3
    ?\te/tara kela.txt\tx/tara kita.mp3
    ?\tf/yiri.txt\ty/yiri kita.mp3
    ?\tg/kaira.txt\tx/kaira.mp3
    yes\th/tutu jara.txt\tx/tutu jara.mp3

    """
}

test "a plan is in the byte order of whole paths, and escapes them as the report does" {
  latin = system.decode_file_name([0xe9])
  folders = ["\u{d55c}", latin, "a", "a b", "a\\", "a\t", "Z"]
  listing = folders.map(folder => "{folder}/duga.mp3").join("\n") + "\nb\t/duga.txt"
  expect plan_of(listing)
    == ["Z", `a\x09`, "a b", "a", `a\\`, `\xe9`, "\u{d55c}"]
      .map(folder => "?\tb\\x09/duga.txt\t{folder}/duga.mp3\n")
      .join("")

  expect plan_of("a/duga.txt\na b/kaira.txt\nx/duga.mp3\ny/kaira.mp3")
    == "yes\ta b/kaira.txt\ty/kaira.mp3\nyes\ta/duga.txt\tx/duga.mp3\n"
}

fn expect_never_yes(listing: Str, line: Str) {
  files = archive_of(listing)
  found = take_survey(files, vets_weak_fits: true)
  for yes_from in 25..=120 {
    expect render(files, found, yes_from).lines().has("?\t{line}")
  }
}

test "no bar settles a tie, even one that lies between its recordings' points" {
  expect_never_yes("duga.txt\nx/duga.mp3\ny/duga.mp3", "duga.txt\t{each("x", "y")}/duga.mp3")

  // The neighbors bring x/duga 2.mp3 up to 70 points, against 75.
  expect_never_yes(
    "a/bala.txt\na/duga.txt\na/yiri.txt\nx/bala.mp3\nx/duga 2.mp3\nx/yiri.mp3\ny/duga.mp3",
    "a/duga.txt\t{each("x/duga 2", "y/duga")}.mp3",
  )
}

test "no bar settles a contest, even one that lies between its companions' points" {
  expect_never_yes("a/duga.txt\nb/duga.txt\nx/duga.mp3", "{each("a", "b")}/duga.txt\tx/duga.mp3")

  // The size brings a/duga.txt up to 80 points, against 83.
  expect_never_yes(
    "a/duga.txt = 5 KB\nb/duga 2.txt\nx/duga 2.mp3 = 5000",
    "{each("a/duga", "b/duga 2")}.txt\tx/duga 2.mp3",
  )
}

test "no bar settles a contest with a companion that's in a tie" {
  expect_never_yes(
    "a/duga.txt\nb/kaira.txt\nx/duga kaira.mp3\ny/kaira kita.mp3",
    "a/duga.txt\tx/duga kaira.mp3",
  )
}

test "a weak fit earns no yes while a free recording that isn't listed fits as well" {
  // The neighbors and the size give each take 30 points, against 35 for y/duga kita.mp3.
  var listing =
    "a/bala.txt\na/duga kela.txt = 5 KB\na/yiri.txt\nx/bala.mp3\nx/yiri.mp3\ny/duga kita.mp3 = 5000"
  for n in 0..60 { listing.add("\nx/take {n}.mp3 = 5000") }
  for n in 1..60 { listing.add("\nx/take {n}.txt") }
  line = "a/duga kela.txt\ty/duga kita.mp3"
  expect_never_yes(listing, line)
  expect plan_of("{listing}\nx/take 0.txt", yes_from: 35).lines().has("yes\t{line}")
}

test "a recording with fewer than 25 points holds back no weak fit" {
  // The neighbors give x/take.mp3 20 points, against 25.
  listing =
    "a/bala.txt\na/duga kela.txt\na/yiri.txt\nx/bala.mp3\nx/yiri.mp3\nx/take.mp3\ny/duga kita.mp3"
  expect plan_of(listing, yes_from: 25).lines().has("yes\ta/duga kela.txt\ty/duga kita.mp3")
}

fn request(companion: Str, recording: Str) -> Request { Request { companion, recording } }

test "only the yes lines count, in any case and with any line ending" {
  lines = [
    "{each("yes", "YES", "yEs")}\tb.txt\tx/b.mp3",
    "",
    "?\tc.txt\tx/c.mp3",
    " \t\t",
    "{each("no", "No")}\td.txt\tx/d.mp3",
    "yes\t a é.txt\tx/a.mp3",
  ]
  ending = each("\n", "\r\n")
  text = "{each("", "\u{feff}")}{lines.join(ending)}{each("", ending)}"
  expect parse(text) == [request("b.txt", "x/b.mp3"), request(" a é.txt", "x/a.mp3")]
}

test "a plan may be saved as UTF-16" {
  units = "\u{feff}yes\té.txt\tx.mp3\r\n".char_list().map(char => u16(Int(char)))
  is_little = each(true, false)
  bytes =
    units.flat_map(unit => copy (if is_little { unit.le_bytes() } else { unit.be_bytes() })[..])
  expect parse(bytes) == [request("é.txt", "x.mp3")]
}

test "a repeated line counts once, however it's written" {
  expect parse("yes\ta\tx\nyes\tb\tx\nYES\t\\x61\tx\nyes\ta\ty\n")
    == [request("a", "x"), request("b", "x"), request("a", "y")]
}

test "any other line is refused by its number" {
  line = each(
    "maybe\ta\tx",
    "y\ta\tx",
    "\ta\tx",
    "yes a x",
    "yes\ta",
    "yes\ta\tx\ty",
    "yes\t\tx",
    "yes\ta\t",
    "no\ta",
    "# a remark",
  )
  expect parse("yes\ta\tx\r\n\r\n{line}\nmaybe\n") fails BadLine { number: 3 }
}

test "a backslash that begins no escape stands for itself" {
  path = each(`box\one.txt`, `a\xg1`, `a\x1`, `a\x+1`, `a\`)
  expect parse("yes\t{path}\tx") == [request(path, "x")]
}

const awkward_bytes: [u8] = ['\\', 'x', '4', '\t', '\n', '\r', ' ', 0xc3, 0xa9, 0xf4, 0x8f, 0xbb]

test "any path reads back from its line" (picks: List<u8>, is_awkward: Bool) {
  bytes = picks.map(pick => {
    if is_awkward { awkward_bytes[Int(pick) % awkward_bytes.size] } else { pick }
  })

  path = system.decode_file_name(bytes)
  wanted = request("{path}t", "3{path}")
  expect parse(Line { mark: :yes, request: wanted }.text()) == [wanted]
}

test "any bytes are read as a plan, or refused" (bytes: List<u8>) {
  _ = parse(concat(["yes\ta\t", bytes])) catch BadLine(_) { [] }
}
