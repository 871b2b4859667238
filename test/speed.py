#!/usr/bin/env python3
"""Counts the instructions that a survey takes for each verse of a long transcript. Unlike a time,
that count is the same on a busy machine. To count another build's, give its path as an argument."""
import os, pathlib, re, shutil, subprocess, sys

# Text that isn't ASCII is read in another way, and a short line shows what every line costs.
VERSES = ["Sunjata ye Mande mansa ye, a bora Kela", "Sunjata ye Manden mansakɛ ye, a bɔra Kela", "Naamu"]

# Each way to write a verse, and the instructions that each of VERSES took in a release of f28bf14.
# A survey may take 1% more. With a new toolchain, build that commit and count them again.
FORMS = [
    ("{verse}\n", [639, 2438, 685]),
    ("{number} Ko {verse}\r\n", [2740, 4665, 1792]),
    ("{time} {verse}\n", [2392, 4439, 2418]),
    ("[{time}.50]{verse}\n", [2607, 4582, 2597]),
    ("Siramori: {verse}\n", [2223, 4211, 1706]),
    ("{time} Siramori: {verse}\n", [2552, 4533, 2051]),
    ("Jeli Siramori Diabaté (Kela)\u00a0: {verse}\n", [6865, 6860, 6192]),  # as long as a label can be
    ("The singer turns to him and says: {verse}\n", [3358, 5480, 3016]),  # too long for a label
    ("Original: {verse}\n", [3254, 5236, 2323]),  # a label that could give a file name
    ("{number}\n{time},000 --> {time},900\n{verse}\n\n", [4219, 6056, 5245]),
    ("Dialogue: 0,{time}.00,{time}.90,Default,,0,0,0,,{verse}\n", [4122, 6263, 3704]),
    ('intervals [{number}]:\n    text = "{verse}"\n', [4664, 6537, 4342]),
    ('<ANNOTATION ID="a{number}">\n<VALUE>{verse}</VALUE>\n</ANNOTATION>\n', [3342, 5224, 3107]),
]

if not shutil.which("valgrind") or "avx2" not in pathlib.Path("/proc/cpuinfo").read_text().split():
    pathlib.Path(os.environ["SKIP_FILE"]).write_text("the counts need valgrind, on x86-64 with AVX2")
    sys.exit()

# $PROGRAM won't do, as it's optimized only under --thorough.
if len(sys.argv) > 1:
    program = sys.argv[1]
else:
    program = os.path.abspath("reunite")
    subprocess.run(["stet", "build", "-o", program], cwd=pathlib.Path(__file__).resolve().parent.parent, check=True)

MIB = 1 << 20
CLUE = b"File: Duga.mp3"


def verses_in_a_mib(form, verse):
    verses, room = [], MIB - len(CLUE)
    while True:
        at = len(verses)
        time = f"{at // 3600:02}:{at // 60 % 60:02}:{at % 60:02}"
        written = form.format(verse=verse, time=time, number=at + 1).encode()
        room -= len(written)
        if room < 0:
            return verses
        verses.append(written)


def instructions(verses):
    """Only the last line leads to the recording, so reading less of the transcript won't pass."""
    pathlib.Path("top/a/sj.srt").write_bytes(b"".join(verses) + CLUE)
    command = ["valgrind", "--tool=callgrind", "--callgrind-out-file=counts", program, "top"]
    run = subprocess.run(command, check=True, capture_output=True, encoding="utf-8")
    assert "\n    -> b/Duga.mp3 [75 points]\n" in run.stdout, run.stdout
    return int(re.search(r"Collected : (\d+)", run.stderr)[1])


def instructions_per_verse(form, verse):
    verses = verses_in_a_mib(form, verse)
    return (instructions(verses) - instructions(verses[:1])) / (len(verses) - 1)


os.makedirs("top/a")
os.makedirs("top/b")
pathlib.Path("top/b/Duga.mp3").write_text("sound")

slower = 0
for form, counts in FORMS:
    for verse, expected in zip(VERSES, counts, strict=True):
        count = instructions_per_verse(form, verse)
        print(f"{count:6.0f} {count / expected - 1:+6.1%} {form.replace('{verse}', verse)!r}")
        slower += count > expected * 1.01
assert not slower, f"{slower} of these take too many instructions"
