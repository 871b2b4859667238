#!/usr/bin/env python3
"""Counts the instructions that a survey takes for each verse of a long transcript. Unlike a time,
that count is the same on a busy machine. To count another build's, give its path as an argument."""
import os, pathlib, re, shutil, subprocess, sys

VERSE = "Sunjata ye Mande mansa ye, a bora Kela"

# Each way to write a verse, and the instructions that it took in a release of f28bf14. A survey may
# take 1% more. With a new toolchain, build that commit and count them again.
FORMS = [
    ("{verse}\n", 639),
    ("{time} {verse}\n", 2392),
    ("Siramori: {verse}\n", 2223),
    ("{number}\n{time},000 --> {time},900\n{verse}\n\n", 4219),
]

if not shutil.which("valgrind") or "avx2" not in pathlib.Path("/proc/cpuinfo").read_text().split():
    pathlib.Path(os.environ["SKIP_FILE"]).write_text("the counts need valgrind, on x86-64 with AVX2")
    sys.exit()

# $PROGRAM won't do, as it's optimized only under --thorough.
if len(sys.argv) > 1:
    program = sys.argv[1]
else:
    program = os.path.abspath("reunite")
    subprocess.run(["stet", "build", "-o", program], cwd=pathlib.Path(__file__).resolve().parent.parent, check=True)

MIB = 1 << 20
CLUE = b"File: Duga.mp3"


def verses_in_a_mib(form, verse):
    verses, room = [], MIB - len(CLUE)
    while True:
        at = len(verses)
        time = f"{at // 3600:02}:{at // 60 % 60:02}:{at % 60:02}"
        written = form.format(verse=verse, time=time, number=at + 1).encode()
        room -= len(written)
        if room < 0:
            return verses
        verses.append(written)


def instructions(verses):
    """Only the last line leads to the recording, so reading less of the transcript won't pass."""
    pathlib.Path("top/a/sj.srt").write_bytes(b"".join(verses) + CLUE)
    command = ["valgrind", "--tool=callgrind", "--callgrind-out-file=counts", program, "top"]
    run = subprocess.run(command, check=True, capture_output=True, encoding="utf-8")
    assert "\n    -> b/Duga.mp3 [75 points]\n" in run.stdout, run.stdout
    return int(re.search(r"Collected : (\d+)", run.stderr)[1])


def instructions_per_verse(form, verse):
    verses = verses_in_a_mib(form, verse)
    return (instructions(verses) - instructions(verses[:1])) / (len(verses) - 1)


os.makedirs("top/a")
os.makedirs("top/b")
pathlib.Path("top/b/Duga.mp3").write_text("sound")

slower = 0
for form, expected in FORMS:
    count = instructions_per_verse(form, VERSE)
    print(f"{count:6.0f} {count / expected - 1:+6.1%} {form!r}")
    slower += count > expected * 1.01
assert not slower, f"{slower} of these take too many instructions"
