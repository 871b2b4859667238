#!/usr/bin/env python3
"""Scrambles a large archive as relatives might, and compares the built program's report with the
truth. The recordings are sparse files, so they take up no room."""
import os, random, re, subprocess, sys, time

FOLDERS = int(sys.argv[1]) if len(sys.argv) > 1 else 2000
rng = random.Random(1)
SYLLABLES = [c + v for c in "bfgklmnrst" for v in "aeio"]
truth = {}  # each companion's recording, or None if that's lost
clue_of = {}  # the best clue that each companion has


def word():
    return "".join(rng.choices(SYLLABLES, k=3))


def write(path, text="", size=None):
    os.makedirs(os.path.dirname("top/" + path), exist_ok=True)
    with open("top/" + path, "x") as file:
        file.write(text)
        if size:
            file.truncate(size)


def notes_for(size):
    mention = rng.choice(["", "", f"Size: {size:,} bytes", f"Taille : {size / 2**20:.1f} Mo"])
    return f"Sung for a wedding.\n{mention}\n"


RENAMINGS = [
    lambda title, n: f"{title}_{n:02}",
    lambda title, n: f"{title.upper()} {n}",
    lambda title, n: f"Kela {title} {n}",
    lambda title, n: f"{n:02} - {title} (1998)",
    lambda title, n: f"{title}_{n + 20}",
    lambda title, n: f"{word()} {word()}",
]

for folder in range(FOLDERS):
    title = rng.choice([word(), word(), word() + " " + word(), "REC", "interview " + word()])
    rename = rng.choice(RENAMINGS)
    old_home = f"box {folder}"
    new_home = rng.choice([old_home, f"moved/{word()}{folder}", f"moved/{word()}{folder}"])
    for n in range(1, rng.randint(2, 20)):
        size = rng.randint(1_000_000, 90_000_000)
        stem = f"{old_home}/{title}_{n:02}"
        fate = rng.choices(["stays", "goes", "is lost"], [40, 55, 5])[0]
        recording = {"stays": f"{stem}.mp3", "goes": f"{new_home}/{rename(title, n)}.mp3"}.get(fate)
        if recording:
            write(recording, size=size)
        notes = notes_for(size)
        write(f"{stem}.txt", notes)
        keeps_name = title != "REC" and rename in RENAMINGS[:4]
        clue = "exact size" if "bytes" in notes else "name" if keeps_name else "little"
        truth[f"{stem}.txt"], clue_of[f"{stem}.txt"] = recording, clue
        for language in rng.sample(["bm", "fr"], rng.randint(0, 2)):
            write(f"{stem}.{language}.srt", "1\n00:00:01,000 --> 00:00:04,000\nA ko ten\n\n" * 20)
            truth[f"{stem}.{language}.srt"], clue_of[f"{stem}.{language}.srt"] = recording, clue

started = time.monotonic()
report = subprocess.run([os.environ["PROGRAM"], "top"], check=True, capture_output=True, text=True).stdout
print(f"{report.splitlines()[0]} ({time.monotonic() - started:.1f} s)")

matched, places, listed, wrong = set(), set(), set(), []
for entry in report.split("\n\n"):
    offer = re.search(r"^    (->|==) (.*?)(?: \[\d+ points\]|: .*)$", entry, re.M)
    for companion, slot in re.findall(r"^  (\S.*) \((notes|transcript, ..)\)$", entry, re.M):
        assert companion not in listed, f"{companion} is listed twice"
        listed.add(companion)
        if not offer:
            continue
        recording = offer[2] if offer[1] == "->" else f"{os.path.dirname(companion)}/{offer[2]}"
        assert (recording, slot) not in places, f"{recording} has two of {slot}"
        places.add((recording, slot))
        if recording == truth[companion]:
            matched.add(companion)
        else:
            wrong.append(entry)

beside = {c for c, r in truth.items() if r and c.split(".")[0] == r.split(".")[0]}
assert listed == truth.keys() - beside, "the orphans aren't exactly the companions that are listed"
for companion in beside:
    slot = "notes" if companion.endswith(".txt") else f"transcript, {companion.split('.')[1]}"
    assert (truth[companion], slot) not in places, f"{companion} lost its place"

print(f"{len(matched)} are matched rightly, and {len(wrong)} wrongly")
assert len(wrong) <= len(matched) / 1000, "more than 1 match in 1,000 is wrong, such as:\n" + wrong[0]
for clue, least in [("exact size", 0.99), ("name", 0.95), ("little", 0.25)]:
    findable = {c for c in listed if truth[c] and clue_of[c] == clue}
    share = len(findable & matched) / len(findable)
    print(f"with {clue} to go by, {share:.1%} of {len(findable)} are matched")
    assert share >= least


def run(*arguments):
    started = time.monotonic()
    output = subprocess.run([os.environ["PROGRAM"], *arguments], check=True, capture_output=True, text=True).stdout
    print(f"{arguments[0]} printed {len(output.splitlines())} lines ({time.monotonic() - started:.1f} s)")
    return output


def inodes():
    return {
        os.path.join(folder, name): os.stat(os.path.join(folder, name)).st_ino
        for folder, _, names in os.walk("top")
        for name in names
        if not name.startswith(".")  # the record of moves
    }


def kill_once_moved(path, *arguments):
    process = subprocess.Popen([os.environ["PROGRAM"], *arguments], stdout=subprocess.DEVNULL)
    while os.path.exists("top/" + path) and process.poll() is None:
        time.sleep(0.001)
    process.kill()
    process.wait()


# Raising the bar changes only marks, and only from yes to ?. The usual bar is 50.
usual = [line.split("\t", 1) for line in run("--plan", "top").splitlines()]
chosen = {paths for _, paths in usual}
for points in [25, 50, 80]:
    lines = [line.split("\t", 1) for line in run("--yes-from", str(points), "--plan", "top").splitlines()]
    assert [paths for _, paths in lines] == [paths for _, paths in usual], "the lines changed"
    assert (lines == usual) == (points == 50)
    earlier, chosen = chosen, {paths for mark, paths in lines if mark == "yes"}
    assert chosen < earlier, f"a ? became a yes at {points} points"
    print(f"{len(chosen)} are marked yes from {points} points")

# The plan is carried out and taken back, and each is killed once on the way. Every move is synced,
# so this takes just the first 2,000 lines unless a second argument asks for more.
original = inodes()
plan = run("--plan", "top").splitlines(keepends=True)[: int(sys.argv[2]) if len(sys.argv) > 2 else 2000]
with open("plan", "w") as file:
    file.writelines(plan)
wanted = [line.split("\t")[1] for line in plan if line.startswith("yes")]
kill_once_moved(wanted[len(wanted) // 4], "--apply", "plan", "top")
moves = re.findall(r"^moved .* -> (.*)$", run("--apply", "plan", "top"), re.M)
assert not any(os.path.exists("top/" + companion) for companion in wanted), "a companion was left"
assert sorted(inodes().values()) == sorted(original.values()), "a file was lost"

after = run("top")
assert "ALREADY MORE THAN ONE" not in after
orphans = set(re.findall(r"^  (\S.*) \(.*\)$", after.split("\nRENAMING HABITS")[0], re.M))
assert not orphans & {path[len("top/") :] for path in inodes().keys() - original.keys()}, "a move didn't hold"
guessed = re.compile(r"^  (\S.*)\n    == (.*?): ", re.M)
assert set(guessed.findall(after)) >= set(guessed.findall(report)) > set(), "a guessed pair was lost"

if moves:
    kill_once_moved(moves[len(moves) // 2], "--undo", "top")
for _ in range(2):
    run("--undo", "top")
assert inodes() == original, "the archive isn't as it was"

# Each of these transcripts gives the size that keeps some notes with their recording.
with open("plan", "w") as file:
    for n in range(1000):
        write(f"leaning {n}/Duga.srt", f"Size: {5000 + n} bytes")
        for name, size in [("Duga.txt", 0), ("Kaira.mp3", 5000 + n), ("Kaira.srt", 0), ("x/Sori.mp3", 0)]:
            write(f"leaning {n}/{name}", size=size)
        file.write(f"yes\tleaning {n}/Duga.srt\tleaning {n}/x/Sori.mp3\n")
refused = subprocess.run([os.environ["PROGRAM"], "--apply", "plan", "top"], capture_output=True, text=True, timeout=120)
assert refused.returncode == 1 and refused.stdout.count(": it would break up a pair\n") == 1000
