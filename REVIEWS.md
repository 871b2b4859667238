# Reviews

## 2027-01-09, at 7f14b45
I tried the built program on:
- `--yes-from` with 20 edge values, and a plan piped straight into `--apply`,
- names with tabs, newlines, bad bytes or 255 bytes, links, and a record of moves cut short,
- 11,000 drawn archives, each planned at four bars, applied three times and undone,
- 120 pairs of applies and undos that ran at once and were killed at random,
- 13 shapes of archive with 6,000 to 20,000 files.

No file was lost, nothing panicked, the three rules of `--yes-from` held, and the drawn and killed runs were all undone exactly. The slowest survey took 18 s, for 10,000 orphans that were all called `Interview.txt`, and the others took under 5 s.

### Bugs, worst first
A file is empty unless its text is given.

**1. A copy of a tagged companion is given to the recording as a second one, and loses its language.**
- Input: `Kela/Duga.mp3`, `Kela/Duga.en.srt`, and the copy that Windows makes of that, `Kela/Duga.en - Copy.srt`.
- Right: the copy isn't proposed, as the recording has its English transcript (SPEC.md, and rule 2 in NOTES.md). `Duga.fr - Copie.srt` beside `Duga.fr.srt` gets that answer.
- Seen: it's proposed with 50 points as a transcript with no language, and marked `yes`. The apply renames it `Duga.srt`, and later surveys point out no double.
- The same happens to `Duga (français) - Copie.txt`, in README.md's own style of tag. `Duga.bambara copie.srt` and `Duga.en-orig.vtt` are proposed in the same way. With no original there, `Duga.en.forced.srt` and `Duga.spa.srt` are renamed `Duga.srt` too, so the only mention of their language goes.

**2. A title that ends in a language's name is taken for a tag, even where it's the recording's own title.**
- Input: `K/Chant bambara.mp3`, `K/Chant bambara.srt` with the line `Language: fr`, and `box/Chant bambara.fr.srt`.
- Right: no proposal. The intact transcript has just the recording's name, and says that it's French (rule 2).
- Seen: the orphan is proposed with 85 points and moved, so the recording has two French transcripts, and the report doesn't say so. If instead `box/Chant bambara.srt`, with `Language: fr`, is the only transcript, it's renamed `Chant bambara.bm.srt`.
- Input: `K/Chant peul.mp3`, `K/Chant peul.txt` and `box/Chant bambara.txt`.
- Right: no proposal. The recording has its notes, and these are for another song.
- Seen: they're proposed with 65 points, as "the recording's name has all of the old name". With just `K/Chant peul.mp3`, `K/Chant bambara.txt` and `L/Chant bambara 1998.mp3`, the notes are reported as still together with `Chant peul.mp3`.

**3. A time before the word "Ko" is read as a size, which can break up an intact pair.**
- Input: `Kela/Sunjata 1998.mp3` of 12,400,000 bytes, `Kela/Sunjata.txt`, and `Kela/Sunjata transcript.txt` with the line `00:12 Ko Sunjata bɔra Manden`.
- Right: both are still together with the recording, as they are without the `00:12`. No size is mentioned, and NOTES.md knows that lines of the epic begin with "Ko".
- Seen: "Sunjata transcript.txt says 12 Ko", and both become orphans with 25 points. Add `box/old.txt` with `Size: 12400000 bytes`, and it's proposed for the place of the real notes (rule 1).
- `1:05 Go and tell the king`, `12 Ko, Sunjata` and `12 Ko « Sunjata »` each cost a recording of the very name its `yes` too.

**4. A report that's saved in the archive is proposed as a recording's notes.**
- Input: `box/sj.txt` with `Taille : 12,4 Mo`, and `Kela/Duga 1998.mp3` of 12,400,123 bytes. Save the report as `report.txt` in FOLDER, and then plan and apply.
- Right: `sj.txt` stays on the listening list. The survey's own output is nobody's notes.
- Seen: `report.txt` gets 100 points for the size that it quotes, `sj.txt` goes under "NO RECORDING FOUND", and the apply moves the report to `Kela/Duga 1998.txt`.

**5. The survey proposes second notes for a recording whose folder is named after a language.**
- Input: `Bambara/Duga.mp3`, `Bambara/Duga.txt` and `box/Duga.txt`.
- Right: "It fits Bambara/Duga.mp3, which already has its own", as in any other folder, and as the apply finds.
- Seen: it's proposed with 75 points and marked `yes`. The apply leaves it with `the recording has its own`, and exits with 1. Nothing moves.

**6. One stray byte in UTF-8 notes turns an exact size into a wrong one.**
- Input: `Kela/Duga.mp3` of 13,004,512 bytes, and `box/Duga.txt` with `Taille : 13 004 512 octets` in UTF-8, with U+202F between the groups, and then a line `Kouyaté` in Latin-1.
- Right: it's proposed, by its name if not by its size.
- Seen: "Duga.txt says 512 octets", and 35 points.

### For the owner to decide
README.md or NOTES.md allows each of these, but each could hurt, and I saw each happen.
- **An undo forgets for good.** Apply, rename the recording's folder, and undo. The companion is left as `no such companion` and the record is removed, so renaming the folder back doesn't help, and the old name is lost. Relatives rename things all the time. Should the move stay in the record?
- **An apply can leave a link dangling.** `Kita/Kaira.txt` is a link to `../box/Duga.txt`, and is intact with `Kita/Kaira.mp3`. The apply moves `box/Duga.txt` to `Kela/Duga.mp3` without a word. The pair still counts as together, though its notes can't be opened until an undo.
- **Two limits give a wrong `yes`, which later surveys trust.** `Sunjata 1.txt` is marked for `Sunjata 2 (1).mp3`, and `Cassette 12/Face A/01.txt` is proposed for `Cassette 13/Face A/01.mp3`.
- **Two limits cost the real notes their proposal.** A list of two exact sizes leaves them unmatched and out of the plan. "Copied from the 32 GB card" turns a `yes` into a `?`.
- **`--yes-from 25` can give away a place that better notes want.** With 51 free recordings called `Duga.mp3`, `Duga.txt` is no rival. So `other.txt`, with only `Size: 12 MB` and 30 points, is marked `yes` for one of them.
