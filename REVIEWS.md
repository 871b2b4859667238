# Reviews

## 2027-01-09, at 7f14b45
I tried the built program on:
- `--yes-from` with 20 edge values, and a plan piped straight into `--apply`,
- names with tabs, newlines, bad bytes or 255 bytes, links, and a record of moves cut short,
- 11,000 drawn archives, each planned at four bars, applied three times and undone,
- 120 pairs of applies and undos that ran at once and were killed at random,
- 13 shapes of archive with 6,000 to 20,000 files.

No file was lost, nothing panicked, the three rules of `--yes-from` held, and the drawn and killed runs were all undone exactly. The slowest survey took 18 s, for 10,000 orphans that were all called `Interview.txt`, and the others took under 5 s.

### Bugs, worst first
A file is empty unless its text is given.

**1. A copy of a tagged companion is given to the recording as a second one, and loses its language.**
- Input: `Kela/Duga.mp3`, `Kela/Duga.en.srt`, and the copy that Windows makes of that, `Kela/Duga.en - Copy.srt`.
- Right: the copy isn't proposed, as the recording has its English transcript (SPEC.md, and rule 2 in NOTES.md). `Duga.fr - Copie.srt` beside `Duga.fr.srt` gets that answer.
- Seen: it's proposed with 50 points as a transcript with no language, and marked `yes`. The apply renames it `Duga.srt`, and later surveys point out no double.
- The same happens to `Duga (français) - Copie.txt`, in README.md's own style of tag. `Duga.bambara copie.srt` and `Duga.en-orig.vtt` are proposed in the same way. With no original there, `Duga.en.forced.srt` and `Duga.spa.srt` are renamed `Duga.srt` too, so the only mention of their language goes.

**2. A title that ends in a language's name is taken for a tag, even where it's the recording's own title.**
- Input: `K/Chant bambara.mp3`, `K/Chant bambara.srt` with the line `Language: fr`, and `box/Chant bambara.fr.srt`.
- Right: no proposal. The intact transcript has just the recording's name, and says that it's French (rule 2).
- Seen: the orphan is proposed with 85 points and moved, so the recording has two French transcripts, and the report doesn't say so. If instead `box/Chant bambara.srt`, with `Language: fr`, is the only transcript, it's renamed `Chant bambara.bm.srt`.
- Input: `K/Chant peul.mp3`, `K/Chant peul.txt` and `box/Chant bambara.txt`.
- Right: no proposal. The recording has its notes, and these are for another song.
- Seen: they're proposed with 65 points, as "the recording's name has all of the old name". With just `K/Chant peul.mp3`, `K/Chant bambara.txt` and `L/Chant bambara 1998.mp3`, the notes are reported as still together with `Chant peul.mp3`.

**3. A time before the word "Ko" is read as a size, which can break up an intact pair.**
- Input: `Kela/Sunjata 1998.mp3` of 12,400,000 bytes, `Kela/Sunjata.txt`, and `Kela/Sunjata transcript.txt` with the line `00:12 Ko Sunjata bɔra Manden`.
- Right: both are still together with the recording, as they are without the `00:12`. No size is mentioned, and NOTES.md knows that lines of the epic begin with "Ko".
- Seen: "Sunjata transcript.txt says 12 Ko", and both become orphans with 25 points. Add `box/old.txt` with `Size: 12400000 bytes`, and it's proposed for the place of the real notes (rule 1).
- `1:05 Go and tell the king`, `12 Ko, Sunjata` and `12 Ko « Sunjata »` each cost a recording of the very name its `yes` too.

**4. A report that's saved in the archive is proposed as a recording's notes.**
- Input: `box/sj.txt` with `Taille : 12,4 Mo`, and `Kela/Duga 1998.mp3` of 12,400,123 bytes. Save the report as `report.txt` in FOLDER, and then plan and apply.
- Right: `sj.txt` stays on the listening list. The survey's own output is nobody's notes.
- Seen: `report.txt` gets 100 points for the size that it quotes, `sj.txt` goes under "NO RECORDING FOUND", and the apply moves the report to `Kela/Duga 1998.txt`.

**5. The survey proposes second notes for a recording whose folder is named after a language.**
- Input: `Bambara/Duga.mp3`, `Bambara/Duga.txt` and `box/Duga.txt`.
- Right: "It fits Bambara/Duga.mp3, which already has its own", as in any other folder, and as the apply finds.
- Seen: it's proposed with 75 points and marked `yes`. The apply leaves it with `the recording has its own`, and exits with 1. Nothing moves.

**6. One stray byte in UTF-8 notes turns an exact size into a wrong one.**
- Input: `Kela/Duga.mp3` of 13,004,512 bytes, and `box/Duga.txt` with `Taille : 13 004 512 octets` in UTF-8, with U+202F between the groups, and then a line `Kouyaté` in Latin-1.
- Right: it's proposed, by its name if not by its size.
- Seen: "Duga.txt says 512 octets", and 35 points.

### For the owner to decide
README.md or NOTES.md allows each of these, but each could hurt, and I saw each happen.
- **An undo forgets for good.** Apply, rename the recording's folder, and undo. The companion is left as `no such companion` and the record is removed, so renaming the folder back doesn't help, and the old name is lost. Relatives rename things all the time. Should the move stay in the record?
- **An apply can leave a link dangling.** `Kita/Kaira.txt` is a link to `../box/Duga.txt`, and is intact with `Kita/Kaira.mp3`. The apply moves `box/Duga.txt` to `Kela/Duga.mp3` without a word. The pair still counts as together, though its notes can't be opened until an undo.
- **Two limits give a wrong `yes`, which later surveys trust.** `Sunjata 1.txt` is marked for `Sunjata 2 (1).mp3`, and `Cassette 12/Face A/01.txt` is proposed for `Cassette 13/Face A/01.mp3`.
- **Two limits cost the real notes their proposal.** A list of two exact sizes leaves them unmatched and out of the plan. "Copied from the 32 GB card" turns a `yes` into a `?`.
- **`--yes-from 25` can give away a place that better notes want.** With 51 free recordings called `Duga.mp3`, `Duga.txt` is no rival. So `other.txt`, with only `Size: 12 MB` and 30 points, is marked `yes` for one of them.

## 2027-01-09, second review, at f1e8497
The code is the same as above, so those bugs stand and aren't repeated. I tried the built program on:
- a plan that's carried out in several passes, and files that change after a kill or between runs,
- ordinary lines in notes that resemble a file name, a language or a size, and other extensions and ways to write a date,
- 2,518 surveys, applies and undos, in which `strace` made one system call fail, made it fail from then on, or killed the run there,
- a full disk, closed or full output, disks with no exclusive rename, a path of 9,000 bytes, and an archive inside another,
- inventories of 20,000 recordings, 8,000 recordings of one size, and 300 MB of transcripts.

In the 2,518 runs no file was lost, no survey was incomplete without saying so, and every apply was undone exactly. The only panic came when `fcntl` failed on standard input, which no disk would cause. An inventory of 20,000 sizes in KB adds 4 s to a survey, so twelve of them took 51 s. The other large archives took under 15 s.

### Bugs, worst first
A file is empty unless its text or size is given.

**1. Once notes have moved, the sibling that stayed is given to a recording that their size had ruled out.**
- Input: `box/Duga.md` with `Size: 12400000 bytes`, `box/Duga.srt`, `box/Duga Kita.mp3` of 5,000,000 bytes, and `Kela/REC001.mp3` of 12,400,000. The plan marks both companions `yes` for `REC001.mp3`. Apply it, with a kill between the two moves, and apply it again.
- Right: the transcript follows the notes. README.md says that you can apply again after a kill, and "as the listening goes on".
- Seen: `left box/Duga.srt: it's already with a recording`. Surveys now report it as still together with `Duga Kita.mp3`, so no plan can move it unless the notes are taken back.
- It takes no kill. Call the notes `box/Duga.txt`, with the lines `File: Janjon.mp3` and `Size: 12.4 MB`, and call the larger recording `Kela/Janjon.mp3`. The program's own plan has `yes` for the notes and `?` for the transcript. Apply it, listen, and change the `?` to `yes`: the line is refused in the same way.
- If the smaller recording is `Kita/Duga Kita.mp3` instead, the next plan marks the transcript `yes` for it, and no longer offers `Janjon.mp3`.

**2. Notes that mention another recording are given to that one.**
- Input: `K/Sunjata 1.mp3`, `K/Sunjata 2 Kela.mp3`, and `box/Sunjata 2.txt` with the lines `Previous recording: Sunjata 1.mp3` and `File: Sunjata 2 Kela.mp3`.
- Right: they're proposed for `Sunjata 2 Kela.mp3`, as both their name and their `File:` line say.
- Seen: they're proposed for part 1 with 83 points, marked `yes` and renamed `Sunjata 1.txt`. Part 2 isn't shown. `Enregistrement précédent :` does the same.
- With `Sunjata 2 Kela.mp3` in `box`, the first line breaks up their intact pair (rule 1), and they go on the listening list. `Next recording:` does that too.

**3. An intact pair is broken up if its recording has a sound or video extension that the program doesn't know.**
- Input: `Kela/Duga.3gpp`, as from an Android phone's recorder, `Kela/Duga.txt` and `phone/Duga Kita.mp3`.
- Right: the notes stay (SPEC.md, and rules 1 and 14), as they do beside `Duga.3gp`. README.md says that a recording is "a sound or video file", and gives no list.
- Seen: "1 recording", and no word of the other. The notes get 65 points, are marked `yes`, and are moved to `phone/Duga Kita.txt`. So are those of `Duga.mpga`.
- `.3g2`, `.asf`, `.ts`, `.mod`, `.mxf`, `.weba`, `.qcp` and `.dvf` aren't counted as recordings either.

**4. Names with different dates or sides earn a `yes`.**
- Input: `box/Sunjata Kela Diabaté 15-04-98.txt` and `K/Sunjata Kela Diabaté 2005-01-02.mp3`.
- Right: no proposal, as with `15-04-1998`. README.md says that "names with different numbers, dates or sides count for nothing".
- Seen: 50 points, and the notes are marked `yes` and moved. Their own date goes from their name.
- The same happens for `Sunjata Kela Diabaté 98` and `… 2005`, for `Sunjata Kela 1998-04` and `… 1998-05-12`, and for `Sunjata Kela 1998 face C` and `… face D` or `face A` and `… face 2`.

**5. A line for the language that's spoken outranks the transcript's own.**
- Input: `K/Duga.mp3`, `K/Duga.fr.vtt`, and `box/Duga.srt` with the lines `Spoken language: Bambara` and `Transcript language: French`.
- Right: the recording "already has its own" (rule 2), as the survey says if the first line is `Original language: Bambara`. README.md says that a line such as that counts only if no other states a language.
- Seen: it's marked `yes` and renamed `Duga.bm.srt`. The recording has two French transcripts, and one of them fills the Bambara place. `Langue parlée : bambara` before `Langue : français` does the same.

**6. The word "note" in a title makes subtitles into notes.**
- Input: `K/Note vocale 3.m4a`, `K/Note vocale 3.srt` and `box/Note vocale 3.txt`.
- Right: the notes are proposed. The .srt has just its recording's name, and README.md says that an .srt is a transcript.
- Seen: the recording "already has its own" notes. With `box/Note vocale 3 transcription.txt` as the orphan, the recording is given a second transcript (rule 2). `Voice note 3.srt` is read as notes too.

**7. Sizes that the notes don't give break up an intact pair.**
- Input: `K/Duga 1998.wav` of 480,000,000 bytes, and `K/Duga.txt` with `Stereo WAV 45:30 480 MB`.
- Right: they're still together, as they are with a comma after the playing time. The size is right.
- Seen: "Duga.txt says 30 480 MB", and they're an orphan with 25 points. `12/03/98 480 Mo` is read as 98 480 Mo.
- Input: `K/Duga 1998.mp3` of 12,400,000 bytes, and `K/Duga.md` with a photo in it, as `![photo](data:image/jpeg;base64,/9j/4AAQ+2Gb/xyz)`.
- Right: they're still together, as no size is mentioned.
- Seen: "Duga.md says 2Gb", and 25 points. Of 40 photos of 200 KB of random bytes, 26 broke up the pair.

**8. After a kill, a move that was never made can be recorded as made.**
- Input: `box/Duga.txt`, `box/Kaira.txt`, `K/Duga.mp3` and `K/Kaira.mp3`. Apply the plan, with a kill before the second move. Rename `box`, apply again, rename it back, and apply once more.
- Right: `no such companion` for `box/Kaira.txt`, and then it's moved. README.md passes a line over only if its "move was made earlier".
- Seen: `0 moved, 0 left.` and status 0 both times, and it stays in `box`.
- If instead `box/Kaira.txt` is deleted after the kill and someone writes a new `K/Kaira.txt`, an undo takes that from its recording, though no apply brought it.

### For the owner to decide
I saw each of these happen. README.md or NOTES.md allows the first four.
- **An apply goes ahead past a file that it can't read, and exits with 0.** If `K/Duga.srt`, with `Language: fr`, can't be read, `box/Duga.fr.vtt` is moved in as a second French transcript (rule 13). A transcript that can't be read itself is moved without its language code. Standard error doesn't say which file it was. Should such lines be left?
- **A companion that's put back by hand can't be moved there again.** Each new plan marks it `yes`, and the apply says `0 moved, 0 left.` with status 0.
- **An undo takes away notes that replaced wrong ones.** Apply a wrong `yes`, delete those notes, and write the real `K/Duga.txt`. An undo moves the real notes to `box/sj.txt`.
- **A dead link hides the recording.** With a link `box/Duga.mp3` that leads nowhere, `box/Duga.txt` is counted as still together, the report shows nothing, and a line for the real `K/Duga.mp3` is refused.
- **Track names match across folders with different titles.** `Duga/Piste 1.txt` to `Piste 3.txt` are marked `yes` for `Kaira/Piste 1.mp3` to `Piste 3.mp3`, with 78 to 88 points. That's right if the folder was renamed, and wrong if Duga's recordings are lost. No line of the evidence mentions the folders' names.
- **On a disk with neither an exclusive rename nor hard links, a move can replace a file.** It has to arrive under the new name just as the move is made. With both calls refused and the rename held back for 2 s by `strace`, notes that were written meanwhile were lost (rule 12). `stet doc io.rename_new` warns of this, but README.md says that the rename "replaces nothing".
