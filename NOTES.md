# Notes
README.md explains the words that are used here. Comments in the code cite the rules by number.

## Rules that must always hold
README.md's limits list the known cases in which the program falls short of these.

1. An intact pair is never broken up. Its companion is neither offered to another recording nor moved by an apply, and its place is offered to no other companion. Every pair that was intact before an apply, guessed or not, is intact after it. A companion that has the name of a recording beside it, apart from tags, is in an intact pair, however that name ends.
2. No survey or apply gives a recording a second companion of one kind and language. That holds whether a tag or a line states the language, and even if the recording's title names a language.
3. When two recordings fit equally well, both are shown and neither is chosen. No recording is proposed until it has been held against every other.
4. Every recording that's shown comes with evidence that adds up to its points, and each orphan is in the report once.
5. The survey and `--plan` change nothing in the archive, and read nothing outside it.
6. If part of the archive couldn't be read, the survey says so.
7. Numbering all the parts in Roman numerals, and not in digits, changes no verdict. That covers I to XXXIX, standing alone.
8. A guess that a pair is intact never hides a free recording of the companion's very name, apart from the exceptions in README.md.
9. A clear fit, as README.md describes it, is proposed.
10. No companion whose name has a word of its own is unmatched without a remark, while a free recording has its very name.
11. Undoing every apply puts every companion back, even after a run was killed at any moment.
12. No file is ever lost, overwritten or altered, no recording moves, and nothing outside FOLDER changes.
13. After an apply, each moved companion is still together with its recording.
14. `--yes-from POINTS` changes only a plan's marks, and adds, drops and reorders no line. No line with fewer than POINTS points is marked `yes`, and raising POINTS never turns a `?` into a `yes`.
15. A time is never read as a size.
16. Names that each have a number, date or side that the other lacks never earn a proposal by themselves.
17. A survey of long transcripts takes no more instructions than it did at commit f28bf14, to within 1%.

## Other rules
Neither SPEC.md nor README.md gives these.

### Files and tags
- A hidden name begins with "." or "~$". The folders $RECYCLE.BIN, $Recycle.Bin, RECYCLER, Recycled, #recycle, @Recycle and System Volume Information are left out too.
- A link that's named like a recording is never offered to an orphan. Hard links count as separate recordings, so they tie as copies do.
- A dot just before a tag is the tag's, so `Duga.fr.srt` has the name of `Duga.mp3`, and not of `Duga..mp3`. Any other separator there may be the name's, so `Duga_fr.srt` goes with `Duga_.mp3` ahead of `Duga.mp3`.
- A tag's region is two letters that aren't a Roman numeral, so a.fr-II.srt is part 2. They may be in lower case only after a known language, as in a.en-us.srt, and not if they could be another language.
- To make a title of a language's name, the recording's words have to come in the same order and just before its own language's name. They're compared as fragments are, so "Soundiata II" is "Sunjata 2", and the companion's other tags may be left out. A link counts as a recording here, and a name such as 03.mp3 borrows its folder's.
- A companion that's named only after a language, as bambara.srt is, has that as its title only if some recording has just that name.
- A companion with no stated language is in a language of its own, so a.srt and a.fr.srt may go to one recording. The language isn't guessed from the prose.

### What a companion says
- "MB" and "Mo" may be decimal or binary, and "1,234" may be a thousand or a decimal. Lower-case "ko", "mo" and "go", and single letters, are units only after a label such as "Size:". A time's colon ends no such label. A label may hold the unit, as in "Size (KB): 12700". A numbered line that goes on with "Ko" or "Go" and another word is a verse, and not a size.
- A rounded size is ignored if the companion also gives it exactly, as in "12,4 Mo (13 004 512 octets)". So a recording that is a few bytes off has the wrong size.
- An orphan that mentions no size goes by a sibling's, unless that one is beside a recording of its name. Siblings' names may differ in the separators at their ends.
- Any punctuation sets off a word such as "autre" in a label, as in "L’autre fichier". Such a line is prose, so it may be quoted as a companion's first words.
- A line has a media URL if it has ELAN's `MEDIA_URL`, or a label such as "Media URL:". Its escapes are decoded before sizes are looked for too, so `Sunjata%20Ko.wav` doesn't say 20 Ko.
- In a language line, a region is two letters in any case, or three digits, so "bm-fr" is read as Bambara. A line that states a language is never quoted as a companion's first words, even in notes.

### Names
- A date's day and month each have two digits. "5.3.1998" and "12.III.1998" are a year and two numbers, which earn 25 points at most against their own date, and don't fit another.
- A Roman numeral is quoted as it's written, and can be part of a date, as in 12.XI.1998. Symbols such as + and ° set it apart as punctuation does. "Duga II.txt" beside "Duga 2.mp3" is a pair with different names.
- A numeral that's joined to a word is read as letters. `SunjataII` isn't the same name as `SunjataI`, but it fits `Sunjata 2` no better than `Sunjata 1`.
- The letter "à" is a word and no side, and so is the "a" of "Duga a Kela face B", which comes before a word in a name that has another side.
- The "d" of "face d'or" isn't alone, so it's no side. A "c" or "d" with no "face" or "side" before it tells no names apart, but it matches that side in another name, so "Duga C" fits "Duga face C". The A of "Tape A Duga face C" is a word, but still clashes with the B of "Tape B Duga face C".
- A name with no word of its own, such as 03.mp3 or notes.txt, borrows its folder's. That folder's numbers count against a companion that has more numbers than the recording's own name, so "Duga 1 face A" doesn't fit "Duga 2/Face A". What a name borrows also counts toward the limit of 25 points, as for "Duga 98 face A" and "Duga 2005/Face A".
- To tell apart two names with no word of their own, their folders need the same words, in any order, and a number, year, date or side that clashes. So `Cassette 12` differs from `Cassette 13 1998`, but not from `Cassette 12 1998` or `Cassette 13 copie`. Where they differ, a file name that the companion gives doesn't count either.
- Duga/03.mp3 has the very name "Duga 3". "No word of its own" is asked of the companion's name, without its tags or its folder.

### Intact pairs
- If a recording already sits beside two companions of one kind and language, such as a.srt and a.vtt, both stay. The report points them out, and the survey adds no third.
- A companion beside several recordings of its name, such as a.wav and a.mp3, is intact with them all. But under "ALREADY MORE THAN ONE", one that's named after a whole file name beside it, as a.mp3.txt is, counts for that recording alone.
- A pair with different names isn't taken as intact if the new name adds a number or a side, or if that would put two companions in one place.
- A numbered pair isn't guessed if its old name lives on in a recording that has no companion but those that an apply brought, and that may leave too few for a run. Such pairs count as set aside for "It may still belong to", but get no 5 points.
- When a pair is set aside, the companion and its siblings teach no habit, and each gets "+5  it lies in the companion's folder" as the last line of evidence for that recording.
- If one sibling's pair is set aside and another's has to stay, as when Duga.txt gives the file name of the recording beside it, only the first becomes an orphan.
- A guess takes up room only if it stands without that. So two guesses that each fill the place that the other's companion names are both set aside.
- A pair that's set aside doesn't vouch for a run. If that leaves one pair in the run, it's set aside too.
- A companion counts as brought while it has the path that its latest move gave it, with any edits, unless it's a link. If its recording is renamed or moved again, it's guessed about or matched like any other.

### Evidence and verdicts
- Recordings of one name in one folder, such as a.wav and a.mp3, count as one pair toward a habit. A name with no word of its own, such as ZOOM0012, teaches none if it was replaced along with its number.
- Neighbors are the nearest paired companions before and after an orphan, by name, in its folder.
- A series is the files in one folder whose names differ only in their last number. Numbered files that belong to no such series make one together. Only an intact pair, or a proposal with an exact size, can show that a series was renumbered. That counts against a recording of the old number only if the orphan has the title of that pair's companion, and the recording has that of its recording.
- Where a known pair shows that a series was renumbered, the limit of 25 points goes by the companion's new number.
- Until a free recording that some clue singles out has 40 points, only those that are singled out are shown, and the report chooses none. That's the one exception to rule 3. So notes with 51 free recordings of their very name are under "NO RECORDING FOUND".
- A companion that's in a tie still beats its rivals for each of those recordings.
- A proposal may be wrong, so it doesn't take its recording out of another companion's tie.
- A companion that clearly loses its best recording to a rival is listed as unmatched, and isn't passed on to its second best.

### The report and the plan
- "It has the name of" goes by the companion's own name, with or without its tags, and not by a file name that it gives. A link isn't counted, and a recording that's only proposed for another companion is. "It may still belong to" isn't said of a sibling that had no pair of its own.
- In the report, control characters and bytes that aren't UTF-8 are written as \xNN, and a backslash is doubled.
- A plan is in the order of the paths' own bytes, before they're escaped.
- If `--yes-from` is repeated, each value has to be valid, and the last counts.
- A plan's line has just three fields, none empty, even if it's marked `?` or `no`. A line of spaces and tabs is blank. A backslash that begins no escape stands for itself. A plan with a byte order mark may be in UTF-16.

### Applying and undoing
- A companion fills its place in every format that has the new name, so lines for `Kaira.mp3` and `Kaira.wav` can conflict. One that gains a language needs its place both with that language and without.
- A new name isn't misread if the survey would guess the pair, as it has to for the Vietnamese `Duga.vi.srt`, which reads as part 6. That guess has to stand once all of the plan's moves are made.
- A line would break up a pair if it costs one along with the lines that are carried out. So of two siblings that each give the size, the one on the earlier line moves. Where more than 20 lines each take a size from a sibling that then loses its pair, they're all left without being tried alone.
- If a move fails, any that was harmless or rightly read only along with it is taken back in the same run, and its line gets that reason.
- A line is passed over as long as the record has its move, whatever has become of the file since.
- If part of the archive couldn't be read, an apply says so on standard error. It removes no folder that it has emptied.
- An undo keeps any edits to a companion. If what has the new name is a link or a folder, or lies behind a link, the file counts as gone.
- An undo puts a companion back even if its old place has been filled under another name.
- After a kill, the next apply or undo finds out which moves were made from where the files are. It stops with status 2 while it can't look. A survey finds out in the same way, but saves nothing, and if it can't look, it lists the record as unreadable. The record comes first in that list.
- A damaged record stops an apply or an undo with status 2, and is left as it is. If the output can't be written, the moves stay made and the status is 3.
