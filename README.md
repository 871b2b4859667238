# reunite

A family keeps its recordings beside small files of transcripts and notes. Over the years, relatives have renamed and moved many of the recordings, and left the small files behind. reunite is a Linux program that works out which recording each of those belongs to.

It surveys a folder and all that's below it, and changes nothing. It proposes the matches that are clear, with its evidence, and lists the others for you to settle by listening. You can then have it move the files back beside their recordings, and undo that if you change your mind.

## The words that it uses
- A **recording** is a sound or video file.
- A **companion** is a small file that goes with a recording. Its **kind** is either transcript or notes, and it may have a language. A **tag** is a part of its name that gives the kind or the language, as `fr` does in `Duga.fr.srt`.
- An **intact pair** is a companion and a recording that are still together in one folder. They usually have the same name, apart from tags. If the recording seems to have been renamed where it lay, the pair is a **guess**, and the report lists it for you to check.
- An **orphan** is a companion that's in no intact pair.
- **Siblings** are companions in one folder that have the same name apart from tags, such as `Duga.txt` and `Duga.fr.srt`.
- A recording has one **place** for each kind and language, such as a place for a French transcript. It's **free** for a companion, or has room for it, if no intact pair fills that place.

## Try it
Build the program with Stet, put it on your path, and go to an empty folder. All the commands here are for bash.

    stet release -o out/reunite
    export PATH="$PWD/out:$PATH"
    cd "$(mktemp -d)"

### 1. Survey
Make a small archive, and survey it:

```sh
mkdir -p archive/box archive/Kela archive/loose archive/phone
touch "archive/box/sj "{1,2}.txt "archive/box/Soundiata "{1,2}.mp3 "archive/box/sj 3.bm.srt"
echo "Taille : 12,4 Mo" > "archive/box/sj 3.txt"
truncate -s 12400000 "archive/Kela/Soundiata 3.mp3"
echo "Sung at a wedding in Kita" > archive/loose/janjon.txt
touch archive/Kela/Djandjon.mp3 archive/phone/janjon.m4a
reunite archive
```

The report gives points for each piece of evidence. Two pairs in `box` show that someone renamed "sj" to "Soundiata", and that finds the recording of part 3. Two recordings fit `janjon.txt` equally well, so that one is left to you.

```text
5 recordings and 5 companions: 2 still together, 2 to reunite, 1 to settle by listening, 0 unmatched.

PROPOSED REUNIONS
  box/sj 3.bm.srt (transcript, bm)
  box/sj 3.txt (notes)
    -> Kela/Soundiata 3.mp3 [103 points]
        +8  the names share "3"
        -8  each name has a word that the other lacks
       +73  the new name follows the habit of writing "Soundiata" for "sj" (2 pairs)
       +30  sj 3.txt says 12,4 Mo, and the recording has 12,400,000 bytes

TO SETTLE BY LISTENING
  loose/janjon.txt (notes)
    begins "Sung at a wedding in Kita"
    These fit equally well, so none is chosen.
    ?? Kela/Djandjon.mp3 [75 points]
       +35  the names share "janjon"
       +40  the names are the same
    ?? phone/janjon.m4a [75 points]
       +35  the names share "janjon"
       +40  the names are the same

RENAMING HABITS
  writing "Soundiata" for "sj" (2 pairs)

STILL TOGETHER UNDER DIFFERENT NAMES
  box/sj 1.txt (notes)
    == Soundiata 1.mp3: their numbers agree, and others in the folder were renamed the same way

  box/sj 2.txt (notes)
    == Soundiata 2.mp3: their numbers agree, and others in the folder were renamed the same way
```

### 2. Plan
Ask for the same findings as a plan. Save it outside the archive, and do the same with a report that you want to keep.

```sh
reunite --plan archive > plan.tsv
cat plan.tsv
```

Each line has a mark, a companion and a recording, with tabs between them:

```text
yes	box/sj 3.bm.srt	Kela/Soundiata 3.mp3
yes	box/sj 3.txt	Kela/Soundiata 3.mp3
?	loose/janjon.txt	Kela/Djandjon.mp3
?	loose/janjon.txt	phone/janjon.m4a
```

Open the plan in an editor, and change each `?` to `yes` or `no` as you listen. You can add lines of your own. Check the `yes` lines too, because later surveys trust whatever was moved.

### 3. Apply
Suppose that the phone has the wedding. Mark that line `yes`, and apply the plan:

```sh
sed -i '/phone/s/^?/yes/' plan.tsv
reunite --apply plan.tsv archive
```

Each companion that's marked `yes` moves beside its recording, and takes its name. Recordings never move.

```text
moved box/sj 3.bm.srt -> Kela/Soundiata 3.bm.srt
moved box/sj 3.txt -> Kela/Soundiata 3.txt
moved loose/janjon.txt -> phone/janjon.txt
3 moved, 0 left.
```

### 4. Undo
The program keeps a hidden record of its moves in the archive, so it can take them back:

```sh
reunite --undo archive
```

Each companion gets its old folder and name again:

```text
moved phone/janjon.txt -> loose/janjon.txt
moved Kela/Soundiata 3.txt -> box/sj 3.txt
moved Kela/Soundiata 3.bm.srt -> box/sj 3.bm.srt
3 moved, 0 left.
```

## How far you can rely on it
Stet's compiler has proved these rules for every archive, starting from the files as the program read them:
- A companion in an intact pair is never offered to another recording.
- No guess or proposal gives a recording a second companion of one kind and language.
- A recording is proposed only if it leads every other free one in the archive by 10 points.
- The evidence for each recording that's shown adds up to its points.
- A survey or a plan only reads files.
- An apply saves its record before it moves a file, and no command writes or removes any file but that record.

The rest is only tested, or proved only in part. Reading the files is only tested, and that includes telling a companion's kind and language. So are comparing names, what each clue is worth, printing the report, making just the moves that were allowed, and undoing them, even after a crash.

The points are a judgment, so a proposal can be wrong, and the program hasn't been tried on a real archive. Read the [limits](#limits) before you apply a plan to yours. [The last section](#whats-proved-and-whats-tested) says exactly what's proved.

## The commands in detail
    reunite FOLDER
    reunite --plan [--yes-from POINTS] FOLDER
    reunite --apply PLAN FOLDER
    reunite --undo FOLDER

### Surveying and planning
A survey or a plan exits with 0 after a whole survey, 1 if part of the tree couldn't be read (the report says which), 2 if it couldn't start, and 3 if the output couldn't be written.

**`--plan FOLDER`** prints a plan in place of the report, with paths written as they are there. It has a line for each recording that the report proposes or lists for a listen.

**`--yes-from POINTS`**, before or after `--plan`, sets how many points earn a `yes`, in place of 50. A line's points are those in the report, and exactly POINTS is enough. So `--yes-from 80` makes a careful first pass, and `--yes-from 25` takes in the lines with "too little evidence". Only the marks change. POINTS is a whole number from 25 to 1000, and any other value, or the option without `--plan`, is refused with status 2.

A close call stays `?` whatever its points:
- The report says that several recordings "fit equally well", or that another companion "fits the same place equally well".
- It says that another recording "fits better, but already has its own".
- The line has fewer than 40 points, and doesn't lead by 10 every other free recording that has 25. The report doesn't list such a recording if no clue singles it out.

### Applying
**`--apply PLAN FOLDER`** moves each `yes` companion into its recording's folder, whatever the points say. It skips `?`, `no` and blank lines. Marks may be in any case, and the plan may have CRLF and a byte order mark. Any other line stops it before anything moves, and it gives that line's number.

**Later surveys trust whatever was applied.** A companion beside a recording of its name is an intact pair, so a wrong `yes` is never questioned again, and it keeps the right companion out. Check the plan first.

The new name is the recording's without its extension, then `.transcript` or `.notes` if the kind would otherwise change, then the companion's language code, if any, and its own extension. So `transcripts/sj 3.txt`, with `Language: fr`, becomes `Sunjata 3.transcript.fr.txt`. A companion with no language may gain one from its new name or folder, and then needs that place free too.

Lines are judged against the archive as the run finds it. Each prints `moved OLD -> NEW`, or `left OLD: REASON` with the first of these that applies:

| Reason | Meaning |
|-|-|
| `no such companion`, `no such recording` | The survey doesn't find it, or it's a link |
| `it's already with a recording` | It's in an intact pair, guessed or not |
| `the recording has its own` | An intact pair fills a place that it would fill |
| `the new name would be misread` | The survey wouldn't find it with that recording, or its kind or stated language would change |
| `the new name is taken` | Anything at all has that name |
| `another line conflicts` | Another line that got this far has the same companion, new name or place. Neither moves |
| `it would break up a pair` | The move would cost another intact pair, as when notes are with their recording only because this sibling gives its size |
| The system's reason | The move failed |

A repeated line counts once. A line whose move was made earlier, and not undone, is passed over silently, so you can apply the same plan again as the listening goes on.

### Undoing
**`--undo FOLDER`** takes back the latest apply that has moves to take back, last move first, and makes a missing folder again. Run it again to go further back. A file that's gone is left as `no such companion`, and forgotten. One that's left because `the old name is taken`, or for the system's reason, is tried again by the next undo, which goes no further back until that's cleared.

An apply and an undo both end with a line such as `2 moved, 1 left.`, and exit with 1 if any was left, or else 0. The record of moves is FOLDER/.reunite-moves.json, and works in a copy of the archive too. If it can't be kept, or another apply or undo is running there, nothing moves and the status is 2. After a run that was killed, you can apply again or undo.

## How it decides
The rules below use a few more words:
- A name's **fragments** are its words, numbers, years, dates and sides. A recording has a companion's **very name** if they have the same fragments, allowing for case, punctuation and spellings such as Soundiata and Sunjata.
- A name has **no word of its own** if it has only numbers and words such as "face", "track" or "rec", which say nothing of what was recorded.
- A companion's **rivals** are the other orphans of its kind and language.

### Files and languages
A recording is a sound or video file, by its extension, and is never opened. A companion is a *transcript* (.srt, .vtt, .eaf and the like, or with "transcript" in its name or as its folder) or else *notes* (.txt, .md, .docx, .pdf and the like). Its language comes from a tag, as in `duga.bm.srt` or `duga (français).txt`, from a folder such as `fr`, or from a transcript's `Language:` line. The first MiB of a text companion is read, and documents such as .docx and .pdf go by their names alone. Hidden files and wastebaskets are left out, and links below FOLDER aren't followed.

**Recordings' extensions**, in any case, are .3g2, .3ga, .3gp, .3gpp, .aac, .ac3, .aif, .aifc, .aiff, .amr, .ape, .asf, .au, .avi, .awb, .bwf, .caf, .ds2, .dss, .dv, .dvf, .flac, .flv, .gsm, .m2ts, .m4a, .m4b, .m4v, .mka, .mkv, .mod, .mov, .mp2, .mp3, .mp4, .mpeg, .mpg, .mpga, .msv, .mts, .mxf, .oga, .ogg, .ogv, .opus, .qcp, .ra, .rm, .spx, .ts, .vob, .w64, .wav, .weba, .webm, .wma, .wmv and .wv. A file with any other isn't seen, so the companions beside it are orphans.

**Titles that name a language.** A language's name at the end of a companion's name, apart from other tags, is a word of its title if some recording's name has the words before it, followed by any language's name. So with `Chant peul.mp3` or `Kela Chant bambara 1998.mp3` anywhere in the archive, the name `Chant bambara.txt` states no language, in the survey or in a new name. It's still a tag after a dot or in brackets, or if the companion has the name of a recording beside it only without that word, as `Chant peul.txt` has beside `Chant.mp3`. A code such as `fr` is never a word of the title in this way.

**Language lines.** A final full stop, a closing remark in parentheses and a region such as `-FR` or `_ML` are ignored. If what's left is a known language or any code of two letters, in any case, that's the transcript's language. Anything else, such as `en bambara`, states none. A tag or a folder outranks the line. A line such as `Original language:` counts only if no other states a language.

### What a companion says
**File names.** A line such as `File: Duga.mp3` or `Enregistrement : Duga.wav` gives the name that the recording had. But it gives none if its label has the word "previous", "next", "other", "related", "précédent", "suivant" or "autre", in any case, gender or number, with or without accents. Of the other lines, the first that gives a name counts.

**Sizes and times.** A size is that of the recording's file, and never its playing time. A time is digits followed by one or more groups of a colon and just two digits, with any fraction, as in `1:05` or `00:02:10,500`. Its digits are never part of a size. So `00:12 Ko Sunjata` gives no size, and `45:30 480 MB` says 480 MB.

**Media URLs.** In a media URL, as in an .eaf, `%` and two hex digits are a byte of the name, in UTF-8, and are decoded once. Any other `%` stays, as does one in a `File:` line or in a file's own name.

### Names
**Numbers.** A Roman numeral from I to XXXIX, in any case, is that number in names, series and neighbors, if it stands alone between spaces, punctuation or the ends of a name. So `Sunjata II` fits `Sunjata 2`, and not `Sunjata I`. The Bambara word "i" is read as 1 too. A numeral is never a language tag, so `sunjata.vi.srt` is part 6, and a Vietnamese transcript needs a `Language: vi` line.

**Sides.** A lone A or B is a side, and so is a C or D that stands alone after "face" or "side".

**Names that are numbered differently** count for nothing if they clash, with a number against another number, a year against a year, a date against a date or a side against a side. Otherwise, where each has a number, year, date or side that the other lacks, the names earn 25 points at most, habits included. That's so for `98` against `2005`, `1998-04` against `1998-05-12`, and `face A` against `face 1`. One last line of the names' evidence takes off any excess:

    +50  the names share "Sunjata", "Kela", "Diabaté"
    -25  each name has a number, date or side that the other lacks

Other clues count as usual, and a file name that the companion gives is weighed apart from its own.

**Numbered folders.** Every tape has a `Face A` or a `Piste 1`. So if neither the companion's name nor the recording's has a word of its own, and their folders' names are the same but for a different number, year, date or side, the names don't count. Other clues count as usual. Such a name is therefore no help after a move between numbered folders, as from `Cassette 12` to `Cassette 13`.

### Intact pairs
The halves of an intact pair share a folder, and a name apart from tags, however that name ends, as `Duga (1998).mp3` and `Duga (1998).fr.srt` do. If a companion's name can be read as two names in its folder, the longer wins. A pair in one folder with different names is intact too, and is listed, if:
- the companion gives the exact size of that recording and of no other,
- only that recording there has all of the old name,
- the companion has no name of its own, as in notes.txt, and there's only one recording there, or
- their numbers agree, and another pair there was renamed the same way. Such pairs make a *run*.

Such a pair is only a guess. It's set aside if a recording in another folder has the companion's very name, or the very file name that it gives ("the names are the same"), has room for it and its siblings, and isn't ruled out by a size. But it stays if the recording beside it has the exact size, or such a very name itself. A name counts for none of this if it has no word of its own, as in `01` or `REC001`, or if more than 50 recordings have it in theirs. A companion whose pair is set aside is an orphan, and so are its siblings.

A recording with a companion of its own name has probably kept that name, so it isn't guessed to have added to an old name, or to be in a run. But a companion that an apply brought, and no undo has taken back, is no such sign. Guesses are made as if it weren't there, except that it fills its place. The survey and `--plan` learn of it from the record of moves, and take no lock. If the record is damaged or can't be read, they go on as if there were none, and treat it as a file that couldn't be read.

### Evidence and verdicts
**Habits** are words that were replaced, added or dropped, and years or dates that were added or dropped, in at least two intact pairs. If both halves of a pair were renamed, a line such as `File: ZOOM0012.WAV` gives the old name.

| Evidence | Points |
|-|-|
| Shared name fragments, allowing for habits, and for spellings such as Soundiata and Sunjata. Rare ones count for more. Names that are numbered differently count for nothing, or for 25 at most | up to 90 |
| A size in the companion or a sibling of it, such as `13 004 512 octets` or `12.4 MB`. The more recordings its sizes fit between them, as with an inventory, the less each counts | up to 100 if exact, up to 30 if rounded, and -40 if wrong |
| A neighboring pair's recording is in the same folder | 5 or 10 for each side |
| The position in a series, counted from a known pair | 20 for each side |
| With no such pair, the same position in a series of the same length | 18 or 25 |
| More than 50 other recordings have all of the companion's name, which has a word of its own, and one of that very name is free and isn't ruled out by a size. This doesn't count against a recording that has the name by a habit | -10 |
| The recording has no room for a sibling of the companion | -15 |
| The recording lies in the companion's folder, and their pair was set aside | 5 |

A reunion takes 50 points, and a lead of 10 over every other free recording and every rival companion. A closer call goes on the listening list, as does a fit of 25 to 49 points, or one that a recording with no room beats by 10. A clue that more than 50 recordings share isn't enough to list them, and nor are neighbors or the same position in a series. But once a free recording that is listed has 40 points, it's held against every recording in the archive, and all that fit as well are listed.

The survey weighs every orphan in two rounds. A neighbor or a pair in a series may be one that a first round proposed. If the report neither keeps that pair intact nor proposes it, a line that cites it ends with `(a first guess, since withdrawn)`. Its points stay.

**No recording found.** If a companion's recording has no room, or fits a rival better, the report says so. Any other unmatched companion gets the first of these remarks that applies:
- `It may still belong to PATH, beside it.` Its pair with that recording was set aside, and the recording is free.
- `It has the name of PATH.` Just one free recording has its very name, whatever the sizes say.
- `It has the name of 51 recordings, such as PATH.` Several free ones do, and PATH is the first in byte order.

A name with no word of its own gets neither of the last two.

## Limits

### A file can be misplaced
- A tag that isn't recognized states no language, and is lost in the new name. So `Duga.en - Copy.srt`, `Duga.en.forced.srt` and `Duga.spa.srt` each become `Duga.srt`, even beside `Duga.en.srt`.
- An unknown language's code is a tag only in lower case. So `Duga.DE.srt` and `Duga.de.srt` can both be proposed for one recording.
- A language after a dot or in brackets is a tag even where the recording's own name has it so. So `Chant (bambara).srt` is a Bambara transcript of `Chant (bambara).mp3` whatever its `Language:` line says, and one in that other language can join it.
- A `Spoken language:` line counts as the transcript's own, so it outranks a later `Transcript language:` line. The transcript is then named for the wrong language, and can be a second one in its real language.
- The word "note" in a title makes a companion notes. So `Note vocale 3.srt` keeps the real notes out, and lets a second transcript in.
- An apply goes ahead past a file that it can't read, doesn't say which it was, and can still exit with 0. If that file has a `Language:` line, it can move without its code, or be joined by a second transcript in its language.
- A report that's saved in the archive is read as notes, and can be proposed for a recording whose size it quotes.
- Once notes have moved, a sibling that stayed no longer goes by their size. It can then be proposed for a recording that the size ruled out, or be guessed to be with one, and a line for the right recording is then refused. That can follow a kill too. Undo the move, and apply both lines together.
- The `(1)` of a copy is read as a part. So `Sunjata 2 (1).mp3` can be proposed for `Sunjata 1.txt` if part 1 is lost.
- Only the folders that the two files lie in are compared. So `Cassette 12/Face A/01.txt` can be proposed for `Cassette 13/Face A/01.mp3`.
- Names with no word of their own match across folders with different titles. So `Duga/Piste 1.txt` to `Piste 3.txt` can be proposed for `Kaira/Piste 1.mp3` to `Piste 3.mp3`, which is wrong if Duga's recordings are lost.
- Only the seven words under "File names" mark a line as being about another recording. So `Earlier recording: Sunjata 1.mp3` gives that name, and a size counts even on a `Previous recording:` line.
- Notes with more than 50 free recordings of their very name are no rival. So `--yes-from 25` can give one of those recordings to other notes that fit it worse.
- One date that's written in two ways, as `15-04-98` and `1998-04-15` are, may need a listen. `--yes-from 25` marks such a line `yes`, whether or not the dates are the same.
- A companion that's a link to a moved file is left dangling until the move is undone.
- On a disk with neither an exclusive rename nor hard links, a move can replace a file that arrives under the new name at just that moment.

### An undo or a later apply can go wrong
- An undo forgets for good a companion that it can't find. So if you've renamed the recording's folder since the apply, rename it back before you undo.
- An undo takes back whatever has the new name. So if you delete wrong notes and write the real ones under that name, it moves the real ones away.
- If an apply is killed before a move, and the companion is deleted or its folder renamed before the next run, that move is recorded as made. Its line is then passed over, and an undo can take away another file that has the new name.
- If you put a companion back by hand, the record still has its move. Each plan marks it `yes`, but an apply passes over that line until the move is undone.
- A line may be harmless only along with another. If a run is killed between the two, a guessed pair can be lost until you apply the plan again or undo it.
- A power cut during a move, or a kill on a disk such as NFS, can leave the companion with both names. Neither is removed.
- A kill while the record is being saved can leave a hidden file in FOLDER.
- Only the record of moves in FOLDER itself counts. So a survey of a folder above or below it takes what was brought to be named by hand, and may lose the guesses beside it. So may a survey after the recording's folder is renamed, as the record goes by paths.
- A companion isn't moved to another disk that's mounted inside FOLDER.

### A match can be missed
- Every size in the prose is taken for the recording's. So "copied from the 32 GB card" costs the right recording 40 points. A wrong size also keeps a pair from being guessed, which leaves its companion open to other recordings.
- Some text is mistaken for a size, such as the verse `12 Ko, Sunjata`, or a `2Gb` in the base64 of a photo in Markdown notes.
- A time goes by its shape alone. So `CD1:45 MB` gives no size, while `12/03/98 480 Mo` has no time, and is read as 98 480 Mo.
- One byte that isn't UTF-8 has the whole file read as Latin-1. If `13 004 512 octets` was written with narrow spaces, it then says 512 octets.
- A list of just two exact sizes can beat the real notes, which are then unmatched, with a remark that names the list.
- An .eaf's `MEDIA_URL` is missed if `MIME_TYPE` comes before it on the line, and `&amp;` in it isn't decoded.
- A link that's named like a recording keeps the companion beside it intact, even if it leads nowhere. The real recording is then never proposed, and a line for it is refused.
- Notes in a folder such as `Bambara` count as being in that language. So the survey proposes other notes for their recording, and the apply then refuses them.
- One recording can make a title of a tag anywhere in the archive. With `Duga peul.mp3`, an orphan `Duga français.srt` states no language, and has to be called `Duga.fr.srt` or `Duga (français).srt` to do so.
- An extension of two letters reads as a language code in a companion's name. So `Duga.ts.txt` is with `Duga.ts`, but as notes in the language "ts".

### It can be slow
- Finding the lines that would break up a pair takes a few quick surveys for each, so a plan with hundreds of them can take minutes.
- A survey took 18 seconds for 10,000 orphans that all had one name, and each inventory of 20,000 rounded sizes adds about 4 seconds.

## What's proved, and what's tested
The proofs start from the files as they were read: each one's folder, name, size, kind and language, and what a companion's text mentions. That reading is only tested, so a companion whose language is misread can still be given to a recording that has one in that language. The proofs cover the runs that finish.

**Intact pairs** (src/survey.stet, src/guesses.stet, src/doubts.stet)
- A companion beside a recording of its name is intact with such a recording. Which names it has, apart from its tags, is only tested.
- A companion in an intact pair is never offered to another recording.
- No guess or proposal gives a recording a second companion of one kind and language.
- A guessed pair lies in one folder, fits one of the sizes that its companion mentions, if any, and is its companion's only pair. If it rests on an exact size, no other recording has that size, and if on being alone, no other is in the folder. Links don't count here.
- A guess that stands has the exact size or the very name, or else hides no recording of the very name that has room, within the limits given above.
- A guess with the exact size or the very name is never set aside. Any other is set aside only if some guess in its folder would hide such a recording.

**Verdicts** (src/rounds.stet, src/verdicts.stet). These are proved for each of the survey's two rounds, against the points that every recording in the archive would get.
- A proposed recording has 50 points, and 10 more than any other free one.
- If a recording is shown with 40 points or more, so is every free one that no free one leads by 10.
- A clear fit is proposed. That's a free recording with 50 points that leads every other free one by 10 and trails no other by 10, and for which the companion leads every rival by 10. It also has to be singled out, by a name fragment or a size that at most 50 recordings have, or by a known pair in its series.

Two more rules are proved only among the fits of 25 points or more that the survey found. It may miss a fit that no clue singles out.
- If several free recordings fit best, all of them are shown, however weak.
- A companion is proposed only if it leads by 10 each rival that has the recording among its best.

**Names** (src/names.stet)
- If every name that a companion goes by has a number, year, date or side that's nowhere in the recording's name, and the reverse holds too, the names earn 25 points at most, with any habits. Finding the numbers, dates and sides in a name is only tested, and so is the case in which one only comes more often or in another order.

**The report** (src/survey.stet, src/hints.stet, src/report.stet)
- If nothing fits a companion whose name has a word of its own, and a free recording that isn't a link has its very name, its entry has a remark. Which remark that is, with its path and its count, is only tested.
- Each recording that's shown has evidence that adds up to its points.
- Each orphan is in just one entry of its section, and that entry has a line for each recording that's shown and for each piece of its evidence. Putting the names above the entries and printing them is only tested, by reading drawn reports back.

**The plan's marks** (src/plan.stet, src/rounds.stet)
- No line with fewer than POINTS points is marked `yes`. A proposal that has POINTS is marked `yes`.
- The only other lines marked `yes` are those with "too little evidence" that lead by 10 every other free recording that has 25 points. The search for them is proved to pass no others. That it finds them all, and that the plan is given just what it found, is only tested.
- The lines marked `yes` give no recording a second companion of one kind and language.
- For one survey, any POINTS gives the same lines in the same order, and raising it turns no `?` into a `yes`. That this holds from one run to the next is only tested, as a run with POINTS below 50 makes that extra search.

That the plan has a line for each recording that the report shows, and no other, is only tested. So is reading POINTS.

**Moves** (src/rulings.stet, src/moves.stet, src/record.stet)
- A line is granted only for the companion and the recording that it names, and only if neither is a link, the companion is in no intact pair, and its kind and any language stay the same.
- No intact pair fills its place at that recording, and no two granted lines have the same companion, new name or place. Finding the other formats in which it needs a place is only tested.
- An apply saves the record before it moves any file. That an undo does so too, and what the record holds, are only tested.
- An apply or an undo that gives up with "nothing was moved" has moved nothing. One that exits with 1 or 3 may have moved files.

Before anything moves, and again if a move fails, every apply works out what a later survey would find. It checks that each moved companion would be with its recording, and that every intact pair would stay intact. It's proved that no line is granted unless the intact pairs pass that check. That the disk ends up as it was worked out is only tested. The check doesn't follow links, so a companion that's a link to a moved file is left dangling.

The compiler checks that the survey and `--plan` can only read files, and the runtime lets them only read, and only inside FOLDER. For an apply or an undo, it checks that files are moved only by a rename that replaces nothing, and it's proved that no file but the record is written or removed. That rename has one exception: on a disk with neither an exclusive rename nor hard links, it looks first and then renames, so it can replace a file that arrives in between. The runtime keeps those changes inside FOLDER.

All the rest is only tested:
- reading the tree and saying what couldn't be read, telling kinds and languages, telling a title from a tag, and reading sizes, times, numerals, file names and media URLs,
- that a guess is made when it should be and has the ground that's given for it, which companions are siblings, which size an orphan takes from one, and which siblings and runs are set aside with a guess,
- which companions an apply brought, and that they count against no guess,
- which old names a companion goes by, comparing names and folders, learning habits, finding neighbors and series, counting the recordings that share a clue, what each clue is worth, what the first round hands to the second, and that the report is given the second's verdicts,
- the report's other sections, remarks and counts, and which evidence is marked as withdrawn,
- writing and reading a plan, the new names, that a line is granted when it should be and which reason a refused one gets, that the moves made are those granted, that one is taken back if it relied on one that failed, and that no recording moves,
- that undoing every apply puts every companion back. That's tried on drawn archives, with a kill, a power cut or a failing disk at the file operations of a run, and with two runs at once.

test/large.py scrambles a made-up archive of 59,000 files, which takes a few seconds to survey. Of its orphans that keep a title or give an exact size, over 99% are matched, and fewer than 1 match in 1,000 is wrong. Applying all 10,873 of its proposals takes a few seconds on a fast disk, but each move is synced, so a slow one takes much longer. test/speed.py counts the instructions that a survey takes for each verse of a transcript that fills a MiB, in 13 layouts, and is skipped without valgrind and AVX2. test/readme.py runs the example at the top of this page.
