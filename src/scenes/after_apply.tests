// Guessed pairs outlast an apply, even one that is running or was killed.
import sim
import server/scenarios { main_host, run_command }
import ./setup { empty_files, ended, with_archive, write_plan }

const guessed_pairs = [
  "box/sj 1.txt",
  "box/sj 2.txt",
  "box/Soundiata 1.mp3",
  "box/Soundiata 2.mp3",
  "loose/sj 3.txt",
  "Kela/Soundiata 3.mp3",
  "Kita/Duga.txt",
  "Kita/Duga Kita 1998.mp3",
  "phone/Duga mariage.mp3",
  "transcripts/sj 1.srt",
  "transcripts/sj 2.srt",
  "transcripts/Duga Kita 1998.srt",
]

// Runs a scene in which "plan" would bring a transcript to each recording that has guessed notes.
fn with_guessed_pairs(scene: fn()) {
  with_archive(empty_files(guessed_pairs), () => {
    write_plan([
      "transcripts/Duga Kita 1998.srt > Kita/Duga Kita 1998.mp3",
      "transcripts/sj 1.srt > box/Soundiata 1.mp3",
      "transcripts/sj 2.srt > box/Soundiata 2.mp3",
    ])
    scene()
  })
}

fn expect_guesses_stand() {
  before = main_host().edit_disk(disk => copy disk.files)
  result = run_command("top")
  expect result.exit_code == 0 and result.stdout.count("\n    == ") == 3
  expect main_host().edit_disk(disk => copy disk.files) == before
}

test "guessed pairs and their habit outlast an apply that brings their recordings transcripts"
    with scenarios {
  with_guessed_pairs(() => {
    expect run_command("--apply plan top") == ended(0, [
      "moved transcripts/Duga Kita 1998.srt -> Kita/Duga Kita 1998.srt",
      "moved transcripts/sj 1.srt -> box/Soundiata 1.srt",
      "moved transcripts/sj 2.srt -> box/Soundiata 2.srt",
      "3 moved, 0 left.",
    ])
    expect run_command("top") == ended(0, [
      """
        5 recordings and 7 companions: 6 still together, 1 to reunite, 0 to settle by listening, 0 unmatched.

        PROPOSED REUNIONS
          loose/sj 3.txt (notes)
            -> Kela/Soundiata 3.mp3 [73 points]
                +8  the names share "3"
                -8  each name has a word that the other lacks
               +73  the new name follows the habit of writing "Soundiata" for "sj" (2 pairs)

        RENAMING HABITS
          writing "Soundiata" for "sj" (2 pairs)

        STILL TOGETHER UNDER DIFFERENT NAMES
          Kita/Duga.txt (notes)
            == Duga Kita 1998.mp3: the recording's name has all of the old name

          box/sj 1.txt (notes)
            == Soundiata 1.mp3: their numbers agree, and others in the folder were renamed the same way

          box/sj 2.txt (notes)
            == Soundiata 2.mp3: their numbers agree, and others in the folder were renamed the same way
        """,
    ])
    expect run_command("--plan top") == ended(0, ["yes\tloose/sj 3.txt\tKela/Soundiata 3.mp3"])

    write_plan([
      "Kita/Duga.txt > phone/Duga mariage.mp3",
      "loose/sj 3.txt > box/Soundiata 1.mp3",
      "box/Soundiata 2.srt > Kela/Soundiata 3.mp3",
      "loose/sj 3.txt > Kela/Soundiata 3.mp3",
    ])
    expect run_command("--apply plan top") == ended(1, [
      "left Kita/Duga.txt: it's already with a recording",
      "left loose/sj 3.txt: the recording has its own",
      "left box/Soundiata 2.srt: it's already with a recording",
      "moved loose/sj 3.txt -> Kela/Soundiata 3.txt",
      "1 moved, 3 left.",
    ])
  })
}

test "a survey keeps its guesses after an apply or an undo was killed, and changes nothing"
    with scenarios {
  with_guessed_pairs(() => {
    command = each("--apply plan top", "--undo top")
    if command == "--undo top" { expect run_command("--apply plan top").exit_code == 0 }
    simulate(except: [:power_loss], () => { _ = run_command(command) })
    expect_guesses_stand()
  })
}

test "a survey keeps its guesses while an apply is running" with scenarios {
  with_guessed_pairs(() => {
    last = 200
    operation = each(1..=last)
    (_, paused) = sim.pause_at_file_operation(
      operation,
      1m,
      () => run_command("--apply plan top"),
      _ => expect_guesses_stand(),
    )

    if operation == last { expect paused is none }  // So no operation was left out.
  })
}
