// These tests run the real main on a simulated machine. They're grouped by what they try.
import server/scenarios {
  CommandResult, check_all_or_nothing, check_concurrent, read_file_bytes, run_command, write_file,
}

// The maps that tests start from, each at 1,000 Hz with four beats to the bar.
table Track | options: Str {
  short     | "--length 8s"                // with beats of 500
  long      | "--length 20000"             // with beats of 500
  brisk     | "--length 20000 --bpm 125"   // with beats of 480
  late      | "--length 4s --start 100ms"  // with beats of 500, from 100
}

// Starts with a new map of that track in the file m.
fn with_map(track: Track, scene: fn()) {
  scenarios.run(main, autostart: false, () => {
    succeed("new m --rate 1000 {track.options}")
    scene()
  })
}

// Two bars of 2+2+2+3 from their third beat, with 200 samples to the pulse.
const karsilama = "1000 1400 2000 2400 2800 3200 3800 4200 4600"

// Puts each of these words on its own line, but a * stays with the time before it.
fn tap_lines(times: Str) -> Text { times.replace(" ", "\n").replace("\n*", " *") + "\n" }

fn write_taps(times: Str) { write_file("taps", tap_lines(times)) }

fn output_of(arguments: Str) -> Text {
  result = run_command(arguments)
  expect result.exit_code == 0 and result.stderr == ""
  result.stdout
}

fn succeed(arguments: Str) { expect run_command(arguments) == CommandResult {} }

// The command has to fail with this message, and leave the map as it was.
fn expect_failure(arguments: Str, exit_code: Int, message: Str) {
  before = read_file_bytes("m")
  expect run_command(arguments) == CommandResult { exit_code, stderr: "beatmap: {message}\n" }
  expect read_file_bytes("m") == before
}

fn flaw_message(line: Int) -> Text {
  "taps, line {line}: this tap doesn't fit the pattern. Was one missed or doubled near here? If not, use --allow-strays. If so, correct the taps or use --mend"
}

// --- Making and reading maps, and editing their cues and loops ---

test "a new map has a four-beat grid" with scenarios {
  with_map(:short, () => {
    expect output_of("show m") == """
      0:08.000 long, 8000 samples at 1000 Hz

      pattern 1+1+1+1
      anchor  sample      time  pulses/min
         1.1       0  0:00.000       120.0
         5.1    8000  0:08.000

      """

    succeed("new short --length 2s --bpm 112.5 --start 100ms")
    expect output_of("beats short") == """
      1.1\t4410\t0:00.100\t1
      1.2\t27930\t0:00.633\t1
      1.3\t51450\t0:01.167\t1
      1.4\t74970\t0:01.700\t1

      """
  })
}

test "new refuses what can't be a track, and overwrites nothing" with scenarios {
  with_map(:short, () => {
    expect_failure("new m --length 1s", 2, "m: it already exists")
    expect_failure("new x --length 1s --start 1s", 1, "the track has to end after its first beat")
    expect_failure(
      "new x --length 1s --bpm 0",
      1,
      "--bpm has to be above 0, and leave each beat a sample",
    )
    expect_failure(
      "new x --length 281474976710656",
      1,
      "281474976710656 is more samples than a map can hold",
    )
    expect read_file_bytes("x") is none
  })
}

test "a file that can't be read is reported" with scenarios {
  with_map(:short, () => {
    expect_failure("show x", 2, "x: no such file or folder")
    write_file("m", "WDBF and then something else")
    expect_failure("beats m", 2, "m: it's damaged: its checksum is wrong")
    expect_failure("show m", 2, "m: it's damaged: its checksum is wrong")
  })
}

test "cues and loops are added, listed in playing order, and removed" with scenarios {
  with_map(:short, () => {
    succeed("cue m 'Gelin çıkışı' --beat 2.3")
    succeed("cue m speech --at 1234")
    succeed("cue m mistake --at 0")
    succeed("loop m circle --beats 1.1 3.1")
    succeed("loop m drum --at 4s 5.5")
    succeed("remove m mistake")
    expect output_of("show m").ends_with("""
      kind  name          beat     sample     time               length
      loop  circle        1.1-3.1  0-4000     0:00.000-0:04.000  2 bars
      cue   speech        fixed    1234       0:01.234
      cue   Gelin çıkışı  2.3      3000       0:03.000
      loop  drum          fixed    4000-5500  0:04.000-0:05.500  not whole bars

      """)
  })
}

test "a cue or a loop that makes no sense is refused" with scenarios {
  with_map(:short, () => {
    succeed("cue m a --at 0")
    expect_failure("loop m a --at 0 1", 1, "there's already a cue or a loop of that name")
    expect_failure("remove m b", 1, "there's no cue or loop of that name")
    expect_failure("cue m b --beat 1.5", 1, "the grid has no beat 1.5")
    expect_failure("cue x b --at 0", 2, "x: no such file or folder")

    misplaced = "it has to be inside the track, and a loop has to end after it starts"
    expect_failure("cue m b --at 8001", 1, misplaced)
    expect_failure("loop m b --beats 2.1 1.1", 1, misplaced)

    for arguments in ["cue m b", "cue m b --at 0 --beat 1.1", "loop m b", "cue m '' --at 0"] {
      expect run_command(arguments).exit_code == 2
    }
  })
}

// --- Fitting, and the taps that it takes ---

test "fit replaces the four-beat grid, moves what's tied and reports broken loops" with scenarios {
  with_map(:short, () => {
    write_taps(karsilama)
    succeed("cue m entrance --beat 3.1")
    succeed("cue m speech --at 4s")
    succeed("loop m circle --beats 1.3 2.3")
    expect output_of("fit m taps --pattern 2+2+2+3") == """
      2+2+2+3 fits 9 taps. The first is beat 1.3, and the grid has 4 anchors.

      kind  name      was      now      moved
      cue   entrance  3.1      3.1      -200 ms
      loop  circle    1.3-2.3  1.3-2.3  +0 ms, -200 ms

      """
    expect output_of("show m") == """
      0:08.000 long, 8000 samples at 1000 Hz

      pattern 2+2+2+3
      anchor  sample      time  pulses/min
         1.1     200  0:00.200       300.0
         1.3    1000  0:01.000       300.0
         3.3    4600  0:04.600       300.0
         5.2    7800  0:07.800

      kind  name      beat     sample     time               length
      loop  circle    1.3-2.3  1000-2800  0:01.000-0:02.800  1 bar
      cue   entrance  3.1      3800       0:03.800
      cue   speech    fixed    4000       0:04.000

      """

    succeed("new again --length 8s --rate 1000")
    succeed("loop again long --beats 1.1 4.1")
    expect output_of("fit again taps --pattern 2+2+2+3")
      .ends_with("Loop \"long\" (0:00.200-0:06.000) no longer spans whole bars. It was 3 bars.\n")
  })
}

test "taps in clock times are fitted from a given first beat, and what's fixed stays"
    with scenarios {
  with_map(:late, () => {
    succeed("cue m speech --at 1.234")
    succeed("loop m drum --at 100 2100")
    write_taps("#aksak 0:01.100 1.5 2.11 2500ms 3.1s 3.5")
    options = "--first-beat 4 --tolerance 0 --resize-loops"
    expect output_of("fit m taps --pattern 2+3+2+3 {options}") == """
      2+3+2+3 fits 6 taps. The first is beat 1.3, and the grid has 6 anchors.

      Loop "drum" (0:00.100-0:02.100) no longer spans whole bars. It was 1 bar.

      """
    expect output_of("beats m") == """
      1.1\t100\t0:00.100\t2
      1.2\t500\t0:00.500\t3
      1.3\t1100\t0:01.100\t2
      1.4\t1500\t0:01.500\t3
      2.1\t2110\t0:02.110\t2
      2.2\t2500\t0:02.500\t3
      2.3\t3100\t0:03.100\t2
      2.4\t3500\t0:03.500\t3

      """

    succeed("remove m drum")
    expect output_of("show m") == """
      0:04.000 long, 4000 samples at 1000 Hz

      pattern 2+3+2+3
      anchor  sample      time  pulses/min
         1.1     100  0:00.100       300.0
         1.3    1100  0:01.100       300.0
         1.4    1500  0:01.500       295.1
         2.1    2110  0:02.110       307.7
         2.2    2500  0:02.500       300.0
         2.4    3500  0:03.500

      kind  name    beat   sample  time      length
      cue   speech  fixed  1234    0:01.234

      """
  })
}

test "a dry run reports the same, and saves nothing" with scenarios {
  with_map(:short, () => {
    write_taps(karsilama)
    succeed("cue m entrance --beat 3.1")
    before = read_file_bytes("m")
    dry = run_command("fit m - --pattern 2+2+2+3 --dry-run", input: tap_lines(karsilama)).stdout
    expect read_file_bytes("m") == before
    expect dry
      == output_of("fit m taps --pattern 2+2+2+3") + "\nThis was a dry run, so nothing was saved.\n"
  })
}

test "bad taps are refused by their line" with scenarios {
  with_map(:short, () => {
    write_taps(karsilama)
    fit_taps = "fit m taps --pattern 2+2+2+3"
    expect_failure(
      "{fit_taps} --first-beat 1",
      1,
      "taps, line 1: this tap is marked as a first beat, but the taps only fit if it isn't",
    )
    write_taps(karsilama.replace("2000", "2000*"))
    expect_failure(
      "{fit_taps} --first-beat 6",
      1,
      "taps, line 6: this mark isn't a whole number of bars after the one on line 3",
    )
    write_taps(karsilama.replace("2800 ", ""))
    expect_failure(fit_taps, 1, flaw_message(5))
    write_taps("1s 9s")
    expect_failure(fit_taps, 1, "taps, line 2: this tap is past the end of the track")
    write_taps("1 * 2")
    expect_failure(fit_taps, 1, "taps, line 2: this beat has fewer samples than pulses")
    write_file("taps", "")
    expect_failure(fit_taps, 1, "it takes at least two taps")
    write_file("taps", [0xff])
    expect_failure(fit_taps, 2, "taps: it isn't UTF-8 text")
  })
}

// --- Ties between starting beats ---

test "a tie asks for a marked first beat, which settles it" with scenarios {
  with_map(:short, () => {
    write_taps("0 400 1000 1400 2000 2400")
    expect_failure(
      "fit m taps --pattern 2+3+2+3",
      3,
      "the taps fit more than one starting beat equally well. Mark a first beat, perhaps on line 1 or 3, with a * after its time or with --first-beat LINE",
    )
    expect output_of("fit m taps --pattern 2+3+2+3 --first-beat 3")
      .contains("The first is beat 0.3,")

    write_taps("0 * 400 1000 1400 2000 2400")
    expect output_of("fit m taps --pattern 2+3+2+3").contains("The first is beat 1.1,")
  })
}

test "a tie with no first beat among the taps asks for more of them" with scenarios {
  with_map(:short, () => {
    write_taps("0 400 800")
    expect_failure(
      "fit m taps --pattern 3+2+2+2+4",
      3,
      "the taps fit more than one starting beat equally well. Tap a whole bar or more, and mark a first beat with a * after its time",
    )
  })
}

// --- Medleys ---

test "a medley is fitted one dance at a time" with scenarios {
  with_map(:short, () => {
    write_taps(karsilama)
    _ = output_of("fit m taps --pattern 2+2+2+3")
    succeed("loop m first --beats 1.1 3.1")
    write_taps("5600 5900 6200 6650 6950 7250")
    expect output_of("fit m taps --pattern 2+2+3 --keep-before")
      == "2+2+3 fits 6 taps. The first is beat 4.1, and the grid has 7 anchors.\n"
    expect output_of("beats m").contains("3.4\t5000\t0:05.000\t3\n4.1\t5600\t0:05.600\t2\n")

    // Fitting the first dance again leaves the second alone.
    before = output_of("beats m")
    write_taps(karsilama)
    _ = output_of("fit m taps --pattern 2+2+2+3 --keep-after")
    expect output_of("beats m") == before
  })
}

// Fits three dances to m, each straight after the one before. The last is slow.
fn fit_medley() {
  write_taps("200 * 600 1000 1400 2000 2400 2800 3200")
  expect output_of("fit m taps --pattern 2+2+2+3 --keep-after")
    == "2+2+2+3 fits 8 taps. The first is beat 1.1, and the grid has 4 anchors.\n"
  write_taps("3800 * 4205 4475 4745 5150 5420")
  expect output_of("fit m taps --pattern 3+2+2 --keep-before --keep-after")
    == "3+2+2 fits 6 taps. The first is beat 3.1, and the grid has 6 anchors.\n"
  write_taps("5690 * 6890 7690 8490 9290")
  expect output_of("fit m taps --pattern 3+2+2+2 --keep-before")
    == "3+2+2+2 fits 5 taps. The first is beat 5.1, and the grid has 7 anchors.\n"
}

test "a medley's dances meet cleanly, so loops over their ends are whole bars" with scenarios {
  with_map(:long, () => {
    fit_medley()
    expect output_of("show m") == """
      0:20.000 long, 20000 samples at 1000 Hz

      pattern 2+2+2+3
      anchor  sample      time  pulses/min
         1.1     200  0:00.200       300.0
         2.4    3200  0:03.200

      pattern 3+2+2
      anchor  sample      time  pulses/min
         3.1    3800  0:03.800       444.4
         4.3    5420  0:05.420

      pattern 3+2+2+2
      anchor  sample      time  pulses/min
         5.1    5690  0:05.690       150.0
         6.1    9290  0:09.290       150.0
         8.4   19290  0:19.290

      """
    succeed("loop m all --at 200 9290")
    expect output_of("show m").ends_with("0:00.200-0:09.290  5 bars\n")
  })
}

test "a forgotten keep option is reported by the dances that it erases" with scenarios {
  with_map(:long, () => {
    fit_medley()
    write_taps("0 * 400 800 1200 1800 2600 3000 3600 4000 4400 4800 5400")
    report = """
      Left a stray at 0:01.800-0:02.600.
      Left a stray at 0:03.000-0:03.600.
      Left a stray at 0:03.600-0:04.000.
      Left a stray at 0:04.800-0:05.400.
      Erased the 3+2+2 dance (0:03.800-0:05.420).
      Erased the 3+2+2+2 dance (0:05.690-0:19.290).

      2+2+2+3 fits 12 taps. The first is beat 1.1, and the grid has 9 anchors.

      """
    expect output_of("fit m taps --pattern 2+2+2+3 --allow-strays --dry-run")
      == report + "\nThis was a dry run, so nothing was saved.\n"
    expect output_of("fit m taps --pattern 2+2+2+3 --allow-strays") == report
    expect not output_of("show m").contains("3+2+2")
  })
}

test "a loop that ends where the next dance begins is still whole bars" with scenarios {
  with_map(:short, () => {
    succeed("loop m tied --beats 1.1 3.1")
    succeed("loop m fixed --at 0 4s")

    // The next dance comes in on its long last beat, just as the loops jump back.
    write_taps("4000 4600 5000 5400 5800 6400")
    expect not output_of("fit m taps --pattern 2+2+2+3 --keep-before").contains("Loop")
    expect output_of("show m").ends_with("""
      loop  tied   1.1-3.4  0-4000  0:00.000-0:04.000  2 bars
      loop  fixed  fixed    0-4000  0:00.000-0:04.000  2 bars

      """)
  })
}

// Fits a bar of 2+2+3 as the next dance, and returns the report.
fn fit_next_dance(first_tap: Int, options: Str = "") -> Text {
  write_taps("{first_tap} * {first_tap + 400} {first_tap + 800} {first_tap + 1400}")
  output_of("fit m taps --pattern 2+2+3 --keep-before {options}")
}

test "a loop is reported if the next dance leaves its last beat too long or short" with scenarios {
  with_map(:brisk, () => {
    succeed("loop m last --beats 1.1 3.1")
    expect fit_next_dance(4030, "--dry-run") == """
      2+2+3 fits 4 taps. The first is beat 3.1, and the grid has 5 anchors.

      kind  name  was      now      moved
      loop  last  1.1-3.1  1.1-3.1  +0 ms, +190 ms

      Loop "last" (0:00.000-0:04.030) no longer spans whole bars. It was 2 bars.

      This was a dry run, so nothing was saved.

      """
    expect fit_next_dance(3900, "--dry-run") == """
      2+2+3 fits 4 taps. The first is beat 3.1, and the grid has 5 anchors.

      kind  name  was      now      moved
      loop  last  1.1-3.1  1.1-3.1  +0 ms, +60 ms

      This was a dry run, so nothing was saved.

      """
    expect fit_next_dance(3779) == """
      2+2+3 fits 4 taps. The first is beat 3.1, and the grid has 5 anchors.

      kind  name  was      now      moved
      loop  last  1.1-3.1  1.1-3.1  +0 ms, -61 ms

      Loop "last" (0:00.000-0:03.779) no longer spans whole bars. It was 2 bars.

      """
    expect output_of("show m") == """
      0:20.000 long, 20000 samples at 1000 Hz

      pattern 1+1+1+1
      anchor  sample      time  pulses/min
         1.1       0  0:00.000       125.0
         2.4    3360  0:03.360

      pattern 2+2+3
      anchor  sample      time  pulses/min
         3.1    3779  0:03.779       300.0
         4.1    5179  0:05.179       300.0
        14.3   19979  0:19.979

      kind  name  beat     sample  time               length
      loop  last  1.1-3.1  0-3779  0:00.000-0:03.779  not whole bars

      """
  })
}

// --- Strays, and a few uneven taps ---

test "a held beat is accepted on request" with scenarios {
  with_map(:short, () => {
    write_taps("0 * 400 800 1200 2400 2800 3200")
    expect run_command("fit m taps --pattern 2+2+2+3").exit_code == 1
    _ = output_of("fit m taps --pattern 2+2+2+3 --allow-strays")
    expect output_of("beats m").contains("1.4\t1200\t0:01.200\t3\n2.1\t2400\t")
  })
}

test "a pause doesn't slow the grid beyond the taps" with scenarios {
  with_map(:brisk, () => {
    succeed("loop m last --beats 1.1 3.1")
    _ = fit_next_dance(3779)

    // The band plays 300 pulses a minute, and holds the beat on 6600 for two seconds more.
    write_taps("3600 * 4000 4400 4800 5400 5800 6200 6600 9200 9600 10000 10400 11000")
    expect output_of("fit m taps --pattern 2+2+2+3 --allow-strays") == """
      Left a stray at 0:06.600-0:09.200.
      Erased the 2+2+3 dance (0:03.779-0:19.979).

      2+2+2+3 fits 13 taps. The first is beat 3.1, and the grid has 6 anchors.

      kind  name  was      now      moved
      loop  last  1.1-3.1  1.1-3.1  +0 ms, -179 ms  outside the taps

      """
    expect output_of("show m") == """
      0:20.000 long, 20000 samples at 1000 Hz

      pattern 2+2+2+3
      anchor  sample      time  pulses/min
         1.1       0  0:00.000       300.0
         3.1    3600  0:03.600       300.0
         4.4    6600  0:06.600        69.2
         5.1    9200  0:09.200       300.0
         6.1   11000  0:11.000       300.0
        11.1   20000  0:20.000

      kind  name  beat     sample  time               length
      loop  last  1.1-3.1  0-3600  0:00.000-0:03.600  2 bars

      """
  })
}

test "each stray that's let through is listed, so a missed tap isn't hidden" with scenarios {
  with_map(:long, () => {
    // The tap on 2200 was missed.
    write_taps("0 * 400 800 1200 1800 2600 3000 3600 4000 4400 4800 5400")
    expect output_of("fit m taps --pattern 2+2+2+3 --allow-strays") == """
      Left a stray at 0:01.800-0:02.600.
      Left a stray at 0:03.000-0:03.600.
      Left a stray at 0:03.600-0:04.000.
      Left a stray at 0:04.800-0:05.400.

      2+2+2+3 fits 12 taps. The first is beat 1.1, and the grid has 9 anchors.

      """
  })
}

test "a missed tap among a few is refused, unless strays are allowed" with scenarios {
  with_map(:long, () => {
    // The tap on 2800 was missed.
    write_taps("1000 1400 1800 2400 3200 3600 4200")
    expect_failure("fit m taps --pattern 2+2+2+3 {each("", "--first-beat 4")}", 1, flaw_message(5))
    expect output_of("fit m taps --pattern 2+2+2+3 --allow-strays --first-beat 1")
      .starts_with("2+2+2+3 fits 7 taps. The first is beat 1.1,")
  })
}

test "in 3+1+2+2, a missed tap next to an end is refused, and --mend adds it" with scenarios {
  with_map(:long, () => {
    write_taps(
      "1000 * 1600 1800 2200 2600 3200 3400 3800 4200 4800 5000 5400 5800 6400 6600 7000 7400 8200"
    )
    expect_failure("fit m taps --pattern 3+1+2+2", 1, flaw_message(18))
    expect output_of("fit m taps --pattern 3+1+2+2 --mend")
      .starts_with("Added 0:08.000 after line 17.\n\n3+1+2+2 fits 19 taps.")
    expect output_of("beats m").contains("6.1\t9000\t")
  })
}

// --- Mending taps ---

test "a doubled tap and a missed one are mended, and reported by their lines" with scenarios {
  with_map(:brisk, () => {
    succeed("cue m gelin --beat 4.2")
    write_taps(
      "#karsilama 1400 1800 2400 2800 3200 3600 4200 4230 4600 5000 5400 6000 6800 7200 7800 8200 8600 9000 9600 10000 10400 10800 11400 11800 12200"
    )
    before = (read_file_bytes("m"), read_file_bytes("taps"))
    refusal = run_command("fit m taps --pattern 2+2+2+3")
    expect refusal.exit_code == 1 and refusal.stdout == "" and refusal.stderr.contains("--mend")
    expect output_of("fit m taps --pattern 2+2+2+3 --mend --dry-run") == """
      Dropped line 9 (0:04.230).
      Added 0:06.400 after line 13.

      2+2+2+3 fits 25 taps. The first is beat 1.3, and the grid has 4 anchors.

      kind  name   was  now  moved
      cue   gelin  4.2  4.2  +160 ms

      This was a dry run, so nothing was saved.

      """
    expect read_file_bytes("m") == before.0

    // The map is the one that the right taps give, and the taps' file is left alone.
    _ = output_of("fit m taps --pattern 2+2+2+3 --mend")
    expect read_file_bytes("taps") == before.1
    mended = read_file_bytes("m")
    write_file("m", before.0 else [])
    write_taps(
      "1400 1800 2400 2800 3200 3600 4200 4600 5000 5400 6000 6400 6800 7200 7800 8200 8600 9000 9600 10000 10400 10800 11400 11800 12200"
    )
    _ = output_of("fit m taps --pattern 2+2+2+3")
    expect read_file_bytes("m") == mended
  })
}

test "several missed taps are added, and a mistimed one is replaced" with scenarios {
  with_map(:brisk, () => {
    succeed("cue m gelin --beat 4.2")
    write_taps(
      "1000 1300 1600 2050 2350 3702 4152 4452 4752 5202 5502 5802 6340 6552 6852 7302 7602 7902 8352"
    )
    expect output_of("fit m taps --pattern 2+2+3 --mend --dry-run") == """
      Added 0:02.650 after line 5.
      Added 0:03.101 after line 5.
      Added 0:03.401 after line 5.
      Added 0:06.252 after line 12.
      Dropped line 13 (0:06.340).

      2+2+3 fits 22 taps. The first is beat 1.1, and the grid has 4 anchors.

      kind  name   was  now  moved
      cue   gelin  4.2  6.1  +11 ms

      This was a dry run, so nothing was saved.

      """
  })
}

test "a pause isn't mended, and is reported if it's allowed" with scenarios {
  with_map(:brisk, () => {
    succeed("cue m gelin --beat 4.2")
    write_taps(
      "1000 * 1400 1800 2200 2800 3200 3600 4000 4600 5000 5400 5800 8400 8800 9200 9600 10200 11000 11400 12000 12400 12800 13200 13800"
    )
    expect_failure("fit m taps --pattern 2+2+2+3 --mend", 1, flaw_message(13))
    expect output_of("fit m taps --pattern 2+2+2+3 --mend --allow-strays") == """
      Added 0:10.600 after line 17.
      Left a stray at 0:05.800-0:08.400.

      2+2+2+3 fits 25 taps. The first is beat 1.1, and the grid has 6 anchors.

      kind  name   was  now  moved
      cue   gelin  4.2  3.4  -440 ms

      """
  })
}

test "with nothing to mend, --mend changes nothing in the report" with scenarios {
  with_map(:short, () => {
    write_taps(karsilama)
    expect output_of("fit m taps --pattern 2+2+2+3 --mend --dry-run")
      == output_of("fit m taps --pattern 2+2+2+3 --dry-run")

    write_taps("0 * 400 800 1200 2400 2800 3200")
    held = "fit m taps --pattern 2+2+2+3 --allow-strays --dry-run"
    expect output_of("{held} --mend") == output_of(held)
    expect output_of(held).starts_with("Left a stray at 0:01.200-0:02.400.\n\n2+2+2+3 fits")
  })
}

test "taps that can't be mended for sure are refused" with scenarios {
  with_map(:brisk, () => {
    succeed("cue m gelin --beat 4.2")
    write_taps(
      "1000 1400 1800 2800 3200 3600 4000 4600 5000 5400 5800 6400 6800 7200 7600 8200 9000 9400 10000 10400 10800 11200 11800"
    )
    expect_failure(
      "fit m taps --pattern 2+2+2+3 --mend",
      1,
      "too many mends: these taps need 2, and the limit is 1, one for each three bars of taps. Is the pattern right?",
    )

    write_taps("1000 * 1500 * 2000 2500 3000 3490 3510 4000 4500")
    expect_failure(
      "fit m taps --pattern 1+1+1 --mend",
      1,
      "taps, line 1: no mending puts this mark a whole number of bars before the next",
    )

    write_taps("1000 1500 2000 2500 3000 3490 3510 4000 4500")
    expect_failure(
      "fit m taps --pattern 1+1+1 --mend --first-beat 2",
      1,
      "taps, line 6: there's more than one equally good way to mend the taps here. Correct them by hand",
    )
  })
}

test "mended taps that tie ask for a mark, on a line that was tapped" with scenarios {
  with_map(:brisk, () => {
    succeed("cue m gelin --beat 4.2")
    ask =
      "the taps fit more than one starting beat equally well. Mark a first beat, perhaps on line"
    how =
      "with a * after its time or with --first-beat LINE. --mend never drops a tap that you mark"
    write_taps("1000 1500 2000 2500 3000 3500 4500 5000 5500 6000 6500 7000 7500")
    expect_failure("fit m taps --pattern 1+1+1+1 --mend", 3, "{ask} 1 or 2 or 3 or 4, {how}")

    write_taps("1000 2000 2500 3000 3500 4000 4500 5000 5500 6000 6500 7000 7500")
    expect_failure("fit m taps --pattern 1+1+1+1 --mend", 3, "{ask} 1 or 2 or 3 or 5, {how}")
    expect output_of("fit m taps --pattern 1+1+1+1 --mend --first-beat 5")
      .starts_with("Added 0:01.500 after line 1.\n\n1+1+1+1 fits 14 taps. The first is beat 0.4,")
  })
}

test "added taps may settle a near tie, and a mark overrules them" with scenarios {
  with_map(:brisk, () => {
    succeed("cue m gelin --beat 4.2")
    fit_taps = "fit m taps --pattern 9+10 --mend --dry-run"
    write_taps("1000 1950 2900 3850 12402 13352 14302")
    expect output_of(fit_taps).contains("The first is beat 1.1,")
    expect output_of("{fit_taps} --first-beat 2").contains("The first is beat 1.2,")

    write_taps("1000 1950 2900 3850 12398 13348 14298")
    expect output_of(fit_taps).contains("The first is beat 1.2,")
    expect output_of("{fit_taps} --first-beat 1").contains("The first is beat 1.1,")
  })
}

// --- Resizing loops ---

fn add_three_loops() {
  succeed("loop m circle --beats 2.1 6.1")
  succeed("loop m halay --beats 7.1 9.1")
  succeed("loop m outro --beats 10.3 11.1")
}

test "a dry run reports the loops that it would resize, even one that was broken before"
    with scenarios {
  with_map(:brisk, () => {
    add_three_loops()
    before = read_file_bytes("m")
    write_taps("1900 * 2300 2700 3300 3700 4100 4700 5100 5500 6100")
    expect output_of("fit m taps --pattern 2+2+3 --resize-loops --dry-run") == """
      2+2+3 fits 10 taps. The first is beat 2.1, and the grid has 4 anchors.

      kind  name    was        now        moved
      loop  circle  2.1-6.1    2.1-7.1    -20 ms, -700 ms   outside the taps
      loop  halay   7.1-9.1    9.1-12.1   +180 ms, +540 ms  outside the taps
      loop  outro   10.3-11.1  13.3-14.3  -140 ms, +300 ms  outside the taps

      Resized loop "circle" (0:01.900-0:08.900) to 5 bars.
      Resized loop "halay" (0:11.700-0:15.900) to 3 bars.
      Resized loop "outro" (0:18.100-0:19.500) to 1 bar.

      This was a dry run, so nothing was saved.

      """
    expect read_file_bytes("m") == before
  })
}

test "a loop that can't be resized keeps its warning" with scenarios {
  with_map(:brisk, () => {
    add_three_loops()
    write_taps("5000 * 5400 5800 6200 6800 7200 7600 8000 8600")
    expect output_of("fit m taps --pattern 2+2+2+3 --resize-loops --keep-before --dry-run") == """
      2+2+2+3 fits 9 taps. The first is beat 4.1, and the grid has 5 anchors.

      kind  name    was        now        moved
      loop  circle  2.1-6.1    2.1-6.3    +0 ms, -200 ms    outside the taps
      loop  halay   7.1-9.1    7.4-9.4    +80 ms, -160 ms   outside the taps
      loop  outro   10.3-11.1  11.3-12.1  +160 ms, +200 ms  outside the taps

      Loop "circle" (0:01.920-0:09.400) no longer spans whole bars. It was 4 bars.
      Loop "outro" (0:18.400-0:19.400) still doesn't span whole bars.

      This was a dry run, so nothing was saved.

      """
  })
}

test "a resized loop is saved, and one that's whole bars is only carried" with scenarios {
  with_map(:brisk, () => {
    add_three_loops()
    write_taps("1000 * 1400 1800 2200 2800 3200 3600 4000 4600")
    expect output_of("fit m taps --pattern 2+2+2+3 --resize-loops") == """
      2+2+2+3 fits 9 taps. The first is beat 1.1, and the grid has 4 anchors.

      kind  name    was        now        moved
      loop  circle  2.1-6.1    1.3-5.3    -120 ms, -600 ms  outside the taps
      loop  halay   7.1-9.1    7.1-9.1    +280 ms, +40 ms   outside the taps
      loop  outro   10.3-11.1  10.4-11.1  +160 ms, -200 ms  outside the taps

      Resized loop "circle" (0:01.800-0:09.000) to 4 bars.
      Loop "outro" (0:18.400-0:19.000) still doesn't span whole bars.

      """
    expect output_of("show m") == """
      0:20.000 long, 20000 samples at 1000 Hz

      pattern 2+2+2+3
      anchor  sample      time  pulses/min
         0.3       0  0:00.000       300.0
         1.1    1000  0:01.000       300.0
         3.1    4600  0:04.600       300.0
        11.3   19800  0:19.800

      kind  name    beat       sample       time               length
      loop  circle  1.3-5.3    1800-9000    0:01.800-0:09.000  4 bars
      loop  halay   7.1-9.1    11800-15400  0:11.800-0:15.400  2 bars
      loop  outro   10.4-11.1  18400-19000  0:18.400-0:19.000  not whole bars

      """
  })
}

test "a fixed loop isn't resized, even if it starts on a beat" with scenarios {
  with_map(:short, () => {
    write_taps(karsilama)
    succeed("loop m drum --at 1000 3000")
    expect output_of("fit m taps --pattern 2+2+2+3 --resize-loops") == """
      2+2+2+3 fits 9 taps. The first is beat 1.3, and the grid has 4 anchors.

      Loop "drum" (0:01.000-0:03.000) no longer spans whole bars. It was 1 bar.

      """
    expect output_of("show m").contains("drum  fixed  1000-3000")
  })
}

test "loops are resized after mended taps, a pause and kept beats too" with scenarios {
  with_map(:brisk, () => {
    add_three_loops()
    write_taps(
      "1000 1400 1800 2200 2800 3200 3600 4000 4600 5000 5400 5800 8400 8800 9200 9600 10200 11000 11400 12000 12400 12800 13200 13800"
    )
    options = "--first-beat 1 --mend --allow-strays --keep-after --tolerance 0 --resize-loops"
    report = output_of("fit m taps --pattern 2+2+2+3 {options}")
    expect report.starts_with("Added 0:10.600 after line 17.\n")
    expect report.ends_with("""
      Resized loop "circle" (0:01.800-0:09.200) to 3 bars.
      Resized loop "halay" (0:11.400-0:13.200) to 1 bar.
      Loop "outro" (0:18.240-0:19.200) still doesn't span whole bars.

      """)
  })
}

// --- Saving, with other runs and with failures ---

table Edit | arguments: Str {
  add_cue  | "cue m b --beat 2.1"
  add_loop | "loop m b --beats 1.1 2.1"
  remove   | "remove m a"
  fit      | "fit m taps --pattern 2+2+2+3"
}

test "two edits at once act as if one ran after the other" with scenarios {
  with_map(:short, () => {
    write_taps(karsilama)
    succeed("cue m a --beat 1.2")
    check_concurrent(each(Edit.all).arguments, each(Edit.all).arguments, reads: ["show m"])
  })
}

test "whatever fails, the map is the old one or the new one" (step: Edit) with scenarios {
  with_map(:short, () => {
    write_taps(karsilama)
    succeed("cue m a --beat 1.2")
    check_all_or_nothing(step.arguments, reads: ["show m"])
  })
}
