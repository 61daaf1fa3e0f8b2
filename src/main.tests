// These tests run the real main on a simulated machine.
import server/scenarios { CommandResult, read_file_bytes, run_command, write_file }

// Starts with the map m: 8 seconds at 1,000 Hz, with a four-beat grid of 500 samples to the beat.
fn with_map(scene: fn()) {
  scenarios.run(main, autostart: false, () => {
    succeed("new m --length 8s --rate 1000")
    scene()
  })
}

fn output_of(arguments: Str) -> Text {
  result = run_command(arguments)
  expect result.exit_code == 0 and result.stderr == ""
  result.stdout
}

fn succeed(arguments: Str) { expect run_command(arguments) == CommandResult {} }

// The command has to fail with this message, and leave the map as it was.
fn expect_failure(arguments: Str, exit_code: Int, message: Str) {
  before = read_file_bytes("m")
  expect run_command(arguments) == CommandResult { exit_code, stderr: "beatmap: {message}\n" }
  expect read_file_bytes("m") == before
}

test "a new map has a four-beat grid" with scenarios {
  with_map(() => {
    expect output_of("show m") == """
      0:08.000 long, 8000 samples at 1000 Hz

      pattern 1+1+1+1
      anchor  sample      time  pulses/min
         1.1       0  0:00.000       120.0
         5.1    8000  0:08.000

      """

    succeed("new short --length 2s --bpm 112.5 --start 100ms")
    expect output_of("beats short") == """
      1.1\t4410\t0:00.100\t1
      1.2\t27930\t0:00.633\t1
      1.3\t51450\t0:01.167\t1
      1.4\t74970\t0:01.700\t1

      """
  })
}

test "new refuses what can't be a track, and overwrites nothing" with scenarios {
  with_map(() => {
    expect_failure("new m --length 1s", 2, "m: it already exists")
    expect_failure("new x --length 1s --start 1s", 1, "the track has to end after its first beat")
    expect_failure(
      "new x --length 1s --bpm 0",
      1,
      "--bpm has to be above 0, and leave each beat a sample",
    )
    expect_failure(
      "new x --length 281474976710656",
      1,
      "281474976710656 is more samples than a map can hold",
    )
    expect read_file_bytes("x") is none
  })
}

test "a file that can't be read is reported" with scenarios {
  with_map(() => {
    expect_failure("show x", 2, "x: no such file or folder")
    write_file("m", "WDBF and then something else")
    expect_failure("beats m", 2, "m: it's damaged: its checksum is wrong")
  })
}
