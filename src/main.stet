// The command line. Only this module reads or writes files.
import cli
import io
import system
import ./beat_maps { BeatMap }
import ./grids { Grid }
import ./listings
import ./map_files
import ./sections { Sample }
import ./tempos { Speed, Tempo }
import ./times { Rate, Time }

// Edits beat maps for music with uneven beats and changing tempo.
// A TIME is a sample number such as 44100, or a time such as 12s, 62.5, 1:02.5 or 20ms.
type Command =
  | new(map: cli.File, NewOptions)  // make a map with a steady four-beat grid
  | show(map: cli.File)             // print a map's patterns and anchors
  | beats(map: cli.File)            // print each beat: bar.beat, sample, time and pulses

data NewOptions {
  length: Time,         // how long the track is
  rate: Rate = 44_100,  // samples per second
  bpm: Speed = 120,     // beats per minute
  start: Time?,         // where the first beat is, if not at 0
}

Command is cli.Cli

NewOptions is cli.Cli {
  length as "--length TIME"
  rate as "--rate HZ"
  start as "--start TIME"
}

// Each case has its own exit code, and holds the message for the user.
type Failure = refused(Text) | bad_file(Text)

fn sample_at(time: Time, rate: Rate) -> Sample {
  time.to_sample(rate) else fail Failure.refused("{time} is more samples than a map can hold")
}

fn decode(file: cli.File, contents: [u8]) -> BeatMap {
  map_files.decode(contents) catch e { fail Failure.bad_file("{file.text()}: {e.message}") }
}

fn load(file: cli.File) -> BeatMap { decode(file, io.read(file.path())) }

fn create(file: cli.File, options: NewOptions) {
  length = sample_at(options.length, options.rate)
  start = if options.start is some(time) { sample_at(time, options.rate) } else { 0 }
  if start >= length {
    fail Failure.refused("the track has to end after its first beat")
  }

  tempo = Tempo.of(options.bpm, options.rate)
    else fail Failure.refused("--bpm has to be above 0, and leave each beat a sample")

  grid =
    Grid.of([tempos.four_beat_section(start, tempo, length)]) else panic("one section is a grid")
  io.save_new(file.path(), map_files.encode(BeatMap(options.rate, length, grid)))
}

fn run(command: Command) {
  match command {
    :new(file, options) => create(file, options)
    :show(file) => io.write_stdout(listings.overview(load(file)))
    :beats(file) => {
      map = load(file)
      io.with_stdout(write => listings.write_beats(map, write))
    }
  }
}

fn report(exit_code: u8, message: Str) -> u8 {
  io.report(exit_code, "beatmap: {system.unquoted_line(message)}")
}

fn main() -> u8 {
  command = cli.read<Command>("beatmap") catch e { return cli.report(e) }
  run(command) catch e {
    return match e {
      Failure(:refused(message)) => report(1, message)
      Failure(:bad_file(message)) => report(2, message)
      io.Error(error) => report(2, "{error.unquoted()}")
    }
  }

  0
}
