// The command line. Only this module reads or writes files.
import cli
import io
import system
import ./bars { Address }
import ./beat_maps { BeatMap, Name }
import ./grids { Beat, Grid }
import ./listings
import ./map_files
import ./places { Place }
import ./sections { Sample }
import ./tempos { Speed, Tempo }
import ./times { Rate, Time }

// Edits beat maps for music with uneven beats and changing tempo.
// A TIME is a sample number such as 44100, or a time such as 12s, 62.5, 1:02.5 or 20ms.
type Command =
  | new(map: cli.File, NewOptions)  // make a map with a steady four-beat grid
  | show(map: cli.File)  // print a map's patterns, anchors, cues and loops
  | beats(map: cli.File)  // print each beat: bar.beat, sample, time and pulses
  | cue(map: cli.File, name: Name, CueOptions)  // add a cue
  | add_loop(map: cli.File, name: Name, LoopOptions)  // add a loop
  | remove(map: cli.File, name: Name)  // remove a cue or a loop

data NewOptions {
  length: Time,         // how long the track is
  rate: Rate = 44_100,  // samples per second
  bpm: Speed = 120,     // beats per minute
  start: Time?,         // where the first beat is, if not at 0
}

data CueOptions {
  beat: Address?,  // tie it to this beat
  at: Time?,       // fix it to this sample
} where (beat is none) != (at is none), "give either --beat or --at"

data LoopOptions {
  beats: (Address, Address)?,  // tie it to these beats, each a BAR.BEAT
  at: (Time, Time)?,           // fix it to these samples, each a TIME
} where (beats is none) != (at is none), "give either --beats or --at"

Command is cli.Cli { add_loop as "loop" }

CueOptions is cli.Cli {
  beat as "--beat BAR.BEAT"
  at as "--at TIME"
}

LoopOptions is cli.Cli {
  beats as "--beats START END"
  at as "--at START END"
}

NewOptions is cli.Cli {
  length as "--length TIME"
  rate as "--rate HZ"
  start as "--start TIME"
}

// Each case has its own exit code, and holds the message for the user.
type Failure = refused(Text) | bad_file(Text)

fn sample_at(time: Time, rate: Rate) -> Sample {
  time.to_sample(rate) else fail Failure.refused("{time} is more samples than a map can hold")
}

fn decode(file: cli.File, contents: [u8]) -> BeatMap {
  map_files.decode(contents) catch e { fail Failure.bad_file("{file.text()}: {e.message}") }
}

fn load(file: cli.File) -> BeatMap { decode(file, io.read(file.path())) }

// Every command that edits a map goes through here. Runs take turns, and save all or nothing.
fn change<E>(file: cli.File, f: readonly fn(edit BeatMap) fails E) {
  io.update(file.path(), saved => {
    contents = saved else fail io.error(file.path(), :missing)
    var map = decode(file, contents)
    f(edit map)
    map_files.encode(map)
  })
}

fn create(file: cli.File, options: NewOptions) {
  length = sample_at(options.length, options.rate)
  start = if options.start is some(time) { sample_at(time, options.rate) } else { 0 }
  if start >= length {
    fail Failure.refused("the track has to end after its first beat")
  }

  tempo = Tempo.of(options.bpm, options.rate)
    else fail Failure.refused("--bpm has to be above 0, and leave each beat a sample")

  grid =
    Grid.of([tempos.four_beat_section(start, tempo, length)]) else panic("one section is a grid")
  io.save_new(file.path(), map_files.encode(BeatMap(options.rate, length, grid)))
}

fn beat_at(address: Address, map: BeatMap) -> Beat {
  bars.find(map.grid, address) else fail Failure.refused("the grid has no beat {address}")
}

fn CueOptions.place(self, map: BeatMap) -> Place {
  if @beat is some(address) { return :tied_cue(beat_at(address, map)) }
  time = @at else panic("one option is given")
  :fixed_cue(sample_at(time, map.rate))
}

fn LoopOptions.place(self, map: BeatMap) -> Place {
  if @beats is some((start, end)) { return :tied_loop(beat_at(start, map), beat_at(end, map)) }
  (start, end) = @at else panic("one option is given")
  :fixed_loop(sample_at(start, map.rate), sample_at(end, map.rate))
}

fn run(command: Command) {
  match command {
    :new(file, options) => create(file, options)
    :show(file) => io.write_stdout(listings.overview(load(file)))
    :beats(file) => {
      map = load(file)
      io.with_stdout(write => listings.write_beats(map, write))
    }
    :cue(file, name, options) => change(file, (edit map) => map.add(name, options.place(map)))
    :add_loop(file, name, options) => change(file, (edit map) => map.add(name, options.place(map)))
    :remove(file, name) => change(file, (edit map) => map.remove(name))
  }
}

fn report(exit_code: u8, message: Str) -> u8 {
  io.report(exit_code, "beatmap: {system.unquoted_line(message)}")
}

fn main() -> u8 {
  command = cli.read<Command>("beatmap") catch e { return cli.report(e) }
  run(command) catch e {
    return match e {
      Failure(:refused(message)) => report(1, message)
      beat_maps.Refusal(refusal) => report(1, refusal.message)
      Failure(:bad_file(message)) => report(2, message)
      io.Error(error) => report(2, "{error.unquoted()}")
    }
  }

  0
}
