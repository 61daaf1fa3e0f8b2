// The command line. Only this module reads or writes files.
import cli
import io
import system
import ./bars { Address }
import ./beat_maps { BeatMap, Name }
import ./fitting
import ./grids { Beat, Grid }
import ./listings
import ./map_files
import ./mends { Change, Mended }
import ./patterns { Pattern }
import ./places { Place }
import ./readings
import ./refits { Request }
import ./reports
import ./sections { Sample }
import ./starts
import ./taps
import ./tempos { Speed, Tempo }
import ./times { Rate, Time }

// Files are only written by the two calls that save all or nothing.
claim never uses files except [files.read, io.update, io.save_new]

// Edits beat maps for music with uneven beats and changing tempo.
// A TIME is a sample number such as 44100, or a time such as 12s, 62.5, 1:02.5 or 20ms.
type Command =
  | new(map: cli.File, NewOptions)  // make a map with a steady four-beat grid
  | show(map: cli.File)  // print a map's patterns, anchors, cues and loops
  | beats(map: cli.File)  // print each beat: bar.beat, sample, time and pulses
  | cue(map: cli.File, name: Name, CueOptions)  // add a cue
  | add_loop(map: cli.File, name: Name, LoopOptions)  // add a loop
  | remove(map: cli.File, name: Name)  // remove a cue or a loop
  // replace the grid. TAPS has a TIME on each line
  | fit(map: cli.File, taps: cli.FileOrDash, FitOptions)

data NewOptions {
  length: Time,         // how long the track is
  rate: Rate = 44_100,  // samples per second
  bpm: Speed = 120,     // beats per minute
  start: Time?,         // where the first beat is, if not at 0
}

data CueOptions {
  beat: Address?,  // tie it to this beat
  at: Time?,       // fix it to this sample
} where (beat is none) != (at is none), "give either --beat or --at"

data LoopOptions {
  beats: (Address, Address)?,  // tie it to these beats, each a BAR.BEAT
  at: (Time, Time)?,           // fix it to these samples, each a TIME
} where (beats is none) != (at is none), "give either --beats or --at"

data FitOptions {
  pattern: Pattern,  // each beat's pulses, as in 2+2+2+3
  first_beat: Size?,  // the tap on this line begins a bar, as does one with a * after it
  tolerance: Time = :nanoseconds(25_000_000),  // how far a beat may be from its tap
  mend: Bool,  // mend missed, doubled and mistimed taps, and say which
  allow_strays: Bool,  // accept beats that are far too long or short, as at a pause
  keep_before: Bool,  // keep the old beats before the first tap
  keep_after: Bool,  // keep the old beats after the last tap
  resize_loops: Bool,  // move the end of each tied loop that isn't whole bars, so that it is
  dry_run: Bool,  // report, but don't save
}

Command is cli.Cli { add_loop as "loop" }

CueOptions is cli.Cli {
  beat as "--beat BAR.BEAT"
  at as "--at TIME"
}

LoopOptions is cli.Cli {
  beats as "--beats START END"
  at as "--at START END"
}

FitOptions is cli.Cli {
  pattern as "--pattern PULSES"
  first_beat as "--first-beat LINE"
  tolerance as "--tolerance TIME"
}

NewOptions is cli.Cli {
  length as "--length TIME"
  rate as "--rate HZ"
  start as "--start TIME"
}

// Each case has its own exit code, and holds the message for the user.
type Failure = refused(Text) | bad_file(Text)

fn sample_at(time: Time, rate: Rate) -> Sample {
  time.to_sample(rate) else fail Failure.refused("{time} is more samples than a map can hold")
}

fn decode(file: cli.File, contents: [u8]) -> BeatMap {
  map_files.decode(contents) catch e { fail Failure.bad_file("{file.text()}: {e.message}") }
}

fn load(file: cli.File) -> BeatMap { decode(file, io.read(file.path())) }

// Every command that edits a map goes through here. Runs take turns, and save all or nothing.
fn change<R: Owned, E>(file: cli.File, f: readonly fn(edit BeatMap) -> R fails E) -> R {
  var answer: R? = none
  io.update(file.path(), saved => {
    claim if succeeds { last map_files.encode returned encoded and result == encoded }

    contents = saved else fail io.error(file.path(), :missing)
    var map = decode(file, contents)
    answer = some(f(edit map))
    map_files.encode(map)
  })

  answer else panic("an update calls its function")
}

fn create(file: cli.File, options: NewOptions) {
  length = sample_at(options.length, options.rate)
  start = if options.start is some(time) { sample_at(time, options.rate) } else { 0 }
  if start >= length {
    fail Failure.refused("the track has to end after its first beat")
  }

  tempo = Tempo.of(options.bpm, options.rate)
    else fail Failure.refused("--bpm has to be above 0, and leave each beat a sample")

  grid =
    Grid.of([tempos.four_beat_section(start, tempo, length)]) else panic("one section is a grid")
  io.save_new(file.path(), map_files.encode(BeatMap(options.rate, length, grid)))
}

fn beat_at(address: Address, map: BeatMap) -> Beat {
  bars.find(map.grid, address) else fail Failure.refused("the grid has no beat {address}")
}

fn CueOptions.place(self, map: BeatMap) -> Place {
  if @beat is some(address) { return :tied_cue(beat_at(address, map)) }
  time = @at else panic("one option is given")
  :fixed_cue(sample_at(time, map.rate))
}

fn LoopOptions.place(self, map: BeatMap) -> Place {
  if @beats is some((start, end)) { return :tied_loop(beat_at(start, map), beat_at(end, map)) }
  (start, end) = @at else panic("one option is given")
  :fixed_loop(sample_at(start, map.rate), sample_at(end, map.rate))
}

// Whether the request and the changes say just what the command line and the taps' file do.
spec fn is_asked_for(
  request: Request,
  changes: [Change],
  map: BeatMap,
  tap_text: Str,
  options: FitOptions,
) -> Bool {
  request.pattern == options.pattern
    and taps.read(tap_text, map.rate, map.length, options.first_beat) returns tapped
    and if options.mend {
      mends.mend(options.pattern, tapped) returns mended
        and request.tapped == mended.tapped
        and changes == mended.changes
    } else {
      request.tapped == tapped and changes.is_empty()
    }
    and options.tolerance.to_sample(map.rate) == request.tolerance
    and request.allows_strays == options.allow_strays
    and request.keeps_before == options.keep_before
    and request.keeps_after == options.keep_after
    and request.resizes_loops == options.resize_loops
}

// Fits the map to the taps in a file's text, and returns the report.
fn apply_taps(edit map: BeatMap, tap_text: Str, options: FitOptions) -> Text {
  // There's one refit. It's the one that was asked for, and the one that's reported.
  claim refits.refit.calls.size <= 1
  claim if succeeds { reports.describe returned _ }
  claim before reports.describe(was, request, changes, outcome) {
    is_asked_for(request, changes, was, tap_text, options)
      and last refits.refit(refitted, asked) returned made
      and identical(refitted, was)
      and asked == request
      and identical(made, outcome)
  }

  // The report is given all that it has to tell of.
  claim before reports.describe(was, request, _, outcome) { outcome.is_complete(was, request) }

  // The taps that are fitted are those in the file, but for the changes that the report is given.
  claim before reports.describe(was, request, changes, _) {
    taps.read(tap_text, was.rate, was.length, options.first_beat) returns tapped
      and mends.is_accounted_for(tapped, request.tapped, changes)
      and mends.keeps_ends_and_marks(tapped, request.tapped)
  }

  // A tie is passed on, whether it's between starts or between ways to mend.
  claim if refits.refit failed starts.Problem(:tie(_)) { fails starts.Problem(:tie(_)) }
  claim if mends.mend failed starts.Problem(:tie(_)) { fails starts.Problem(:tie(_)) }

  given = taps.read(tap_text, map.rate, map.length, options.first_beat)
  tolerance = sample_at(options.tolerance, map.rate)
  Mended { tapped, changes } = take if options.mend {
    mends.mend(options.pattern, given)
  } else {
    Mended { tapped: given }
  }

  request = Request {
    pattern: options.pattern,
    tapped,
    tolerance,
    allows_strays: options.allow_strays,
    keeps_before: options.keep_before,
    keeps_after: options.keep_after,
    resizes_loops: options.resize_loops,
  }

  outcome = refits.refit(map, request)
  text = reports.describe(map, request, changes, outcome)
  map = outcome.map
  text
}

fn fit(file: cli.File, tap_file: cli.FileOrDash, options: FitOptions) {
  // A dry run writes no file.
  claim if options.dry_run { change never called }
  claim never uses files except [files.read, change]

  // What's saved is a refit of the map that was read, and what's printed is that refit's report.
  claim before refits.refit(was, _) {
    last map_files.decode returned saved and identical(saved, was)
  }

  claim before map_files.encode(now) {
    last refits.refit returned outcome and identical(outcome.map, now)
  }

  claim before io.write_stdout(text) {
    last reports.describe returned described and text.starts_with(described)
  }

  claim if succeeds {
    io.write_stdout returned _ and (options.dry_run or io.update returned _)
  }

  // It's done with the options that were given.
  claim before apply_taps(_, _, given) { given == options }

  // A tie is passed on, so that a mark is asked for.
  claim if refits.refit failed starts.Problem(:tie(_)) { fails starts.Problem(:tie(_)) }
  claim if mends.mend failed starts.Problem(:tie(_)) { fails starts.Problem(:tie(_)) }

  tap_bytes = io.reader_or_stdin(tap_file.path()).read_all()
  tap_text = tap_bytes.utf8() else fail Failure.bad_file("{tap_file.text()}: it isn't UTF-8 text")
  if options.dry_run {
    var map = load(file)
    io.write_stdout(
      apply_taps(edit map, tap_text, options) + "\nThis was a dry run, so nothing was saved.\n"
    )
  } else {
    text = change(file, (edit map) => apply_taps(edit map, tap_text, options))
    io.write_stdout(text) catch e {
      fail Failure.bad_file("the map was saved, but the report was lost: {e.unquoted()}")
    }
  }
}

fn run(command: Command) {
  // No command loses a cue or a loop, or moves one that's fixed, unless it's told to remove it.
  claim before map_files.encode(now) {
    command is :new(_, _)
      or (last map_files.decode returned was and every name, place in was.places {
        (command is :remove(_, removed) and removed == name)
          or (now.places.get(name) is some(kept) and (kept == place or not place.is_fixed()))
      })
  }

  // Only `fit` changes the grid, or moves what's tied to it.
  claim before map_files.encode(now) {
    command is :new(_, _) | :fit(_, _, _)
      or (last map_files.decode returned was
        and now.grid == was.grid
        and every name, place in was.places {
          (command is :remove(_, removed) and removed == name) or now.places.get(name) == place
        })
  }

  // A fit is done when it's asked for, with the options on the command line.
  claim before fit(_, _, given) { command is :fit(_, _, options) and given == options }
  claim if succeeds and command is :fit(_, _, _) { fit returned _ }

  // `new` replaces no file.
  claim if command is :new(_, _) { io.update never called }

  // A tie reaches main, which asks for a mark.
  claim if fit failed starts.Problem(:tie(_)) { fails starts.Problem(:tie(_)) }

  match command {
    :new(file, options) => create(file, options)
    :show(file) => io.write_stdout(listings.overview(load(file)))
    :beats(file) => {
      map = load(file)
      io.with_stdout(write => listings.write_beats(map, write))
    }
    :cue(file, name, options) => change(file, (edit map) => map.add(name, options.place(map)))
    :add_loop(file, name, options) => change(file, (edit map) => map.add(name, options.place(map)))
    :remove(file, name) => change(file, (edit map) => map.remove(name))
    :fit(file, tap_file, options) => fit(file, tap_file, options)
  }
}

fn report(exit_code: u8, message: Str) -> u8 {
  io.report(exit_code, "beatmap: {system.unquoted_line(message)}")
}

// A mark does more when taps are mended, so a request for one says so.
fn tie_note(command: Command) -> Str {
  if command is :fit(_, _, options) and options.mend {
    ". --mend never drops a tap that you mark"
  } else {
    ""
  }
}

fn main() -> u8 {
  // Once the command line is read, 0 means that it was carried out, and 3 that a mark is needed.
  claim cli.report called or (result == 0) == (run returned _)
  claim cli.report called or (result == 3) == (run failed starts.Problem(:tie(_)))
  claim if run failed starts.Problem(:tie(_)) { result == 3 }

  command = cli.read<Command>("beatmap") catch e { return cli.report(e) }
  run(command) catch e {
    return match e {
      Failure(:refused(message)) => report(1, message)
      beat_maps.Refusal(refusal) => report(1, refusal.message)
      taps.BadTap(bad) => report(1, "taps, line {bad.line}: {bad.problem.message}")
      taps.TooFew(_) => report(1, "it takes at least two taps")
      fitting.TooClose(close) =>
        report(1, "taps, line {close.line}: this beat has fewer samples than pulses")
      readings.MarksDisagree(mark) => report(
        1,
        "taps, line {mark.line}: no mending puts this mark a whole number of bars before the next",
      )
      mends.Problem(problem) => report(1, problem.message())
      starts.Problem(problem) if problem is :tie(_) =>
        report(3, problem.message() + tie_note(command))
      starts.Problem(problem) => report(1, problem.message())
      Failure(:bad_file(message)) => report(2, message)
      io.Error(error) => report(2, "{error.unquoted()}")
    }
  }

  0
}
