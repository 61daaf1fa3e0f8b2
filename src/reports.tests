import ./fixtures { grid, lines_about, on, section, taps_at }
import ./refit_inputs { request, wrong_map }

fn report_of(map: BeatMap, asked: Request) -> Text {
  describe(map, asked, [], refits.refit(map, asked))
}

test "the report has each move, and each loop that isn't whole bars" {
  var map = wrong_map()
  map.add("entrance", :tied_cue(on(7)))
  map.add("unmoved", :tied_cue(on(0)))
  map.add("renumbered", :tied_cue(on(8)))
  map.add("speech", :fixed_cue(1234))
  map.add("outro", :tied_cue(on(20)))
  map.add("survivor", :tied_loop(on(7), on(11)))
  map.add("circle", :tied_loop(on(4), on(12)))
  map.add("drum", :fixed_loop(1000, 2000))
  map.add("stutter", :fixed_loop(10, 20))
  map.add("mended", :fixed_loop(900, 1800))
  expect report_of(map, request()) == """
    2+2+2+3 fits 13 taps. The first is beat 2.1, and the grid has 4 anchors.

    kind  name        was      now      moved
    cue   entrance    2.4      3.1      +50 ms
    cue   renumbered  3.1      3.2      +0 ms
    cue   outro       6.1      6.3      -100 ms           outside the taps
    loop  survivor    2.4-3.4  3.1-4.1  +50 ms, -50 ms
    loop  circle      2.1-4.1  2.1-4.2  -100 ms, -100 ms

    Loop "circle" (0:00.900-0:02.900) no longer spans whole bars. It was 2 bars.
    Loop "drum" (0:01.000-0:02.000) no longer spans whole bars. It was 1 bar.
    Loop "stutter" (0:00.010-0:00.020) still doesn't span whole bars.

    """
}

test "a resized loop's line takes the place of its warning, and a fixed loop keeps its own" {
  var map = wrong_map()
  map.add("circle", :tied_loop(on(4), on(12)))
  map.add("drum", :fixed_loop(900, 2000))
  map.add("survivor", :tied_loop(on(7), on(11)))
  map.add("blip", :tied_loop(on(12), on(13)))
  map.add("outro", :tied_loop(on(22), on(24)))
  expect report_of(map, Request { ..request(), resizes_loops: true }) == """
    2+2+2+3 fits 13 taps. The first is beat 2.1, and the grid has 4 anchors.

    kind  name      was      now      moved
    loop  circle    2.1-4.1  2.1-4.1  -100 ms, -300 ms
    loop  survivor  2.4-3.4  3.1-4.1  +50 ms, -50 ms
    loop  blip      4.1-4.2  4.2-5.2  -100 ms, +550 ms  outside the taps
    loop  outro     6.3-7.1  7.1-7.4  -100 ms, +0 ms    outside the taps

    Resized loop "circle" (0:00.900-0:02.700) to 2 bars.
    Loop "drum" (0:00.900-0:02.000) still doesn't span whole bars.
    Resized loop "blip" (0:02.900-0:03.800) to 1 bar.
    Loop "outro" (0:05.400-0:06.000) still doesn't span whole bars.

    """
}

test "a move is only outside the taps on a side whose beats were guessed" {
  var map = wrong_map()
  map.add("intro", :tied_cue(on(1)))
  map.add("first", :tied_cue(on(4)))
  map.add("last", :tied_cue(on(14)))
  map.add("outro", :tied_cue(on(20)))
  keeps_before = each(false, true)
  keeps_after = each(false, true)
  rows = report_of(map, Request { ..request(), keeps_before, keeps_after })
    .lines()
    .filter(line => line.ends_with("outside the taps"))
    .map(line => "{line}")
  expect rows.any(row => row.contains("intro")) == not keeps_before
  expect rows.any(row => row.contains("outro")) == not keeps_after
  expect not rows.any(row => row.contains("first") or row.contains("last"))
}

test "a dance is erased if it is tapped over or left over, even with both keep options" {
  map = BeatMap(1000, 6000, grid([
    section("2+3", [(0, 0), (2, 500)]),
    section("2+2+2+2", [(0, 600)]),
    section("3+2", [(0, 900), (1, 1200)]),
    section("1+1+1", [(0, 3500), (1, 3650)]),
  ]))
  asked = Request { ..request(), keeps_before: true, keeps_after: true }
  expect lines_about(report_of(map, asked), "erased")
    == ["Erased the 3+2 dance (0:00.900-0:01.200).", "Erased the 1+1+1 dance (0:03.500-0:03.650)."]

  // Without the beat on 600, the one on 500 is full if the taps begin on 700.
  early = Request { ..asked, tapped: taps_at([700, 800], [1]) }
  expect lines_about(report_of(map, early), "erased")
    == ["Erased the 2+2+2+2 dance (0:00.600-0:00.600)."]
}
