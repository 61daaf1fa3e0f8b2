import ./fixtures { grid, pattern, section, taps_at }
import ./grids { Beat }

fn on(number: u8) -> Beat { Beat { section: 0, number } }

// Six seconds with a beat every 250 ms, where the band really plays a bar of 2+2+2+3 in 900 ms.
fn wrong_map() -> BeatMap {
  BeatMap(1000, 6000, grid([section("1+1+1+1", [(0, 0), (24, 6000)])]))
}

fn request() -> Request {
  tapped = taps_at([900, 1100, 1300, 1500, 1800, 2000, 2200, 2400, 2700, 2900, 3100, 3300, 3600])
  Request { pattern: pattern("2+2+2+3"), tapped, tolerance: 0 }
}

test "the report has each move, and each loop that isn't whole bars" {
  var map = wrong_map()
  map.add("entrance", :tied_cue(on(7)))
  map.add("unmoved", :tied_cue(on(0)))
  map.add("renumbered", :tied_cue(on(8)))
  map.add("speech", :fixed_cue(1234))
  map.add("outro", :tied_cue(on(20)))
  map.add("survivor", :tied_loop(on(7), on(11)))
  map.add("circle", :tied_loop(on(4), on(12)))
  map.add("drum", :fixed_loop(1000, 2000))
  map.add("stutter", :fixed_loop(10, 20))
  map.add("mended", :fixed_loop(900, 1800))
  expect refit(map, request()).report == """
    2+2+2+3 fits 13 taps. The first is beat 2.1, and the grid has 4 anchors.

    kind  name        was      now      moved
    cue   entrance    2.4      3.1      +50 ms
    cue   renumbered  3.1      3.2      +0 ms
    cue   outro       6.1      6.3      -100 ms           outside the taps
    loop  survivor    2.4-3.4  3.1-4.1  +50 ms, -50 ms
    loop  circle      2.1-4.1  2.1-4.2  -100 ms, -100 ms

    Loop "circle" (0:00.900-0:02.900) no longer spans whole bars. It was 2 bars.
    Loop "drum" (0:01.000-0:02.000) no longer spans whole bars. It was 1 bar.
    Loop "stutter" (0:00.010-0:00.020) still doesn't span whole bars.

    """
}

test "a second fit to the same taps changes nothing" (start: u8, beats: u8) {
  var map = wrong_map()
  map.add("cue", :tied_cue(on(start % 25)))
  map.add("loop", :tied_loop(on(start % 12), on(start % 12 + 1 + beats % 12)))
  once = refit(map, request()).map
  expect refit(once, request()).map == once
}
