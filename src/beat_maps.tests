import ./fixtures { medley }
import ./grids { Beat }

test "a cue or a loop has to be in the track, and on the grid if it's tied" {
  var map = BeatMap(1000, 3000, medley())
  beat = Beat { section: 0, number: 4 }
  place: Place = each(
    :fixed_cue(3001),
    :fixed_loop(100, 100),
    :fixed_loop(100, 3001),
    :tied_cue(Beat { section: 0, number: 2 }),
    :tied_cue(Beat { section: 2, number: 0 }),
    :tied_loop(beat, beat),
  )
  expect map.add("a", place) fails :misplaced
  map.add("a", :fixed_loop(0, 3000))
}

test "a name may be Turkish, but can't steer the terminal" {
  expect is_name("Gelin çıkışı")
  expect not is_name(each("", " ", "a\nb", "\u{1b}[2J"))
}
