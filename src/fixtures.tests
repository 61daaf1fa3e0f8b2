// Grids and taps that several modules' tests share.
import ./grids { Grid }
import ./patterns { BeatNumber, Pattern }
import ./sections { Anchor, Sample, Section }

pub fn pattern(text: Str) -> Pattern { Pattern.read(text) else panic("not a pattern") }

pub fn section(pulses: Str, anchors: [(BeatNumber, Sample)]) -> Section {
  Section.of(pattern(pulses), anchors.map(((beat, sample)) => Anchor { beat, sample }))
    else panic("not a section")
}

pub fn grid(take parts: List<Section>) -> Grid { Grid.of(parts) else panic("not a grid") }

// A pickup and two bars of 2+2+2+3, and then two bars of 3+2+2 and one more beat.
// The beats are on 0 | 300 500 700 900 | 1200 1400 1600 1800 || 2100 2250 2350 | 2450 2600 2700 |
// 2800.
pub fn medley() -> Grid {
  grid([section("2+2+2+3", [(3, 0), (11, 1800)]), section("3+2+2", [(0, 2100), (6, 2800)])])
}
