// All that a file says about one track.
import bytes { Bytes }
import ./grids { Grid }
import ./sections { Sample }
import ./times { Rate }

// `length` is the sample at which the track ends.
pub type BeatMap { pub readonly rate: Rate, pub readonly length: Sample, pub readonly grid: Grid }
  claim @grid.last_sample() <= @length

pub BeatMap is Bytes { is_saved = true }

pub fn BeatMap.new(rate: Rate, length: Sample, take grid: Grid) -> BeatMap {
  require grid.last_sample() <= length

  BeatMap { rate, length, grid }
}
