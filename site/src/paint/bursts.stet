// The word and the shreds that fly out where plastic has torn.
import browser
import math { tau }
import ../geometry { Vec, vec }
import ./pen { Pen, ink, letters, line, scatter }

pub const burst_seconds = 0.9

pub data Burst { word: Text, at: Vec, age: F64 = 0.0 }

pub fn paint(pen: Pen, burst: Burst) {
  progress = burst.age / burst_seconds
  spread = 1.0 - (1.0 - progress).powi(4)
  pen.global_alpha = min(2.5 * (1.0 - progress), 1.0)
  for shred in 0..9 {
    angle = tau * (F64(shred) + scatter(shred)) / 9.0
    way = vec(angle.cos(), angle.sin()) * (0.6 + 0.4 * scatter(shred + 9))
    start = burst.at + way * (3.0 + 12.0 * spread) + vec(0.0, 6.0 * progress * progress)
    line(pen, "#fff4e2", 0.5, [start, start + way * (0.5 + 4.0 * (1.0 - spread))])
  }

  place = burst.at + vec(0.0, 14.0 - 6.0 * spread)
  size = 3.5 + 3.0 * spread
  letters(pen, ink, burst.word, place.x + 0.4, place.y + 0.5, size)
  letters(pen, "#ffc94d", burst.word, place.x, place.y, size)
  pen.global_alpha = 1.0
}
