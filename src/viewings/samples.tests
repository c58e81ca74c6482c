// The lessons and the drawn ranges that several files of viewings share.
import ../lesson { Ladder, Lesson }

pub const knots = Lesson {
  name: "knots",
  duration_ms: 120_500,
  segment_ms: 2000,
  kbps: [40, 200, 800],
}

const ladder: Ladder = [250, 800, 2400]
pub const intro = Lesson { name: "intro", duration_ms: 45_000, segment_ms: 2000, kbps: ladder }
pub const second = Lesson { name: "second", duration_ms: 600_000, segment_ms: 1000, kbps: ladder }
pub const short = Lesson { name: "short", duration_ms: 600_000, segment_ms: 200, kbps: ladder }

pub const forklift = Lesson {
  name: "forklift-safety",
  duration_ms: 1_800_000,
  segment_ms: 4000,
  safety_ms: 8000,
  kbps: [300, 750, 1500, 3000, 6000],
}

pub type Trip = Int where 0 <= it <= 600
pub type SegmentUpTo1s = Int where 100 <= it <= 1000
pub type SegmentUpTo8s = Int where 100 <= it <= 8000
pub type MarkUpTo8s = Int where 100 <= it <= 8000
