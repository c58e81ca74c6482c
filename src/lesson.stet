// A lesson, which is stored at several qualities.
import json { Json }

const max_duration_ms = 24 * 60 * 60 * 1000
const name_characters = ascii_set("abcdefghijklmnopqrstuvwxyz0123456789-_")

pub type Name = Text where is_name(it), "must be 1 to 64 of a-z, 0-9, - and _"

// Kilobits a second, which is also bits a millisecond.
pub type Bitrate = Int where 1 <= it <= 1_000_000

pub type Ladder = List<Bitrate>
  where 1 <= it.size <= 16 and is_rising(it), "must be 1 to 16 bitrates, in rising order"

pub type LessonMs = Int where 1 <= it <= max_duration_ms
pub type SegmentMs = Int where 100 <= it <= 60_000
pub type SafetyMs = Int where 1 <= it <= 60_000

pub data Lesson is Json {
  name: Name,
  duration_ms: LessonMs,
  segment_ms: SegmentMs,
  safety_ms: SafetyMs = 4000,  // Quality can't rise while a player has less than this to play.
  kbps: Ladder,
}

fn is_name(text: Str) -> Bool {
  1 <= text.size <= 64 and text.bytes.all(byte => name_characters.has(byte))
}

fn is_rising(kbps: [Bitrate]) -> Bool {
  every high in 0..kbps.size {
    every low in 0..high { kbps[low] < kbps[high] }
  }
}
