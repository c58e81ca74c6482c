# Reviews

## 2027-01-06, at b3d933b
Two bugs, both with a pick. I ran the session through some 100,000 simulated viewings, and then
the built server through about 50, on loopback sockets with a player of my own. That player delays
its bytes to act as a link, acknowledges each piece at once and reports every 250 ms. All the figures
below are from the built server. No real long-distance path was tried.

Unless it says otherwise, the link is steady, CAPACITY is 30,000,000, and `quality` is sent straight
after `play`.

### Bug 1: a pick that the link can't carry keeps a distant viewer stalling
Each lesson is 10 minutes long, the viewer picks its best quality, and it stops at 180 s.

| `kbps` | `segment_ms` | `safety_ms` | Link | Round trip | Stalls with the pick | With no pick |
|-|-|-|-|-|-|-|
| 250, 800, 2400 | 200 | 1,000 | 500 kbps | 300 ms | 33, for 2.5 s in all | 0 |
| 250, 800, 2400 | 200 | 500 | 500 kbps | 600 ms | 16, for 5.9 s | 1, at the start |
| 300, 750, 1500, 3000, 6000 | 100 | 4,000 | 760 kbps | 400 ms | 8, for 1.4 s | 0 |
| 300, 750, 1500, 3000, 6000 | 200 | 4,000 | 760 kbps | 600 ms | 6, for 1.6 s | 1, at the start |
| 300, 750, 1500, 3000, 6000 | 500 | 2,000 | 920 kbps | 600 ms | 5, for 0.3 s | 0 |

**The right answer** is no more stalls than with no pick. Each link has at least twice the speed of
the lowest quality. README.md says that such a pick is only sent while the buffer covers it with a
round trip to spare, and that it doesn't keep the viewer stalling. Rule 8 in NOTES.md covers these
distances, and segments of any length.

**What it did:** the stalls recur, every 5 s in the first row, 22 s in the third and 31 s in the
fourth. In the first and last rows, each comes just after a segment that's above the link's speed.
In the third and fourth, each comes after a long run at 750 kbps, which is just within it. In
simulation, I saw none with segments of a second or more and a mark of 2 s or more, as in
lessons.json.

### Bug 2: a pick that the link can carry is dropped at middling distances
- `forklift-safety` with `quality 3000`, on 3,200 kbps with a 450 ms round trip, for 220 s.
- A lesson of 1,000 ms segments at 250, 800 and 2,400 kbps and the default mark, with
  `quality 2400`, on 2,600 kbps with a 105 ms round trip, for 180 s.

**The right answer** is the pick for every segment after the rise, and `switches=1`. The ticket says
that a pick needs no speed to spare, and README.md that one which a steady link can only just carry
is kept. The same links do keep it at 20 ms, and further away at 600 ms.

**What it did:** in the first, three segments came at 1,500 kbps after about two minutes. In the
second, six came at 800 after about 100 s. Both accounts had `switches=3`, and no stall. In
simulation, the drop recurs for as long as the viewing lasts.

### Gaps for the owner to decide
README.md or NOTES.md allows each of these. The lesson is `forklift-safety` unless another is given.
- **A low pick saves less data than it seems to.** At 12 Mbps, 90 s with `quality 300` took 33 MB,
  of which 3.5 MB was played.
- **A better pick after a low one can take 13 minutes to show.** On that link, `quality 6000` at
  40 s left all of the first 836 s at 300 kbps. A `seek` brought the pick after three segments.
- **A pick doesn't cover the start, or the place that a seek goes to.** At 3,500 kbps with
  `quality 3000`, the first 12 s came at 300 kbps, and the 12 s after a seek at 750. So a learner who
  seeks back to small print can't read it. A 9 s lesson with an 8 s mark never got its pick.
- **The room that README.md gives for a pick isn't always enough.** Take 200 ms segments at 1,000 and
  1,100 kbps, a 2 s mark, 330,000 bytes and 10 Mbps. `quality 1100` came at a round trip of 130 ms,
  but not in a minute at 300 or 600 ms. A player is never told that its pick lacks room.
- **A pick above the link's speed spends the buffer.** With `quality 6000` on 5,000 kbps, a 2 s outage
  caused a stall. With no pick it didn't.
- **A seek to near a segment's end stalls on a good link.** `seek 603900` at 3,500 kbps played for
  100 ms, and then stalled for 244.
- **Pieces in flight can't be called back.** With 12,000,000 bytes at 600 ms, a fall from 50 Mbps to
  330 kbps stalled for 19 s, though that's enough for the lowest quality.
- **Playing at twice the speed stalls.** With `quality 3000` on 3,500 kbps, a minute had 5 stalls and
  15 retreats. With no pick on 4,500 kbps, it had 3 of each.
- **Three that NOTES.md or README.md already settles are as they say.** Without `stalled`, a 16 s stall
  in a two-way outage counted as 263 ms. Callers that only sent `list` took every place. A player
  that read at 20 kbps lost its account in a shutdown, and it was logged.

### Tried, with nothing wrong
- The ticket's cases 6 to 8, and picks with seeks, skips, pauses, an outage, a collapse and a link
  that wavers. The player checked each byte, the timeline and its capacity.
- Malformed, overlong, huge and non-ASCII arguments, the edges of CAPACITY and KEEP, and HTTP.
- 900,000 lines of picks and seeks in one write (0.2 s), and a catalog of 100,000 lessons.
- A lesson of 1 ms, 24 hours in 100 ms segments (6 s), and 2.9 GB of the largest segment.
- A shutdown with 50 busy players, and again after a restart. Each got an account of all its bytes.
