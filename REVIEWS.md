# Reviews
Bugs 1 to 3 have since been fixed, and so have the two gaps about the room that README.md gives.

## 2027-01-06, at b3d933b
Two bugs, both with a pick. I ran the session through some 100,000 simulated viewings, and then
the built server through about 50, on loopback sockets with a player of my own. That player delays
its bytes to act as a link, acknowledges each piece at once and reports every 250 ms. All the figures
below are from the built server. No real long-distance path was tried.

Unless it says otherwise, the link is steady, CAPACITY is 30,000,000, and `quality` is sent straight
after `play`.

### Bug 1: a pick that the link can't carry keeps a distant viewer stalling
Each lesson is 10 minutes long, the viewer picks its best quality, and it stops at 180 s.

| `kbps` | `segment_ms` | `safety_ms` | Link | Round trip | Stalls with the pick | With no pick |
|-|-|-|-|-|-|-|
| 250, 800, 2400 | 200 | 1,000 | 500 kbps | 300 ms | 33, for 2.5 s in all | 0 |
| 250, 800, 2400 | 200 | 500 | 500 kbps | 600 ms | 16, for 5.9 s | 1, at the start |
| 300, 750, 1500, 3000, 6000 | 100 | 4,000 | 760 kbps | 400 ms | 8, for 1.4 s | 0 |
| 300, 750, 1500, 3000, 6000 | 200 | 4,000 | 760 kbps | 600 ms | 6, for 1.6 s | 1, at the start |
| 300, 750, 1500, 3000, 6000 | 500 | 2,000 | 920 kbps | 600 ms | 5, for 0.3 s | 0 |

**The right answer** is no more stalls than with no pick. Each link has at least twice the speed of
the lowest quality. README.md says that such a pick is only sent while the buffer covers it with a
round trip to spare, and that it doesn't keep the viewer stalling. Rule 8 in NOTES.md covers these
distances, and segments of any length.

**What it did:** the stalls recur, every 5 s in the first row, 22 s in the third and 31 s in the
fourth. In the first and last rows, each comes just after a segment that's above the link's speed.
In the third and fourth, each comes after a long run at 750 kbps, which is just within it. In
simulation, I saw none with segments of a second or more and a mark of 2 s or more, as in
lessons.json.

### Bug 2: a pick that the link can carry is dropped at middling distances
- `forklift-safety` with `quality 3000`, on 3,200 kbps with a 450 ms round trip, for 220 s.
- A lesson of 1,000 ms segments at 250, 800 and 2,400 kbps and the default mark, with
  `quality 2400`, on 2,600 kbps with a 105 ms round trip, for 180 s.

**The right answer** is the pick for every segment after the rise, and `switches=1`. The ticket says
that a pick needs no speed to spare, and README.md that one which a steady link can only just carry
is kept. The same links do keep it at 20 ms, and further away at 600 ms.

**What it did:** in the first, three segments came at 1,500 kbps after about two minutes. In the
second, six came at 800 after about 100 s. Both accounts had `switches=3`, and no stall. In
simulation, the drop recurs for as long as the viewing lasts.

### Gaps for the owner to decide
README.md or NOTES.md allows each of these. The lesson is `forklift-safety` unless another is given.
- **A low pick saves less data than it seems to.** At 12 Mbps, 90 s with `quality 300` took 33 MB,
  of which 3.5 MB was played.
- **A better pick after a low one can take 13 minutes to show.** On that link, `quality 6000` at
  40 s left all of the first 836 s at 300 kbps. A `seek` brought the pick after three segments.
- **A pick doesn't cover the start, or the place that a seek goes to.** At 3,500 kbps with
  `quality 3000`, the first 12 s came at 300 kbps, and the 12 s after a seek at 750. So a learner who
  seeks back to small print can't read it. A 9 s lesson with an 8 s mark never got its pick.
- **The room that README.md gives for a pick isn't always enough.** Take 200 ms segments at 1,000 and
  1,100 kbps, a 2 s mark, 330,000 bytes and 10 Mbps. `quality 1100` came at a round trip of 130 ms,
  but not in a minute at 300 or 600 ms. A player is never told that its pick lacks room.
- **A pick above the link's speed spends the buffer.** With `quality 6000` on 5,000 kbps, a 2 s outage
  caused a stall. With no pick it didn't.
- **A seek to near a segment's end stalls on a good link.** `seek 603900` at 3,500 kbps played for
  100 ms, and then stalled for 244.
- **Pieces in flight can't be called back.** With 12,000,000 bytes at 600 ms, a fall from 50 Mbps to
  330 kbps stalled for 19 s, though that's enough for the lowest quality.
- **Playing at twice the speed stalls.** With `quality 3000` on 3,500 kbps, a minute had 5 stalls and
  15 retreats. With no pick on 4,500 kbps, it had 3 of each.
- **Three that NOTES.md or README.md already settles are as they say.** Without `stalled`, a 16 s stall
  in a two-way outage counted as 263 ms. Callers that only sent `list` took every place. A player
  that read at 20 kbps lost its account in a shutdown, and it was logged.

### Tried, with nothing wrong
- The ticket's cases 6 to 8, and picks with seeks, skips, pauses, an outage, a collapse and a link
  that wavers. The player checked each byte, the timeline and its capacity.
- Malformed, overlong, huge and non-ASCII arguments, the edges of CAPACITY and KEEP, and HTTP.
- 900,000 lines of picks and seeks in one write (0.2 s), and a catalog of 100,000 lessons.
- A lesson of 1 ms, 24 hours in 100 ms segments (6 s), and 2.9 GB of the largest segment.
- A shutdown with 50 busy players, and again after a restart. Each got an account of all its bytes.

## 2027-01-07, at aa42120
One more bug, with no pick. Bugs 1 and 2 are still open, since the code hasn't changed. I looked at
links that change, at the room for skips, and at the server's surroundings. I searched some 30,000
viewings on a model of my own, and then ran about 140 through the built server, on loopback sockets
with an emulated link. All the figures below are from the built server. No real long-distance path
or packet loss was tried.

The player acknowledges each piece at once, and reports every 200 or 250 ms.

### Bug 3: quality doesn't come back after a slow spell, if segments are just over 4 KiB
Each lesson is 30 minutes long, with the default mark. The link is slow for the first 60 s, which
fills the player's room, and is then a steady 10 Mbps until the viewer stops at 540 s. Each CAPACITY
has room for the best quality. The last two columns are the time from the link getting fast until a
segment is completed at the best quality.

| `kbps` | `segment_ms` | CAPACITY | Slow link | Round trip | It took | With the lowest changed |
|-|-|-|-|-|-|-|
| 33, 96, 256 | 1,000 | 250,000 | 80 kbps | 300 ms | Not in 8 minutes | 20 s, at 32 kbps |
| 66, 200, 600 | 500 | 400,000 | 150 kbps | 300 ms | 203 s | 20 s, at 64 kbps |
| 132, 400, 1200 | 250 | 800,000 | 300 kbps | 200 ms | 106 s | 16 s, at 128 kbps |
| 165, 500, 1500 | 200 | 1,000,000 | 400 kbps | 200 ms | 83 s | 15 s, at 160 kbps |

**The right answer** is about the last column. Rule 8 in NOTES.md says that on a steady link with
speed to spare, distance alone doesn't hold quality down, for segments of any length. Here the link
has at least six times the best bitrate, and at a 50 ms round trip the same viewings took 16 to 30 s.

**What it did:** in the first row, it sent only 33 kbps to the end, with the buffer far above the
mark, and the account had `switches=0`. The other rows stayed at the lowest until about 15 s before
the time given. With the first row's lesson and player, it was also stuck to the end:
- at 600 ms, and with 10 ms of jitter,
- on a link that began at 10 Mbps, and was only slow from 30 s to 120 s,
- at 33 kbps as a middle quality, with `kbps` of 16, 33, 96 and 256.

A `seek` brought the best quality within 2 s. The lowest segments in each row are 4,125 bytes. At
4,250 bytes it took up to 55 s, and at 4,500 up to 32 s. No segment in lessons.json is that small.

### Gaps for the owner to decide
- **The room that README.md gives for skips isn't always enough.** Take 2 s segments at 250, 800 and
  2,400 kbps, a 1 s mark, and so a CAPACITY of 7,500,000 and a KEEP of 3,000,000. On a steady
  3,400 kbps at 600 ms, four skips forward of 10 s, 50 s apart, each caused a stall of about 0.2 s.
  Two of them cost quality too. There was none at 300 ms, with a 2 s mark, or with `forklift-safety`.
  It's a bug if "skips of 10 s cost no stall and no quality" is meant of every lesson.
- **A paused player that reports once a minute loses some of its pick.** Take `forklift-safety` with
  `quality 6000` and 100,000,000 bytes, on 4,000 kbps at 20 ms, paused from 5 s to 125 s. It fell to
  3,000 three times in the pause, and had `switches=7`. Reporting every 250 ms, it never fell.
  README.md allows the rare reports, and doesn't say that they cost quality.
- **README.md doesn't tell a player's author to set TCP_NODELAY.** With Nagle's delay emulated,
  `forklift-safety` on 20 Mbps at 600 ms stayed at 3,000 kbps for all 90 s. Without it, it had 6,000
  in 4 s. On plain loopback, the option made no difference.
- **A log that isn't read loses accounts.** With the output in a pipe that nobody read, 10,947 of
  20,000 accounts weren't logged, and a last line said so. Every player still got its own. And SIGHUP
  ends the server at once, with no accounts. Both are the library's ways.

### Tried, with nothing wrong
- On the model: steady, wavering and jittery links, outages, a changing round trip, acknowledgments
  in batches, pauses and bursts of seeks. What else turned up came from the limits on room and on
  pieces in flight, which NOTES.md and the review above give.
- A fall from 50 Mbps to 400 kbps at 100 ms, and skips in `forklift-safety` with README.md's room.
- Catalogs that are empty, cut short, doubled, nested, mistyped, behind a link or replaced in use.
- 100 callers flooding skips beside a viewer, which had no stall and the same account as alone.
- Silent callers, half a line, CRLF, a full server, SIGINT, and a server frozen for 80 s.
