# Notes

## Rules that must always hold
"I" is a viewer, with its player. README.md's [limits](README.md#limits) say where rules 7 and 10
stop.

1. Between seeks, the segments that I complete cover the lesson from the moment that I asked for,
   with no gap and no overlap, however I skip.
2. Each segment that I complete is all of one quality, so quality changes only at a boundary.
3. Quality never rises while my buffer is below the safety mark, even by way of a retreat, a seek, a
   pick or a skip that the server has heard of. A segment doesn't count toward the mark until it's
   completed.
4. I'm never sent more than I can hold, even while I'm paused. What I keep, have ahead and am being
   sent never exceeds my capacity.
5. If my segment would be late and a smaller one could still arrive in time, I get a smaller one.
   A retreat never makes me wait longer.
6. My session ends with an account, in which every byte that I was sent was either played or wasted,
   and counts once. If my player gives its stalled time, that's what my account says.
7. On a steady link up to 600 ms away, with segments of any length, distance alone doesn't keep me
   stalling or hold my quality down, if there's speed to spare. With the room that README.md gives,
   I get the quality that the link can sustain, by the rules for a pick or for none, even after a
   slow spell. Once my pick is reached, a link that's 5% faster than it needs, lines included, keeps
   it.
   - Rules 3 and 4 come first. Less room will only do if it covers what's on its way as well as what
     I have left to play.
   - Only 1 MiB of pieces is ever in flight, which is 14 Mbps at 600 ms. So a quality above about
     10 Mbps is out of reach at that distance, however fast the link, unless I pick it.
8. I'm never sent what I hold again because of a skip or a pick. A skip never makes me wait for it,
   and a pick never makes me lose it.
9. While my pick stands, the server starts no segment that's better than it, even in a retreat.
10. On a steady link up to 600 ms away, picking a quality never gives me more stalls than leaving it
    to the server.

## Other rules
These are the ones that neither SPEC.md nor README.md gives.

### Choosing a quality
- With no pick, each segment after the first is the best that the mark and the room allow, that
  wouldn't be late and whose bitrate is within the speed, or else the lowest. Only three quarters of
  the speed is counted to rise, or while the buffer is below the mark.
- With a pick, each segment or retreat is the best up to the pick that the mark and the room allow,
  and that either has speed to spare and would be chosen with no pick, or is covered by the buffer.
- A segment is covered if, at 31/32 of the speed, it leaves a reserve of two round trips and 250 ms.
  One that isn't a rise, and whose bitrate is within that speed, only has to be in time. Unless
  that's the pick, each segment on its way counts 64 bytes more, for its lines. The second after a
  seek doesn't count, so on a tight link, a pick comes back at the mark.
- Nothing is covered unless the lowest quality could take over. The link has to sustain that, and
  to deliver a segment of it within the time that all but one of a roomful would play, less 250 ms.
- A rise is judged when the server starts the better segment, which may still finish after the
  buffer has fallen below the mark. It goes by the least that the player can have left. A report or
  a skip may be as old as the last piece that was acknowledged before it, so after a pause or a
  skip, a rise can come one segment later. A millisecond is taken off for the clock's rounding, so
  exactly the mark isn't enough.
- If a report shows that a viewer plays faster than normal, the server starts again from that
  report, but can't foresee the rest.

### Lateness and retreats
- A segment is late if it would arrive after the buffer and the segments ahead of it have run out.
  It waits for the pieces in flight, and takes a round trip even if there are none. So the first
  after a seek has its second less a round trip.
- If no smaller segment could arrive in time either, the server retreats to the lowest quality if
  that would end the stall sooner. Otherwise it carries on.
- A retreat queues behind the pieces in flight, which can be 1 MiB, so a sudden collapse can still
  cause a stall.

### Measuring speed
- Speed is what was acknowledged in about the last second that the link spent carrying pieces. The
  round trip is left out, and the first acknowledgment only times that. Speed is never more than a
  window for each round trip.
- On a link that's seldom busy, speed only goes back about 4 s, in which a gap between
  acknowledgments counts as a second at most.
- Once everything has been acknowledged, or a piece is on time again, a wait of over a second counts
  as one second at the same speed. So an outage's length doesn't affect how soon quality comes back.
- While the buffer is at the mark, a segment under 8 KiB goes in two equal pieces, since only the
  second shows the link's speed. At the best quality, one of 4 KiB or less goes whole.

### Pacing
A link is tight if its speed is at least the last segment's bitrate, and less than a third more.
It's struggling if it's slower than that bitrate, or tight at the lowest quality. While segments are
on their way, the next one has three waits:
- It waits while eight round trips of playing time are on their way, or 64 on a tight link, or a
  second if that's more. So within 125 ms, segments of a second or longer go one at a time.
- It waits until a rise is completed.
- It waits for the link to clear, so that the trip is timed again, once pieces have been late for
  over 16 round trips, or 128 on a tight link above the lowest quality, or 2 s if that's more.
  That's put off until as much playing time has been completed since a seek. Unless the link is
  struggling, it's also put off while the buffer is under a segment and two round trips.

The server sends as far ahead as the player has room for, up to 1,024 segments with those on their
way. A skip back can put more than that ahead. Those on their way then carry on, and can still be
replaced by a retreat.

### The connection
- While a player's socket is full, it's still heard, and only about 32 KiB more is queued for it.
- If a player's connection is broken, its account is only logged, with the reason `lost`.
- After `end`, the server goes on reading until the player hangs up or is idle. It waits at most a
  minute for each piece that was in flight, and one more.
- A shutdown takes 4 s at most, which is an exception to rule 6: a player whose link is too slow to
  clear its pieces by then isn't told its account. That's still logged.
