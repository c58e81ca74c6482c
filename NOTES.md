# Notes

## Rules that must always hold
1. Between seeks, the segments that I complete cover the lesson from the moment that I asked for,
   with no gap and no overlap, however I skip.
2. Each segment that I complete is all of one quality, so quality changes only at a boundary.
3. Quality never rises while my buffer is below the safety mark, even by way of a retreat, a seek, a
   pick or a skip that the server has heard of. A segment doesn't count toward the mark until it's
   completed.
4. I'm never sent more than I can hold, even while I'm paused. What I keep, have ahead and am being
   sent never exceeds my capacity.
5. If my segment would be late and a smaller one could still arrive in time, I get a smaller one.
   A retreat never makes me wait longer.
6. My session ends with an account, in which every byte that I was sent was either played or wasted,
   and counts once.
7. If my player gives its stalled time, that's what my account says.
8. On a steady link with speed to spare, distance alone doesn't keep me stalling or hold my quality
   down. That's for round trips of up to 600 ms, and segments of any length. Rules 3 and 4 come
   first: my room has to cover what's on its way as well as what I have left to play. And only
   1 MiB of pieces is ever in flight, which is 14 Mbps at 600 ms. A rise needs speed to spare, so a
   quality above about 10 Mbps is out of reach at that distance, however fast the link, unless I
   pick it.
9. A skip never makes me wait for what I hold, or be sent it again.
10. While my pick stands, the server starts no segment that's better than it, even in a retreat.
11. Picking never makes me lose what I hold, or be sent it again.
12. Once my pick is reached, a steady link up to 600 ms away keeps it if it's 5% faster than the
    pick needs, lines included. Rule 8's limits on room and on pieces in flight apply.
13. On a steady link up to 600 ms away, picking a quality never gives me more stalls than leaving it
    to the server.
14. With the room that README.md gives, on such a link, I get the quality that it can sustain, by
    the rules for a pick or for none. That's so even after a slow spell.

README.md's [limits](README.md#limits) say where rules 8 and 12 to 14 stop.

## Other rules
- Nothing limits how long a caller that keeps talking keeps its place.
- The catalog sets the safety mark for each lesson, in milliseconds. A player's room is in bytes,
  and is its capacity less what it sets aside for segments that are behind. Neither part borrows
  from the other for a new segment.
- A rise is judged when the server starts the better segment. That one may still finish after the
  buffer has fallen below the mark, as long as it isn't expected to be late.
- A viewer plays at normal speed, which rule 3 assumes. If a report shows that it's faster, the
  server starts again from that report, but can't foresee the rest.
- If no smaller segment could arrive in time either, the server retreats to the lowest quality if
  that would end the stall sooner. Otherwise it carries on.
- Speed is what was acknowledged in about the last second that the link spent carrying pieces. The
  round trip is left out, and the first acknowledgment only times that. Speed is never more than a
  window for each round trip.
- On a link that's seldom busy, speed only goes back about 4 s, in which a gap between
  acknowledgments counts as a second at most.
- After a slow spell, a better segment still waits for room, so a full player first plays as many
  bytes as that has.
- Once everything has been acknowledged, or a piece is on time again, a wait of over a second counts
  as one second at the same speed. So an outage's length doesn't affect how soon quality comes back.
- The next segment starts while less than eight round trips of playing time are on their way, or a
  second if that's more. So within 125 ms, segments of a second or longer go one at a time.
- No segment follows a rise until the rise is completed. And once pieces have been late for 16 round
  trips, or 2 s if that's more, the next waits for the link to clear, so that the trip is timed
  again.
- A link is tight if its speed is at least the last segment's bitrate, and less than a third more.
  Then those eight round trips are 64, and above the lowest quality, the 16 are 128.
- The link isn't left to clear until as much playing time has been completed since a seek, or while
  the buffer is under a segment and two round trips. A low buffer doesn't put it off if the speed is
  below the last segment's bitrate, or the link is tight at the lowest quality.
- A segment is late if it would arrive after the buffer and the segments ahead of it have run out.
  It waits for the pieces in flight, and takes a round trip even if there are none.
- While the buffer is at the mark, a segment under 8 KiB goes in two equal pieces, since only the
  second shows the link's speed. At the best quality, one of 4 KiB or less goes whole.
- A session starts at the lowest quality, even with a pick. After that, with no pick, each segment
  is the best that wouldn't be late and whose bitrate is within the speed, or else the lowest.
- With no pick, only three quarters of the speed is counted to rise, or while the buffer is below
  the mark.
- A pick never overrides the safety mark, a retreat or the room that a quality needs.
- With a pick, each segment or retreat is the best up to the pick that the mark and the room allow,
  and that either has speed to spare and would be chosen with no pick, or is covered by the buffer.
- A segment is covered if, at 31/32 of the speed, it leaves a reserve of two round trips and 250 ms.
  One that isn't a rise, and whose bitrate is within that speed, only has to be in time. Unless
  that's the pick, each segment on its way counts 64 bytes more, for its lines. The second after a
  seek doesn't count, so on a tight link, a pick comes back at the mark.
- Nothing is covered unless the lowest quality could take over. The link has to sustain that, and
  to deliver a segment of it within the time that all but one of a roomful would play, less 250 ms.
- A rise goes by the least that the player can have left. A report or a skip may be as old as the
  last piece that was acknowledged before it, so after a pause or a skip, a rise can come one
  segment later. A millisecond is taken off for the clock's rounding, so exactly the mark isn't
  enough.
- A quality above the lowest is only used if the player's room can hold the safety mark plus two
  segments of it, even if it's picked. If two round trips are longer than the mark, they take its
  place in that sum.
- Between reports, the buffer is taken to run down at normal speed, but no room is freed.
- The server sends as far ahead as the player has room for, up to 1,024 segments with those on
  their way. A skip back can put more than that ahead. Then no segment starts until there's room
  again, but those on their way carry on, and can still be replaced by a retreat.
- A segment whose last piece has been sent is never abandoned. A retreat queues behind the pieces in
  flight, which can be 1 MiB, so a sudden collapse can still cause a stall.
- While a player's socket is full, it's still heard, and only about 32 KiB more is queued for it.
- A seek empties the buffer, even if its position was in there. The whole segment that holds the
  position is sent, and has a second, less a round trip, before it counts as late.
- A stall lasts from a report of 0 until the next completed segment, seek, skip or the session's
  end. Waiting for the first segment, at the start or after a seek, isn't one.
- `stalled` changes only `stalled_ms`, whether up or down. A total that's refused changes nothing.
- A switch is a completed segment whose quality differs from the completed one before it, even
  across a seek.
- A segment that was played at all counts as played in full, and once. Only reports show what was
  played, so landing in a segment by a skip doesn't play it. Every other byte of a segment that was
  sent is wasted, whether by a retreat, a seek, a skip or the session's end.
- A skip counts in `seeks`, even if it goes to where the viewer already is.
- Any mistake by the player ends its session, with an account. If its connection is broken, the
  account is only logged, with the reason `lost`.
- A player is idle after 75 s of silence, which leaves 15 s for a report to be delayed.
- After `end`, the server goes on reading until the player hangs up or is idle. It waits at most a
  minute for each piece that was in flight, and one more.
- A shutdown takes 4 s at most, which is an exception to rule 6: a player whose link is too slow to
  clear its pieces by then isn't told its account. That's still logged.
