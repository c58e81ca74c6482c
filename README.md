# Playback that changes quality

This is a TCP media server for a training site. It keeps a lesson playing on a link whose speed
changes, at the best quality that the link can carry.

Each lesson is stored at several qualities, and cut into short *segments* of made-up bytes. A
*player* calls in, acknowledges each *piece* of a segment, and reports its *buffer*, which is how
much it has left to play. The server picks each segment's quality from that and the measured speed,
and never raises it while the buffer is below the lesson's *safety mark*. If a segment would be
late, the server abandons it for a smaller one, which is called a *retreat*. The viewer can jump to
another moment or pick a quality, and each session ends with an account of its stalls, switches and
wasted bytes.

To write a player, read from [the protocol](#the-protocol) to [the limits](#limits). After those
come [what's proved](#whats-proved), [what's only tested](#whats-only-tested) and
[the files](#the-files).

## Running it
Build the server, and start it with the sample catalog:

    stet build
    tmp/main --listen 127.0.0.1:9000 --catalog lessons.json

It prints `listening on 127.0.0.1:9000`, logs each session's account, and runs until Ctrl-C.

Here's a very small player. It asks for the lesson `intro` from 34 s on, acknowledges each piece and
prints the server's other lines. Once it has the last segment, it says that it has played them all.
Save it as tmp/player.py, and run `python3 tmp/player.py` in another terminal:

    import socket

    server = socket.create_connection(("127.0.0.1", 9000))
    server.setsockopt(socket.IPPROTO_TCP, socket.TCP_NODELAY, 1)
    server.sendall(b"play intro 5000000 34000\n")
    replies = server.makefile("rb")
    for line in replies:
        words = line.decode().split()
        if words[0] != "piece":
            print(*words)
        if words[0] in ("segment", "retreat"):
            end, missing = int(words[2]), int(words[4])
        elif words[0] == "piece":
            missing -= len(replies.read(int(words[2])))
            replies.readline()
            server.sendall(f"ack {words[1]}\n".encode())
            if end == 45000 and missing == 0:
                server.sendall(b"buffer 0\n")

It prints:

    playing intro 45000 2000 4000 250,800,2400
    segment 34000 36000 250 62500
    segment 36000 38000 250 62500
    segment 38000 40000 250 62500
    segment 40000 42000 2400 600000
    segment 42000 44000 2400 600000
    segment 44000 45000 2400 300000
    account segments=6 switches=1 retreats=0 seeks=0 stalls=0 stalled_ms=0 sent=1687500 played=1687500 wasted=0
    end finished

The session starts at the lowest quality, 250 kbps. After three segments, the buffer is above the
safety mark of 4,000 ms and the link has shown that it's fast, so the rest come at 2,400 kbps.

The site has to control who can reach the server. There's no sign-in, so anyone who can reach the
address can watch, and callers that keep talking can hold every place for as long as they like.

## The catalog
The catalog is a JSON list of lessons like [lessons.json](lessons.json), and is read at the start.

| Field | Meaning |
|-|-|
| `name` | 1 to 64 of `a-z`, `0-9`, `-` and `_` |
| `duration_ms` | The lesson's length, up to 24 hours |
| `segment_ms` | A segment's length, from 100 to 60,000. The last may be shorter |
| `safety_ms` | The safety mark, from 1 to 60,000. It's 4,000 if left out |
| `kbps` | 1 to 16 qualities in rising order, as bitrates of up to 1,000,000 |

A segment's bytes are made up. They're its label, `NAME/KBPS/START;`, over and over.

## The protocol
Each message is a line. Times are in milliseconds and sizes in bytes. A connection has one session.

| The player sends | Meaning |
|-|-|
| `list` | Before a session, asks for a `lesson` line for each lesson, and then `listed` |
| `play NAME CAPACITY [POSITION [KEEP]]` | Starts the session. The player can hold CAPACITY bytes, from 1 to 2^50. KEEP of them, or 0, are for segments behind the viewer |
| `ack N` | It has every piece up to N. Send it at once, since it's how speed is measured |
| `buffer MS` | It has this much left to play, in the segments that it has acknowledged in full |
| `stalled MS` | It has been stalled for this long in all, across seeks and skips too. There's no reply |
| `seek POSITION` | It has emptied its buffer, and wants to play from here |
| `skip POSITION` | It's already playing from here, in a completed segment that it holds. There's no reply |
| `quality KBPS` | The viewer picks this bitrate, one of the lesson's, for new segments. There's no reply |
| `quality auto` | The server chooses again, as it does at the start. There's no reply |
| `stop` | Ends the session |

| The server sends | Meaning |
|-|-|
| `lesson NAME DURATION SEGMENT SAFETY KBPS,…` | A lesson in the catalog |
| `playing NAME DURATION SEGMENT SAFETY KBPS,…` | The session has started |
| `segment START END KBPS SIZE` | The pieces that follow make up this segment |
| `piece N SIZE` | SIZE bytes follow, 4,096 at most, and then a newline. N counts from 1 all session |
| `retreat START END KBPS SIZE` | Drop the unfinished segment. This smaller one follows in its place |
| `seeked POSITION` | What follows is for this seek |
| `account segments=… switches=… retreats=… seeks=… stalls=… stalled_ms=… sent=… played=… wasted=…` | The session's account, which is logged too |
| `end REASON` | The connection is closing |

A segment may be sent before the last is acknowledged, but all of its pieces come before the next
`segment` line. So a `retreat` only ever replaces the unfinished one.

### What a player has to do
- Send `buffer` a few times a second while it plays, since playing frees no room until it's
  reported. Send it as soon as it runs dry, and just before `seek`, `skip` or `stop`, for the
  account to be right. While paused, send it at least once a minute.
- Hold a segment until it's behind, which is once the viewer is at or past its end, by playing or by
  skipping. Drop the oldest of those that are behind, until the rest fit in KEEP and number 1,024 at
  most. A dropped segment doesn't come back.
- After `seek`, acknowledge but drop all that arrives until the matching `seeked`.
- Read on until `end`, even if a write fails, and then hang up. The account comes after the pieces
  that were already on their way.

A player should set TCP_NODELAY on its socket, so that its acknowledgments aren't held back.

It should also send `stalled` just after the `ack`, `seek` or `skip` that ends a stall, and just
before `stop`. Waiting for a first segment, at the start or after a seek, isn't a stall. MS replaces
the server's total so far, and the server counts on from there. If a player never sends it, a stall
is timed from when the server hears of it, so an outage in both directions shows as almost no time.

### How a session ends
REASON says why the connection is closing. Any mistake by the player closes it, and if a session had
begun, the account still comes first.

| REASON | Meaning |
|-|-|
| `finished` | The player has played the lesson to its end |
| `stopped` | It sent `stop` |
| `closed` | It closed its sending side |
| `idle` | It has been silent for 75 s |
| `shutdown` | The server is shutting down |
| `full` | The server has no place for another caller |
| `bad-command` | Its line isn't one that it may send now |
| `unknown-lesson` | The catalog has no lesson with that name |
| `too-small` | CAPACITY less KEEP can't hold a segment at the lowest quality |
| `bad-position` | The position isn't before the lesson's end, or it skipped to what it doesn't hold |
| `bad-ack` | It acknowledged a piece that wasn't sent |
| `bad-report` | It reported more left than it can have. Or its stalled time is more than the session has lasted, less than its own last one, or above 0 before any stall |

### The account
The account goes by what the player has reported. A segment is *completed* once the player has
acknowledged all of it.

| Field | What it counts |
|-|-|
| `segments` | The completed segments |
| `switches` | Those whose quality differs from the completed one before, even across a seek |
| `retreats` | The segments that were abandoned for smaller ones |
| `seeks` | Seeks and skips, even a skip to where the viewer already is |
| `stalls` | The times that the player ran dry before the lesson's end, as shown by a report of 0, apart from waiting for a first segment |
| `stalled_ms` | The time from each of those until the next completed segment, seek, skip or the session's end. A `stalled` line replaces the total so far, whether up or down |
| `sent` | The bytes of all the pieces |
| `played` | The bytes of each segment that was played at all, in full and once. Only reports show what was played, so landing in a segment by a skip doesn't play it |
| `wasted` | The rest of `sent`, whether it was lost to a retreat, a seek, a skip or the session's end |

## How much room?
A player's room is CAPACITY less KEEP, and decides which qualities it gets. Up to a round trip of
600 ms, one rule is enough, with a pick or without. **Allow for the safety mark, three segments, 3 s
and the longest skip forward, at the best quality that you want.** From the `lesson` line, that's:

    (SAFETY + 3 × SEGMENT + 3000 + SKIP) × KBPS / 8 bytes

For `forklift-safety` at 6,000 kbps with skips of 10 s, it makes 33 s, or 24,750,000 bytes. With the
KEEP given below, `play forklift-safety 33750000 0 9000000` allows 10 s each way.

With that room, and a `buffer` line four times a second, a steady link gets the quality that it can
sustain, and a skip from a full buffer costs no stall and no quality. The server's own choice needs
a third more speed than the bitrate, and a pick needs 5% more, on top of the lines. Only 1 MiB is
ever in flight, which is 14 Mbps at 600 ms. After a slow spell, a full player has to play enough to
make room for a better segment.

Less room may do, most of all for a viewer that's nearby. But a quality above the lowest is never
sent without room for two segments of it plus the safety mark, or plus two round trips if that's
more, and a player isn't told of that.

## Skip or seek?
**Skip if the player holds the position,** in a segment that it has acknowledged in full and hasn't
dropped. It plays on at once, all that's on its way carries on, and `buffer` counts from the new
position. A skip forward frees room. A skip back puts kept segments ahead again, so no new one
starts until there's room.

**Seek to anywhere else,** even into a segment that's on its way. A seek empties everything,
including what's kept, wherever it goes. The viewer then waits for the whole of the segment that
holds the position.

Until the server hears of a skip, it goes by the old buffer. So just after a skip forward, it may
start a better segment though the viewer is below the safety mark, or be slow to retreat. Once it
has heard, it retreats from a segment that would be late, if enough of it is still unsent.

**To choose KEEP,** round the longest step back up to whole segments, and take their size at the
best quality. For 10 s of `forklift-safety`, that's three segments of 3,000,000 bytes. With a KEEP
of 0, a player can still skip forward, or back within the segment that's playing. Add KEEP on top of
[the room](#how-much-room) that the player needs ahead.

## Picking a quality
A player may send `quality` at any time in a session. Before `play`, or with a KBPS that the lesson
doesn't have, it's a `bad-command`. A pick lasts until the next `quality` line, across seeks and
skips. The line counts as nothing in the account, where `switches` still goes by completed segments.

**Once the server has heard a pick, it starts nothing better,** even in a retreat. New segments come
at the pick, with no need for speed to spare. But they can be lower, so show the viewer the KBPS of
each `segment` or `retreat` line. The server sends the best quality up to the pick that these allow:
- **The safety mark.** Quality doesn't rise below it. So a session starts at the lowest quality, and
  a better pick waits until the buffer is at the mark.
- **Arriving in time.** A segment that would be late gives way to a smaller one. That includes the
  first after a seek, which has a second.
- **A reserve.** With less than a third of its bitrate to spare, a quality waits until the buffer
  covers it with two round trips and a quarter of a second in hand, and waits again after a seek. A
  link that's 5% faster than the pick needs then keeps it. A pick above the link's speed is sent
  whenever the buffer has that reserve, so quality will alternate, and there will be little to skip
  into or to ride out an outage with.
- **Room.** A pick needs [the same room](#how-much-room) as any quality. With less, it's accepted
  but may never be sent, so leave it off the menu. The lowest is always available.

**A pick doesn't show at once.** What the player holds and all that's on its way carries on,
including the unfinished segment, so the viewer plays through that first. To see a lower pick
sooner, a player can `seek` to where it is, which wastes what it holds. That may not help with a
better pick, which then waits for the mark. The server still fills the player's room, so to save
data on a short viewing, give a smaller CAPACITY too.

## Limits
- **With less than [the room given above](#how-much-room), avoiding stalls comes before a pick.**
  The viewer may get a lower quality than it picked.
- **A pick gives no more stalls than no pick, but only in some viewings.** That covers playing, and
  seeks to a segment's start, by a player that reports four times a second and has at least a second
  of room. It doesn't cover skips or other seeks.
- **Speed counts only the pieces, and not the lines around them.** So the promises about keeping a
  pick, its stalls and the quality that a link can sustain are for segments of 1 KB or more.
- **A player should set TCP_NODELAY,** or a distant viewer can lose quality.
- **Rare reports during a pause can cost some of a pick,** since the server takes the buffer to be
  running down between them.
- **A seek to near a segment's end can stall briefly,** even on a good link.
- **A log that isn't read loses accounts,** though each player still gets its own. SIGHUP ends the
  server at once, with no accounts at all.

## What's proved
In short, it's proved that:
- Between seeks, the completed segments cover the timeline with no gap or overlap.
- Quality changes only at a segment's boundary. It never rises while a viewer that plays at normal
  speed has less than the safety mark left.
- A player is never sent more than it can hold.
- Once the server has heard a pick, it starts nothing better.
- An unfinished segment that's forecast to be late gives way, if a smaller one would be in time.
- Every byte that's sent is counted once in the account, as played or wasted.

**Nothing proves that a viewer won't stall,** or that a viewer on a good link ever gets more than
the lowest quality. Those are [only tested](#whats-only-tested), and so are the measuring of speed
and the lines on the wire. The rest of this section gives the finer points.

The proofs are about a session, and hold for any order of acknowledgments, reports, seeks, skips,
picks and delays. They start from the parsed commands and the milliseconds between them, and stop at
the decision of what to send. A session isn't asked for one while its socket is full, or during a
shutdown.

"Late" and "in time" are the server's forecasts. They go by the measured speed and round trip, all
that's on its way, and the server's picture of the buffer. That picture is what was left at the last
report or skip, plus the segments completed since, less the time since. A distant player has less
than that, by the time that its lines take to arrive.

**Segments**
- A segment is completed just when the player acknowledges the piece that holds its last byte.
- Between seeks, the completed segments cover the timeline from the position asked for, with no gap
  or overlap. Those on their way follow on in the same way.
- A segment's pieces are in order and of one quality. A retreat starts again from the first byte.
- The segments that the player keeps and has ahead, going by its lines so far, plus all those on
  their way, fit its capacity. Pieces from before a seek don't count, since the player drops them.
- A segment only starts if it fits in CAPACITY less KEEP, with those that are ahead or on their way.

**Skips**
- The server takes the player to hold every segment that's completed since its last seek, less the
  oldest of those behind it. It drops just as many as it takes for the rest to fit in KEEP and
  number 1,024 at most, and none comes back.
- A skip is accepted just when its position is in one of those. All that's completed from there on
  is then left to play, and any stall is over.
- A skip changes neither what's on its way nor where the next segment starts, so it never causes a
  completed segment to be sent again.

**Picks**
- A session starts with no pick. One is accepted just when the lesson has that bitrate, and only
  another `quality` line changes it.
- From when the server hears a pick until it's changed, no segment or retreat is started that's
  better than it.
- A `quality` line changes nothing but the pick: not what's held or on its way, where the next
  segment starts, or the account.
- Above the lowest quality, a segment or retreat that outruns the speed, or that's a rise with less
  than a third to spare, is forecast to leave two round trips and 250 ms. Its link is at least as
  fast as the lowest quality.
- A new segment is at least as good as each quality up to the pick, apart from any that:
  - would be a rise while the server can't be sure that the buffer is at the mark,
  - lacks [the least room](#how-much-room) that a quality needs, or
  - can't be sustained and delivered in time at three quarters of the speed, and isn't covered by
    the buffer as NOTES.md defines that. Below the pick, this counts only those that leave the
    reserve.

  That isn't proved of a retreat. How far one drops is only tested.

**The safety mark**
- While the viewer really has less than the mark left, no segment is started that's better than the
  last one started, the last one completed, or any that's on its way. Only completed segments count
  as left. That holds however long lines and pieces take to arrive.
- It assumes that the viewer never plays faster than normal, starts a segment only once it has all
  of it, and never acknowledges or reports more than it has (src/viewer.stet). A viewer that has
  sent a seek or a skip is judged by its old buffer until the server hears of it. After a seek, it
  drops what's sent meanwhile.

**Retreats**
- If the unfinished segment would be late and a lower quality wouldn't, the next thing sent is a
  retreat that's in time. Once a segment's last piece has been sent, it's too late to retreat.
- A segment that's in time isn't abandoned, and a replacement is always smaller than what was still
  to be sent.

**Progress**
- While less than 16 KiB and 1,024 pieces are unacknowledged, a session only holds back between
  segments, and only for one of these reasons:
  - The lesson has all been sent.
  - The next segment has no room. It may wait for room for a better segment when the lowest would
    fit, but only while the better one would be in time, and isn't above a pick.
  - Earlier segments are on their way, and one of the three waits under Pacing in NOTES.md applies.
    Judging that pieces are late is only tested.
- Before the lesson's end, it never holds back from a player that has acknowledged and played
  everything.
- With no pick, once the buffer is surely at the mark, each new segment is at least as good as any
  quality that three quarters of the speed would sustain and deliver in time, and of which the
  player's room can hold two segments plus the mark, or plus two round trips if that's more.
- A session refuses only what's listed above as `too-small`, `bad-position`, `bad-ack` or
  `bad-report`, and a pick that the lesson doesn't have.

**The account**
- Each field counts just what [its table](#the-account) says, across seeks too.
- A `stalled` total that's accepted replaces `stalled_ms` so far, and changes nothing else. One
  that's refused changes nothing.

One thing is proved of the connection: it only decides on more to send if its latest check found
that the server wasn't shutting down.

## What's only tested
Tests, and no proof, show that:
- A whole viewing gets to its end, rides out a collapse, and gets its quality back after an
  outage or a slow spell, whatever the size of its segments.
- On a steady link with speed to spare, a viewer up to 600 ms away starts promptly, doesn't
  keep stalling, and gets the best quality, whatever the segments' length. NOTES.md gives the
  limits on room and bitrate.
- With the room and KEEP given above, such a viewer gets the quality that its link can sustain,
  with a pick or without, and skips of up to 10 s from a full buffer cost no stall and no quality.
- A pick is kept on a steady link with 5% to spare, up to 600 ms away.
- On a steady link of any speed, up to 600 ms away, a pick gives no more stalls than no pick.

The tests of the last three have a player that reports four times a second, and
[the limits](#limits) say where they stop. These jobs are only tested too:
- Measuring the speed and the round trip, and how far the window opens beyond 16 KiB.
- Choosing when quality drops between segments, retreating when nothing can be in time, and not
  putting off a rise for long through doubt about the buffer.
- The connection (src/talk.stet): keeping the session's clock, sending what it decides, hearing the
  player while the socket is full, and getting the account to the player however the session ends.
  That includes a link that has collapsed, except in a shutdown.
- The lines and bytes on the wire, the catalog, timeouts and shutdown.

An independent player checks what it's sent and keeps its own account. It runs on simulated links
with random speeds, outages, pauses, seeks, skips, picks and lags each way, where each rise is
checked against its real buffer. It also runs 300 at once against the built server.

## What's checked at run time
Overflow and indexes are checked as the server runs. A failed check would end just that session,
with no account.

## The files
To check a change, run `stet prove --thorough`, and then `stet test --thorough --scripts`.
[NOTES.md](NOTES.md) has the rules that must always hold, and the details of choosing a quality.

| File | What it has |
|-|-|
| src/main.stet | The options, and starting the server |
| src/catalog.stet, src/lesson.stet | The lessons and their segments |
| src/talk.stet | One connection, with its socket and its clock |
| src/wire.stet | The protocol's lines |
| src/session.stet | A session's state, and the player's commands |
| src/sending.stet | What a session sends next, and what's promised about that |
| src/pacing.stet | When a segment has to wait for those that are on their way |
| src/policy.stet | Which quality to send, and when to retreat |
| src/buffer.stet | The server's picture of what the player holds |
| src/link.stet, src/meter.stet | The pieces in flight, the round trip and the speed |
| src/account.stet | The account |
| src/terms.stet | The terms that a session's claims are stated in |
| src/viewer.stet | The proof that the safety mark holds for a real viewer |
| `src/*.tests` | Each module's tests. Those in main.tests run the whole server on a simulated network |
| src/viewings/ | Tests of whole viewings by subject, and the simulated link that they run on |
| test/support/player.stet | The independent player |
| test/run.stet | A script that runs the built server on real sockets |
| proofs/ | Proofs that `stet prove` has saved, to find them again sooner |
