# Playback that changes quality

A TCP media server for a training site. It picks the quality of each segment of a lesson from the
measured delivery speed and what the viewer has left to play. It abandons a segment that would be
late for a smaller one, handles seeks, and ends each session with an account.

    stet build
    tmp/main --listen 127.0.0.1:9000 --catalog lessons.json

To try it, run this in bash. It plays, seeks and stops, and cuts the long lines short:

    exec 3<>/dev/tcp/127.0.0.1/9000
    for line in 'play intro 3000000' 'ack 4' 'seek 31000' 'ack 8' stop; do
      echo "$line" >&3; sleep 0.1
    done
    cut -c1-110 <&3

There's no sign-in, so anyone who can reach the address can watch.

## The catalog
It's a JSON list like [lessons.json](lessons.json), and is read at the start.

| Field | Meaning |
|-|-|
| `name` | 1 to 64 of `a-z`, `0-9`, `-` and `_` |
| `duration_ms` | The lesson's length, up to 24 hours |
| `segment_ms` | A segment's length, from 100 to 60,000. The last may be shorter |
| `safety_ms` | The safety mark, from 1 to 60,000. It's 4,000 if left out |
| `kbps` | 1 to 16 qualities in rising order, as bitrates of up to 1,000,000 |

A segment's bytes are made up. They're its label, `NAME/KBPS/START;`, over and over.

## The protocol
Each message is a line. Times are in milliseconds and sizes in bytes. A connection has one session.

| The player sends | Meaning |
|-|-|
| `list` | Before a session, asks for a `lesson` line for each lesson, and then `listed` |
| `play NAME CAPACITY [POSITION]` | Starts the session. The player can hold CAPACITY bytes |
| `ack N` | It has every piece up to N. Send it at once, since it's how speed is measured |
| `buffer MS` | It has this much left to play, in the segments that it has acknowledged in full |
| `seek POSITION` | It has emptied its buffer, and wants to play from here |
| `stop` | Ends the session |

| The server sends | Meaning |
|-|-|
| `lesson NAME DURATION SEGMENT SAFETY KBPS,…` | A lesson in the catalog |
| `playing NAME DURATION SEGMENT SAFETY KBPS,…` | The session has started |
| `segment START END KBPS SIZE` | The pieces that follow make up this segment |
| `piece N SIZE` | SIZE bytes follow, 4,096 at most, and then a newline. N counts from 1 all session |
| `retreat START END KBPS SIZE` | Drop the unfinished segment. This smaller one follows in its place |
| `seeked POSITION` | What follows is for this seek |
| `account segments=… switches=… retreats=… seeks=… stalls=… stalled_ms=… sent=… played=… wasted=…` | The session's account, which is logged too |
| `end REASON` | The connection is closing |

A player has to:
- Send `buffer` a few times a second while it plays, since only that frees its room. Send it as soon
  as it runs dry, and just before `seek` or `stop`, for the account to be right. While paused, send
  it at least once a minute.
- Keep a segment until it has played to the segment's end, and then drop it.
- After `seek`, acknowledge but drop all that arrives until the matching `seeked`.
- Read on until `end`, even if a write fails, and then hang up. The account comes after the pieces
  that were already on their way.

REASON is `finished` (it played to the end), `stopped`, `closed` (it closed its sending side),
`idle`, `shutdown` or `full` (the server is). Or it's a mistake: `bad-command`, `unknown-lesson`,
`too-small` (it can't hold a segment at the lowest quality), `bad-position` (not before the lesson's
end), `bad-ack` (a piece that wasn't sent) or `bad-report` (more left than it can have).

[NOTES.md](NOTES.md) has the rules for choosing a quality and for the account.

## What's proved
These are proved of a session (src/session.stet, buffer.stet and policy.stet), for any order of
acknowledgments, reports, seeks and delays. The buffer is the server's picture of it, which comes
from the player's reports, the segments completed and the time that has passed.
- Between seeks, the completed segments cover the timeline from the position asked for, with no gap
  or overlap.
- A segment's pieces are in order and of one quality. A retreat starts again from the first byte.
- Below the safety mark, no segment is started that's better than the last one started or completed.
- The segments that the player hasn't reported playing to their end, plus the one on its way, fit
  its capacity.
- At the measured speed, no more of a late segment is sent if a lower quality would be in time, and
  the replacement is then in time. It's always smaller than what was still to be sent.
- The account's `sent` is the total of the pieces, and equals `played` plus `wasted`.

## What's only tested
- That a lesson gets to its end, and that quality does rise when it can.
- Measuring speed and time, telling which pieces have been acknowledged, and gathering the numbers
  by which a segment is judged late.
- Which bytes count as played and which as wasted, and the account's other numbers.
- The lines and bytes on the wire, the catalog, timeouts and shutdown.

An independent player (test/support/player.stet) checks what it's sent and keeps its own account. It
runs on simulated links with random speeds, lags, pauses and seeks (src/wire.tests), and 300 at once
against the built server (test/run.stet).

Overflow and indexes are checked at run time. A failed check would end just that session, with no
account.
