// What happened in a session.

pub data Account {
  segments: Size = 0,  // completed ones
  switches: Size = 0,  // completed segments whose quality wasn't that of the one before
  retreats: Size = 0,
  seeks: Size = 0,  // including skips
  stalls: Size = 0,
  stalled_ms: Size = 0,
  sent_bytes: Size = 0,  // of segments, without the protocol's own lines

  // A segment's bytes are played once, if any of it was. Landing in it by a skip doesn't play it.
  // Otherwise they're wasted, whether by a retreat, a seek, a skip or the session's end.
  played_bytes: Size = 0,
  wasted_bytes: Size = 0,
}

pub fn Account.summary(self) -> Text {
  "segments={@segments} switches={@switches} retreats={@retreats} seeks={@seeks}"
    + " stalls={@stalls} stalled_ms={@stalled_ms}"
    + " sent={@sent_bytes} played={@played_bytes} wasted={@wasted_bytes}"
}
