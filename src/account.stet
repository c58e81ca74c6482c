// What happened in a session.

pub data Account {
  segments: Size = 0,  // completed ones
  switches: Size = 0,  // completed segments whose quality wasn't that of the one before
  retreats: Size = 0,
  seeks: Size = 0,
  stalls: Size = 0,
  stalled_ms: Size = 0,
  sent_bytes: Size = 0,    // of segments, without the protocol's own lines
  played_bytes: Size = 0,  // of the segments that were played, even in part
  wasted_bytes: Size = 0,  // of those that were abandoned, or dropped unplayed by a seek or the end
}

pub fn Account.summary(self) -> Text {
  "segments={@segments} switches={@switches} retreats={@retreats} seeks={@seeks}"
    + " stalls={@stalls} stalled_ms={@stalled_ms}"
    + " sent={@sent_bytes} played={@played_bytes} wasted={@wasted_bytes}"
}
