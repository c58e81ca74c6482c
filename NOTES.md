# Notes

## Open questions
- **What if no smaller segment could arrive in time either?** The spec only says to abandon a large
  one when a smaller one could. Here the server also retreats, to the lowest quality, if that would
  end the stall sooner. Otherwise it carries on.
- **Who sets the safety mark, and how is a player's room measured?** The catalog sets the mark for
  each lesson, in milliseconds. A player gives its room in bytes.
- **When does quality "rise"?** When the server starts the better segment. That one may still
  finish after the buffer has fallen below the mark, as long as it isn't expected to be late.

## Rules that must always hold
1. Between seeks, the segments that I complete cover the lesson from the moment that I asked for,
   with no gap and no overlap.
2. Each segment that I complete is all of one quality, so quality changes only at a boundary.
3. Quality never rises while my buffer is below the safety mark, even by way of a retreat or a seek.
4. I'm never sent more than I can hold, even while I'm paused.
5. If my segment would be late and a smaller one could still arrive in time, I get a smaller one.
   A retreat never makes me wait longer.
6. My session ends with an account, in which every byte that I was sent was either played or wasted.
