# Notes

## Open questions about the spec
- **What shape is the hoop?** It's taken to be a rectangle. For a round hoop, give a rectangle that fits inside it.
- **What if an outline doesn't fit the hoop?** The design is refused. Cropping or shrinking it would spoil the badge without warning.
- **Does the length limit apply to jumps?** It's taken to, since that's the safer reading.

## Rules that must always hold
1. The needle never leaves the hoop.
2. No stitch is longer than the machine's limit.
3. Travel never shows. It lies under stitching that comes later, or else the thread is trimmed and the needle jumps.
4. No loose thread is dragged over the badge: it's trimmed before every jump and color change.
5. Holes stay open.
6. The whole shape is filled, out to its narrowest tips.
7. Where shapes overlap, the one that was given later is on top.
