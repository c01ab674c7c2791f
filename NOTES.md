# Notes

## Open questions
- **Should the points come back corrected?** They do, since a tracker wants them all as of one
  instant. Each keeps its time and id. A caller that logs raw points has to do that first.
- **What about a point that isn't a measurement,** such as the NaN or (0, 0, 0) that some drivers
  write for a beam with no return? It fits none of the three classes, and skipping it could hide an
  obstacle, so the sweep is refused. The caller leaves such beams out.
- **Is a steep drop an obstacle?** The spec only speaks of rises. A ditch is no safer than a wall,
  so it is one. The price is that a false return from under the road, as off a puddle, blocks its
  direction too.

## Rules that must always hold
1. Every point comes back exactly once, in its original order within its class.
2. A rise that's steeper than the slope limit and taller than the step allowance is never ground,
   however many small steps it's seen in.
3. A direction with no returns is unknown, and never clear.
4. A direction is never called clear past an obstacle, or past the last ground that was seen in it.
5. Nothing that's low enough to hit is called overhead.
6. Something that stands still is reported in one place, however the car moved during the sweep.
7. A sweep that's refused is left as it was, and leaves no direction clear.
