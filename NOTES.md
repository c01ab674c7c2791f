# Notes

## Open questions
None.

## Rules that must always hold
1. Every point comes back exactly once, in its original order within its class.
2. A rise that's steeper than the slope limit and taller than the step allowance is never ground,
   however many small steps it's seen in.
3. A direction is never clear past an obstacle, or past the last ground that was seen in it. One with
   no returns is unknown.
4. Nothing that's low enough to hit is overhead. Where an obstacle hides the road, that holds even if
   the road climbs at the slope limit.
5. A return with ground farther out, such as a bridge, is overhead exactly when it's more than the
   headroom above all three of the last ground before it, the first ground after it, and the expected
   ground at its range, even behind an obstacle. So with 2.5 m of headroom, after ground that's 0 m
   high at 10 m and 1 m high at 20 m, a bridge at 60 m has to be more than 7.5 m high.
6. Nothing that a beam passed under is ground, if it's more than a step above the expected ground.
7. Open road that no beam passes under is all ground, and clear to its last return.
8. Something that stands still is reported in one place, however the car moved during the sweep.
9. A sweep that's refused is left as it was, and leaves no direction or path clear. One with a time
   more than 1 s from 0 is always refused.
10. A path is never clear past an obstacle, road that wasn't seen, or the farther of two ground returns
    that are too steep, anywhere across its width.
11. Ground that's within the slope limit in every direction is never too steep for a path.
12. Asking about valid paths changes no point, count or direction.
13. Just the returns from inside the body are the car's own, and they block nothing, however the car
    moves. Every other point, direction and path gets the answer that it would without them.

Rules 2 to 7 go by the returns of one wedge, as below, and the car's own are in no wedge. README.md
says what a wedge's returns can't show. It also defines *own*, *covers*, *seen*, *too steep*, *step*,
*short run*, *hidden* and *passes under*.

## Other rules
### Classes
- Along a wedge, returns go by range, and upward where ranges tie.
- The *expected ground* at a return goes by the returns before it. Ground among those is *open* unless
  it's within a short run of an obstacle among them that isn't high. The open ground is expected to
  keep the grade of its last 5 m or more if it was climbing, and otherwise to stay level. If it ends
  within 5 m of the scanner, its climb is spread over 5 m.
- A return is *high* if it's more than the headroom above both the last ground before it and the
  expected ground. Where there's no ground before it, the road under the car stands in.
- A return is overhead if it's high, and more than the headroom above the first ground after it. That
  includes the upper part of a wall. Over a hidden road, it has to meet rule 4 as well.
- Any obstacle can hide the road, including a drop, or a beam that's too low to pass under.
- A return that only rule 6 keeps from being ground is an obstacle, for every other rule too.
- Behind an obstacle, or at the foot of a steep face, a return is ground only if it's at most a step
  above the expected ground. So roofs and platforms aren't ground, and nor is a hill that starts out
  of sight behind an obstacle. Here an obstacle counts if it isn't high, until there's open ground
  beyond it. A face is a steep rise of at most the headroom, to a return within a short run or to the
  first one after that. Returns that are more than the headroom above its foot aren't counted.
- The bottom of a face, up to the step allowance, may be ground.
- A return that's a steep drop from ground before it is an obstacle. So a false return from under the
  road, as off a puddle, blocks its direction.
- Road is an obstacle if a return within a short run beyond it is more than a step lower.

### Directions
- A direction with only overhead returns is unknown.
- If a return within a short run of the first obstacle is more than a step below the ground before
  that stretch, it's taken for a hole, and the clear distance ends at that ground.

### Paths
- The run between two returns on a path is taken to be 9 mm longer than it is. With a slope limit of
  12.5% or more, that makes up for rounding their heights. With less, rule 11 goes by the rounded heights.
- A path that turns straight back covers half a circle beyond that waypoint.
- A path's length and its waypoints' distances from the scanner are worked out from the rounded
  waypoints, and aren't rounded again. So a waypoint at (1000, 0.001) is over 1 km away.

### Refusals
- A refusal names the first problem, in this order: no directions, the scanner, the slope limit, the
  step allowance, the headroom, the motion, the body, the points, the number of answers, and the paths.
- A point that isn't a measurement, such as a NaN or (0, 0, 0), refuses the whole sweep, even if it's
  inside the body. Its index counts the car's own returns too.
- A point that would be corrected to exactly (0, 0, 0) comes back with a z of about 1e-38, so that it
  isn't refused if it's passed again.
