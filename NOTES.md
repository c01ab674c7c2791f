# Notes

## Open questions
None.

## Rules that must always hold
1. Every point comes back exactly once, in its original order within its class.
2. A rise that's steeper than the slope limit and taller than the step allowance is never ground,
   however many small steps it's seen in.
3. A direction with no returns is unknown, and never clear.
4. A direction is never called clear past an obstacle, or past the last ground that was seen in it.
5. Nothing that's low enough to hit is called overhead.
6. Something that stands still is reported in one place, however the car moved during the sweep.
7. A sweep that's refused is left as it was, and leaves no direction or path clear.
8. Where an obstacle hides the road, nothing is overhead unless the car could pass under it even if
   that road climbed at the slope limit.
9. A return with ground farther out in its wedge, such as a bridge, is overhead exactly when it's more
   than the headroom above all three of the last ground before it, the first ground after it, and
   the expected ground at its range. That holds behind an obstacle too. A climb is expected to go
   on, even if the road beyond is lower. So with 2.5 m of headroom, after ground that's 0 m high at
   10 m and 1 m high at 20 m, a bridge at 60 m has to be more than 7.5 m high.
10. Nothing that a beam passed under is ground, if it's more than a step above the expected ground.
11. Open road that no beam passes under is all ground, and clear to its last return.
12. A path is never clear past an obstacle, or past road that wasn't seen, anywhere across its width.
13. Asking about valid paths changes no point, count or direction.
14. The car's own body never blocks a direction or a path, however the car moves. Every other point,
    direction and path gets the answer that it would without the car's own returns.
15. Nothing outside the body is taken for the car.
16. A sweep with a time more than 1 s from 0 is refused, and leaves nothing clear.
17. A path is never clear past the farther of two ground returns that are too steep.
18. Ground that's within the slope limit in every direction is never too steep for a path.

Rules 2 to 5 and 9 to 11 go by the returns of one wedge, as below, and the car's own are in no wedge.
README.md says what a wedge's returns can't show. It also says which returns are the car's *own*, what
a path *covers*, which places are *seen*, and which returns are *too steep*.

## Other rules
README.md says what a *short run* is, when the road is *hidden*, and when a beam *passes under*.
- A rise is judged by the returns, and not by the real surface. So a far or low object that only one
  beam hits is accepted as a gentle change of slope, unless a beam passes under it.
- A return that only rule 10 keeps from being ground is an obstacle, for every other rule too.
- Points come back corrected, each with its time and id. A caller that logs raw points does so first.
- A point that would be corrected to exactly (0, 0, 0) comes back with a z of about 1e-38, so that it
  isn't refused if it's passed again.
- The body moves with the car, so a return is the car's own by where it was measured, before it's
  corrected. It still comes back corrected, as rule 6 needs if it's really from something else.
- A point that isn't a measurement, such as a NaN or (0, 0, 0), refuses the whole sweep, even if it's
  inside the body. Its index counts the car's own returns too.
- A steep drop is an obstacle. So a false return from under the road, as off a puddle, blocks its
  direction too.
- Along a wedge, returns go by range, and upward where ranges tie. Two at the same range and height
  have the same class.
- A return is *high* if it's more than the headroom above both the last ground before it and the
  expected ground. Where there's no ground before it, the road under the car stands in.
- The *expected ground* at a return goes by the returns before it. Ground among those is *open* unless
  it's within a short run of an obstacle among them that isn't high. The open ground is expected to
  keep the grade of its last 5 m or more if it was climbing, and otherwise to stay level. If it ends
  within 5 m of the scanner, its climb is spread over 5 m.
- Behind an obstacle, or at the foot of a steep face, a return is ground only if it's at most a step
  above the expected ground. So roofs and platforms aren't ground, and nor is a hill that starts out
  of sight behind an obstacle. Here an obstacle counts if it isn't high, until there's open ground
  beyond it. A face is a steep rise of at most the headroom, to a return within a short run or to the
  first one after that. Returns that are more than the headroom above its foot aren't counted.
- The bottom of a face, up to the step allowance, may be ground.
- Road is an obstacle if a return within a short run beyond it is more than a step lower.
- A return is overhead if it's high, and more than the headroom above the first ground after it. That
  includes the upper part of a wall. Over a hidden road, it has to meet rule 8 as well.
- Any obstacle can hide the road, including a drop, or a beam that's too low to pass under.
- A direction with only overhead returns is unknown.
- If a return within a short run of the first obstacle is more than a step below the ground before
  that stretch, it's taken for a hole, and the clear distance ends at that ground.
- A point's wedge and distance are from where the scanner is at time 0. The order of the points makes
  no difference to their classes.
- Lengths, including the scanner's height, are rounded to millimeters, and the slope limit to
  millionths. Lengths that are then over 1,000 km and a slope limit over 1,000 are refused, so that
  the arithmetic on them is exact.
- The run between two returns on a path is taken to be 9 mm longer than it is. With a slope limit of
  12.5% or more, that makes up for rounding their heights. With less, rule 18 goes by the rounded heights.
- A path that turns straight back covers half a circle beyond that waypoint.
- A path's length and its waypoints' distances from the scanner are worked out from the rounded
  waypoints, and aren't rounded again. So a waypoint at (1000, 0.001) is over 1 km away.
- There has to be one answer for each path, or the sweep is refused. That's checked after the sweep's
  own problems, and before the paths.
