# roadsplit

This is a library for C++ programs that need to know where a car can drive. It splits one sweep of a
spinning laser scanner into **ground**, **obstacles** and **overhead** structures. One call corrects
the points for the car's motion, divides them into wedges around the scanner, follows the ground
outward in each, and says how far each direction is clear. A second call also says how far the car's
own paths are clear.

**`clear` is no proof that the road is empty,** so read "What one sweep can't show" before you rely on it.

## Splitting a sweep

Put this in example.cpp, in this folder:

```cpp
#include <cstdio>
#include <vector>

#include "roadsplit.h"

int main() {
  const roadsplit_Settings car = {
      .scanner = {1.2, 0, 1.8}, .slope_limit = 0.15, .step_allowance = 0.15, .headroom = 2.5,
      .body = {}};
  const roadsplit_Motion motion = {.velocity = {20, 0, 0}, .turn_rate = {0, 0, 0}};
  std::vector<roadsplit_Point> points = {
      {.x = 13, .y = 0, .z = -0.8f, .time = -0.05f, .id = 0},  // a box
      {.x = 9, .y = 0, .z = 3.0f, .time = -0.05f, .id = 1},    // a sign
      {.x = 11, .y = 0, .z = -1.8f, .time = -0.05f, .id = 2},  // the road
  };
  std::vector<roadsplit_Direction> directions(360);

  const auto result = roadsplit_split(&car, &motion, {points.data(), points.size()},
                                      {directions.data(), directions.size()});
  if (result.kind != roadsplit_CountsOrProblem_ok) return 1;  // result.failed says why.

  std::printf("first obstacle: point %u, clear ahead: %.1f m\n", points[result.ok.ground].id,
              directions[0].clear_distance);
}
```

Then build the library and run it:

```sh
stet release roadsplit.stet --lib c -o out
c++ -std=c++20 -O2 -fvisibility=hidden -Iout example.cpp out/libroadsplit.a -pthread -o out/example
out/example
```

It prints `first obstacle: point 0, clear ahead: 10.0 m`. out/roadsplit.h describes every field, and
hosts/cpp/replay.cpp is a larger caller that replays a simulated drive. The figures on this page are
for the settings and the 360 directions above, and for the tests' scanner, which has 64 beams.

- **Points** are in meters from the scanner, along the car's axes, with x forward, y left and z up.
  Leave out beams that had no return. The call overwrites the array with the corrected points, so log
  the raw ones first. Ground comes first, then obstacles, then overhead, then the car's own.
- **Times** are in seconds from *time 0*, an instant of your choice such as the sweep's end. Points,
  wedges and distances all come back as from the scanner at that instant. It has to be within 1 s of
  every point, even if the car is parked or the return is its own, so subtract it from a log's times.
- **The slope limit and the step allowance,** or *step*, say what can be ground. A rise or a drop is
  *steep* if it exceeds both. A *short run* is the step divided by the slope limit, which is 1 m here.
- **The headroom** is the room that the car needs above the ground. **Add the beams' spacing** at the
  range that matters, or a bridge that's too low can be clear. At 24 m the beams are 27 cm apart, and
  miss the lowest 20 cm of a lintel that's 2.3 m up. It's overhead with 2.5 m, and blocks with 2.77 m.
- **Directions** set the number of wedges. The first is centered straight ahead, and they go round to
  the left. Each is `unknown`, `clear` or `blocked`. Its `clear_distance` reaches the last ground before
  any obstacle, or is 0 if there's none, and a blocked one also has an `obstacle_distance`. **Pass the
  array zeroed, or as a call left it,** since an uninitialized one can abort your program.
- **Rounding** takes ranges, heights, and the lengths in settings and paths to the nearest millimeter,
  and the slope limit to the nearest millionth.
- **Calls** keep no state, so threads can make them at once. 200,000 points take about 22 ms on one
  2.1 GHz core. A call borrows about 90 bytes a point from malloc, or up to 150 if they're all in one
  wedge, and 50 to 100 a direction. It aborts if it can't.

**A call can't tell that points were corrected, and corrects them again.** At 20 m/s, that can move a
post from 19.5 m to 20.5 m. To ask again and get the same answers, pass a copy of the raw sweep. Or pass
the corrected points without the last `result.ok.own` of them, with no motion and no body. The body has
to go, since the correction can move returns into it or out of it.

## The car's own body

A scanner on the roof sees the hood and the trunk, which are obstacles unless the settings give a
body. That's a box along the car's axes, in meters from the car's origin, like the scanner's position.
To give one, end the example's settings with this line:

```cpp
      .body = {.is_some = true, .value = {.lowest = {-1, -0.9, 0.2}, .highest = {3.7, 0.9, 1.5}}}};
```

A return is the car's *own* if it was inside the box or on a face when it was measured, once the box and
its place from the origin are rounded. It's corrected like the rest, but it's in no wedge and blocks
nothing. For no body, write `.body = {}`, since `-Wextra` warns if you leave it out. Zero the settings
first if you fill them in one by one.

- **Anything inside the box is taken for the car,** even a person who leans over the hood, or the road
  if the box reaches it. So it should fit closely. But it has to take in the mirrors and the scanner's
  noise, since a return that's a millimeter outside can block the way.
- **The scanner can't see what the body hides,** such as a child crouched by the bumper. A direction is
  clear across that road, and so is a path whose longest gap reaches the first return. Parked, with a
  hood 1 m high, a gap of 5 m sees nothing, and 6 m is enough.

## Asking about paths

`roadsplit_split_with_paths` does all that `roadsplit_split` does, and also answers any number of
paths. Pass one answer for each, initialized like the directions. Use this in place of the call above:

```cpp
  // From the bumper, straight on and then to the left.
  const roadsplit_Waypoint waypoints[] = {{2.5, 0}, {15, 0}, {25, 4}};
  const roadsplit_Path path = {.waypoints = {waypoints, 3}, .width = 2, .longest_gap = 5};
  roadsplit_PathAnswer answer = {};

  const auto result = roadsplit_split_with_paths(
      &car, &motion, {points.data(), points.size()}, {directions.data(), directions.size()},
      {&path, 1}, {&answer, 1});

  // This prints "clear for 0.0 m, box at 9.5 m", since one return doesn't show the road.
  if (answer.verdict == roadsplit_Verdict_blocked) {
    std::printf("clear for %.1f m, box at %.1f m\n", answer.clear_distance,
                answer.obstacle_distance.value);
  }
```

| Verdict | When it's given | How far `clear_distance` reaches |
|-|-|-|
| `blocked` | The path covers an obstacle, seen or not. `obstacle_distance` is the first one's. | To that, or to the first place that isn't seen, if that's sooner |
| `clear` | It covers no obstacle, and all that it covers is seen. | To its end |
| `unknown` | Neither of those holds. | To the first place that isn't seen, however thin a sliver |

Waypoints are from the scanner at time 0, and may lead any way. One that repeats the one before, once
rounded, is skipped. A path *covers* a rectangle of its width along each leg, and a slice of a circle
outside each bend, edges included. Its ends are square. A place's *distance along* is from the first
waypoint to the spot abreast of it, or to the bend's waypoint. If it's covered twice, the least counts.
Distances along are right to a centimeter, and an answer may be that of a path up to 2 mm larger all
round, but never smaller.

A place is *seen* if it's within its wedge's clear distance. But where successive ground returns of a
wedge differ in range by more than the path's *longest gap*, nothing beyond the nearer is seen. Range 0
counts as the first ground return.

Two ground returns that a path covers, seen or not, are *too steep* if the rise between them is steep.
Their *run* is the difference between their distances along, plus the path's width. The farther one
then counts as an obstacle, for that path alone.

- **Start a path at the bumper,** or at the back one to reverse. One that starts at the scanner also
  covers the wedges to each side, so a blind spot or an obstacle beside the car can leave it unknown.
- **Choose the gap** as the longest stretch that you'd drive onto with no return from it. A trench or a
  child can hide in one, so a shorter gap is safer, but it ends the path sooner. It has to reach the
  first return, which is 3.9 m out plus what the car drives in a sweep. Parked on level road, a gap of
  3 m sees nothing, 5 m sees 28 m from the bumper, 10 m sees 35 m, and 20 m sees 46 m.
- **Something close beside a path can make it unknown,** if they share a wedge. A person 20 m ahead and
  20 cm from its edge does that with 360 directions, but not with 720. Keep to fewer directions than
  the scanner has columns, since a wedge with no returns isn't seen.
- **Twenty paths** of 50 waypoints add up to about 40% to the time for 200,000 points on level road,
  about 50% in a narrow lane, and 20 to 80% on hills. On a hill they about double it if each is 20 m
  wide or covers every return, and take 2.3 times as long if each circles beside the car. Paths borrow
  about 60 bytes more a direction, up to 300 a waypoint, and up to about 100 for each point near them.

## Which sweeps are refused

A sweep is accepted if all of these hold, and otherwise the call names the first problem.

- There's at least one direction, and the motion is finite.
- The scanner is at a finite position, above the road by at most 1,000 km.
- The slope limit is from 0 to 1,000.
- The step is 0 or more, and the headroom is from 2 mm more than that to 1,000 km.
- Any body is at least 2 mm each way, with each number within 30 m of 0.
- Every point has a time from -1 to 1 s, isn't at (0, 0, 0), and is within 1,000 km in range and in
  height once it's corrected.
- There's one answer for each path. Once it's rounded, each path has two waypoints or more, and a width
  and a gap above 0. Those two, its length and each waypoint's range are at most 1 km.

Rounding makes two exceptions. A number may be past its limit by at most the unit that it's rounded
to. And either 2 mm may be less, so long as the rounded headroom is more than the rounded step, and
the body's rounded lowest is below its highest.

## What one sweep can't show

These limits apply to paths too, which go by the classes and the clear distances.

### Things between the beams
Slopes are measured between returns, and the road between two ground returns, or before the first, is
taken to be there and empty. So **an object that only one beam hits can be ground,** unless a beam
*passes under* it. That's when the line from the scanner at time 0 to a farther return of its wedge is
more than a step below it. These distances were measured on level road at 20 m/s. Parked,
each is about a meter more.

| What's ahead | First missed at | Its direction is then clear |
|-|-|-|
| A car 1.4 m high, with up to 30 cm under it | 72 m, and up to 91 m | up to the car, which is ground |
| A platform 20 cm high | 14 m | across its top, which is ground |
| A platform 30 cm high | 22 m | across its top, which is ground |
| A boom 20 cm thick and 1 m up | 23 m | through it, where no beam hits it |
| A trench 1 m wide | 6 m | across it |
| A trench 2 m wide | 11 m | across it |

- **A sheer drop can be ground,** since its edge's shadow makes it gentle between returns. A path is
  clear over one of 0.5 m at 10 m.
- A far wall whose beams are more than the headroom apart can leave its direction `clear`, up to the wall.
- Noise can put a far vehicle's obstacle distance some meters beyond its back. For a pickup at 43 m,
  2 cm in the range of its cab decides between 43 m and 46 m.

### Slopes and banks
- **Slopes go by the car's own axes, and not by level.** A 16% ramp blocks a level car, and is clear
  with its nose 2 degrees up.
- **A direction can be clear up a steep bank** that it crosses at a slant, since classes never compare
  one wedge with the next. A 30% bank can have ground points 9 m up it.
- **A path can be clear some meters onto a steep bank,** or along one that it meets at a shallow angle.
  One that's 2 m wide can be clear for 2 m straight up a 30% bank, and farther where returns are sparse.
- A wedge is taken to be level from side to side, so wide ones make obstacles of a hill that they cross
  at a slant. An open 10% hill needs about 180 directions, and a 14% one blocks a few even of 360.

### Hills that look like bridges
The road under a return is *hidden* if no ground in its wedge is farther out, and the return is more
than a short run beyond the wedge's nearest obstacle. That road is taken to climb at the slope limit,
from the wedge's last ground, or from under the car if there's none.

- A real bridge behind an obstacle may be called an obstacle, if no road is seen beyond it.
- Where no obstacle comes first, a hill that starts beyond the last ground can pass for overhead, and
  so can whatever stands on it.
- On a climb, something that's low enough to hit can pass for overhead within a short run of the
  nearest obstacle, whether it's a bridge or a part of that obstacle.

### Road that doesn't go on as expected
The *expected ground* is the road going on as it was, which NOTES.md defines exactly.

- A bridge after a climb has to clear that climb going on, even if the road beyond it is lower. If it
  doesn't, it's an obstacle, or it may be ground if one beam hits it and none is seen under it.
- After a crest or on a descent, the expected ground is above the road. So the lowest return of a car
  there may be ground. So may something that a beam passes under, and a direction can be clear through it.
- A hill may not be followed behind an obstacle, unless 5 m of it were seen before that. Far out, where
  returns are sparse, that includes hills that start 15 m before the obstacle.
- Every beam counts, even a reflection from under a puddle. That leaves level road before it as ground,
  but can make an obstacle of a climb, and obstacles or overhead of the rest of that hill. So can the
  beam to a far gantry, if it's below a hill's crest.

## What's proved

These rules are proved of both calls, for every sweep. They're about the points once they're corrected,
rounded and put in wedges, and about the classes that those get, which can differ from the real ones.
Only the rules for paths compare one wedge with another.

**Of each wedge's classes:**

- Every point gets the class that core/exact.stet defines, and two at the same range and height get the
  same one.
- No ground is a steep rise above a nearer return, or above one up to a short run beyond it. Nor is
  there a steep rise or drop between two ground points, or from the road under the car to one of them.
- No ground that a beam passes under is more than a step above the expected ground.
- Whatever is overhead is more than the headroom above the last ground before it, the first after it,
  and any hidden road. A point with ground farther out is overhead exactly when it's more than the
  headroom above those first two and the expected ground.
- After ground that's all exactly 0 mm high, a point that a beam passes under is an obstacle if it's
  more than a step and at most the headroom high. A higher one is overhead, even behind an obstacle, if
  there's ground beyond it and the first of that leaves room. With any noise, go by the rules above.
- Open road is all ground, and is clear to its last return. That's a wedge with no steep rise or drop
  between any two returns or from the car, no return more than the headroom above the one before, and
  no beam that passes under a return.

**Of directions:**

- One with no returns is unknown, with a clear distance of 0.
- One is blocked exactly when its wedge has an obstacle, and gives the nearest one's distance. Its clear
  distance is never past that. It reaches the last ground before it, or before a hole beside it. Both
  are right to one part in ten million.

**Of the body:**

- A return that's measured inside the box or on a face is the car's own. One that's more than 1.01 mm
  beyond any face isn't, and with no body none is. This goes by the numbers before they're rounded.
- Every other point, count, direction and path gets the same answer as from a call with no body and
  without the car's own returns, when both calls are accepted.

**Of paths:**

- Asking about them changes no point, count or direction.
- If a leg or a bend covers an obstacle, the path is blocked, and neither of its distances is past that
  obstacle. That's to one part in ten million, with the obstacle rounded to a tenth of a millimeter.
- The same holds for the farther of two ground returns that are too steep, with their run taken 9 mm
  longer, and by the distances along that the legs and bends give them.
- The step that works out how far a wedge is seen never goes past its clear distance, or past the start
  of a gap that's too long.

**Of a whole call:**

- No point is lost or repeated. Each comes back with its id and time, in its original order within its
  group.
- `split` accepts and refuses sweeps as listed above. `split_with_paths` refuses just those, a wrong
  number of answers, and a path that it finds to be bad.
- A refused sweep is untouched, and leaves every direction and path unknown, clear for 0, with no
  obstacle distance.
- No index is out of range, no call runs forever, and no integer overflows. Three things are checked on
  every call instead: that one count of a wedge's returns doesn't overflow, that a finite point has a
  bearing, and that an accepted point has a height.

## What's only tested

- The motion is corrected properly, so something that stands still is reported in one place.
- Each point is put in the right wedge, and the order of the points makes no difference to their classes.
- **A path stops where the road isn't seen,** and is never blocked or cut short without cause. Its legs
  and bends are laid out where the caller asked, and their distances are right to a centimeter.
  tests/path_model.tests compares paths' answers with a slow model.
- Ground that's within the slope limit in every direction is never too steep for a path.
- Either way of asking again gives the first call's answers.
- An overhead return with room under it for all of its wedge changes no other class or distance, unless
  its beam passes under a return.
- A refusal names the right problem, and just the bad paths are refused.
- Rounding rightly decides a return within a millimeter outside the body, and a body within 2 mm of a limit.
- Twenty paths at most double a call's time, in the lanes and on the hills of hosts/cpp/speed.cpp.
- core/exact.stet says what NOTES.md does. core/model.tests is written from the notes, and searches for
  the one answer that they allow.
- The rules suit real streets, as built by tests/streets.tests and ray-cast by hosts/cpp/tests.cpp.

## Working on it

NOTES.md has the rules that must always hold. Start reading at roadsplit.stet, which has the two calls
and their claims, and names the module for each step. To check a change, run `stet prove --thorough`
and then `stet test --thorough --scripts`.
