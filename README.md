# roadsplit

A library for C++ that splits one sweep of a spinning laser scanner into **ground**, **obstacles**
and **overhead** structures. One call corrects the points for the car's motion, follows the ground
outward in each wedge, regroups the array in place, and says how far each direction is clear. A
second call also says how far the car's own paths are. Given the car's body, both set its **own**
returns aside.

## Using it

Put this in example.cpp:

```cpp
#include <cstdio>
#include <vector>

#include "roadsplit.h"

int main() {
  const roadsplit_Settings car = {
      .scanner = {1.2, 0, 1.8}, .slope_limit = 0.15, .step_allowance = 0.15, .headroom = 2.5,
      .body = {}};
  const roadsplit_Motion motion = {.velocity = {20, 0, 0}, .turn_rate = {0, 0, 0}};
  std::vector<roadsplit_Point> points = {
      {.x = 13, .y = 0, .z = -0.8f, .time = -0.05f, .id = 0},  // a box
      {.x = 9, .y = 0, .z = 3.0f, .time = -0.05f, .id = 1},    // a sign
      {.x = 11, .y = 0, .z = -1.8f, .time = -0.05f, .id = 2},  // the road
  };
  std::vector<roadsplit_Direction> directions(360);

  const auto result = roadsplit_split(&car, &motion, {points.data(), points.size()},
                                      {directions.data(), directions.size()});
  if (result.kind != roadsplit_CountsOrProblem_ok) return 1;  // result.failed says why.

  // This prints "first obstacle: point 0, clear ahead: 10.0 m".
  std::printf("first obstacle: point %u, clear ahead: %.1f m\n", points[result.ok.ground].id,
              directions[0].clear_distance);
}
```

```sh
stet release roadsplit.stet --lib c -o out
c++ -std=c++20 -O2 -fvisibility=hidden -Iout example.cpp out/libroadsplit.a -pthread -o out/example
out/example
```

Build hosts/cpp/replay.cpp the same way for a caller that replays a simulated drive.
out/roadsplit.h describes every field and failure.

- **Points** are in meters from the scanner, with x forward, y left and z up. They come back
  corrected to time 0, which is an instant of your choice, such as the sweep's end. Ground comes
  first, then obstacles, then overhead, then the car's own. Leave out beams that had no return.
  **Both calls take points as they were measured,** so see "Asking again" before you reuse an array.
- **Times** are in seconds, and **time 0 has to be within 1 s of every point's.** So subtract it from
  a log's own times. A time that's more than 1 s from 0 refuses the sweep with `bad_point`, even if
  the car is parked or the return is its own.
- **The headroom** is the room that the car needs above the ground. **Add the beams' spacing** at the
  range that matters, since they can miss a bridge's lowest part. For the tests' 64 beams, that's
  27 cm at 24 m.
- **Directions** set the number of wedges. The first is centered straight ahead, and they go round to
  the left. Each is `unknown`, `clear` or `blocked`. Its `clear_distance` reaches the last ground
  that was seen before any obstacle, and is 0 if there was none. A blocked one also has an
  `obstacle_distance`. **Pass the array zeroed, or as a call left it.** An uninitialized one can
  abort your program.
- **Calls** keep no state, so threads can make them at once. A sweep of 200,000 points takes about
  22 ms on one 2.1 GHz core. A call borrows about 90 bytes a point from malloc, or up to 150 if they're
  all in one wedge, and 50 to 100 a direction. It aborts if it can't.

## The car's own body

A scanner on the roof sees the hood and the trunk, which are obstacles unless the settings give a
body. That's a box along the car's axes, in meters from the car's origin, like the scanner's position:

```cpp
  const roadsplit_Settings car = {
      .scanner = {1.2, 0, 1.8}, .slope_limit = 0.15, .step_allowance = 0.15, .headroom = 2.5,
      .body = {.is_some = true, .value = {.lowest = {-1, -0.9, 0.2}, .highest = {3.7, 0.9, 1.5}}}};
```

A return that was inside the box when it was measured is the car's *own*, however the car moves. The
faces count as inside, once the box and the return's place from the origin are rounded to the
millimeter. These returns come back last, corrected like the rest, and `result.ok.own` counts them.
Every other point, direction and path gets the answer that it would if the sweep didn't have them.

- **Anything inside the box is taken for the car,** even a person who leans over the hood, or the road
  if the box reaches down to it. So it should fit closely. But it has to take in the mirrors and the
  scanner's noise, since a return that's a millimeter outside can block the way.
- **The scanner still can't see what the body hides,** such as a child crouched by the bumper. A
  direction is clear across that road, like any before its first return. So is a path, if its longest
  gap reaches that return. With the tests' scanner parked and a hood 1 m high, a gap of 5 m sees
  nothing, and 6 m is enough.
- **A bad body** refuses the sweep with `bad_body`, which is checked after the other settings and the
  motion, and before the points. A body is bad if a number isn't finite or, once rounded, one is more
  than 30 m from 0, or a lowest isn't below its highest.
- **For no body,** leave it out of the settings' initializer, or write `.body = {}`, which also quiets
  `-Wextra`'s warning about a missing field. Zero the settings first if you fill them in one by one.

## Asking about paths

A car isn't a wedge. `roadsplit_split_with_paths` does all that `roadsplit_split` does, and also
answers any number of paths, each on its own. Use it in place of the call above:

```cpp
  // From the bumper, straight on and then to the left.
  const roadsplit_Waypoint waypoints[] = {{2.5, 0}, {15, 0}, {25, 4}};
  const roadsplit_Path path = {.waypoints = {waypoints, 3}, .width = 2, .longest_gap = 5};
  roadsplit_PathAnswer answer = {};

  const auto result = roadsplit_split_with_paths(
      &car, &motion, {points.data(), points.size()}, {directions.data(), directions.size()},
      {&path, 1}, {&answer, 1});

  // This prints "clear for 0.0 m, box at 9.5 m", since one return doesn't show the road.
  if (answer.verdict == roadsplit_Verdict_blocked) {
    std::printf("clear for %.1f m, box at %.1f m\n", answer.clear_distance,
                answer.obstacle_distance.value);
  }
```

Waypoints are from the scanner at time 0, like corrected points, and may lead any way. They, the
width and the gap are rounded to the millimeter, and a waypoint that then repeats the one before is
skipped. A path *covers* a rectangle of its width along each leg, and a slice of a circle that fills
the outside of each bend. Its ends are square. A place's *distance along* is from the first waypoint
to the spot abreast of it, or to the bend's waypoint. If it's covered twice, the least counts.

A place is *seen* if it's no farther from the scanner than its wedge's clear distance. But where
successive ground returns of a wedge differ in range by more than the path's *longest gap*, nothing
beyond the nearer is seen. Range 0 counts as the first ground return.

Take any two ground returns that a path covers, seen or not. Their *run* is the difference between
their distances along, plus the path's width. They're *too steep* if their rounded heights differ by
more than the step allowance, and by more than the slope limit times their run. The one that's farther
along then counts as an obstacle, for that path alone. No class, count or direction changes.

| Verdict | When | `clear_distance` |
|-|-|-|
| `blocked` | It covers an obstacle, seen or not. `obstacle_distance` is the first one's. | To that, or to the first place that isn't seen, if that's sooner |
| `clear` | It covers no obstacle, and all that it covers is seen. | Its length |
| `unknown` | Otherwise | To the first place that isn't seen, however thin a sliver |

Edges are covered. An answer may be that of a path up to 2 mm larger all round, but never smaller.
Distances are along the path. They and the runs are right to a centimeter.

- **Start a path at the bumper,** or at the back one to reverse. Its distances are then how far the
  car can go. One that starts at the scanner also covers the wedges to each side, so a blind spot or
  an obstacle beside the car can leave it unknown.
- **Choose the gap** as the longest stretch of road that you'd drive onto with no return from it. A
  trench or a child can hide in one, so a shorter gap is safer. But returns thin out with range, so
  it also ends the path sooner. It has to reach the first return too, which is 3.9 m out with the
  tests' scanner, plus what the car drives in a sweep. Parked on level road, with those 64 beams, a gap
  of 3 m sees nothing, 5 m sees 28 m from the bumper, 10 m sees 35 m, and 20 m sees 46 m.
- **Something close beside a path can make it unknown,** since it ends the clear distance of a wedge
  that the path covers part of. More directions help. A person 20 m ahead and 20 cm from a path's edge
  leaves it unknown with 360 directions, and clear with 720. But keep to fewer directions than the
  scanner has columns, since a wedge with no returns isn't seen.
- **A path can still be clear some meters onto a steep bank,** or along one that it meets at a shallow
  angle. With a slope limit of 15%, one that's 2 m wide can be clear for 2 m straight up a 30% bank,
  and farther where returns are sparse.
- **Pass one answer for each path,** zeroed or as a call left it, like the directions.
- **A bad path** refuses the sweep, if that has no problem of its own, and `bad_path` is the first
  one's index. A path is bad if a number isn't finite or, once rounded, it has under two waypoints,
  its width or gap isn't above 0, or its width, gap, length or a waypoint's distance from the scanner
  is over 1 km. Any refusal leaves every path unknown, clear for 0, with no obstacle distance.
- **The cost** of 20 paths of 50 waypoints, with 200,000 points and 360 directions, is up to about
  40% more time on level road, about half more in a narrow lane, and 20 to 80% more on hills, in any
  order of the points. On a hill it's about double if each path is 20 m wide or covers every return,
  and 2.3 times if each drives in circles beside the car. Paths borrow about 60 bytes more a direction,
  up to 300 a waypoint, and up to about 100 for each point near them.

A path goes by the classes and the clear distances, so it shares all of the limits below.

## Asking again

**A call can't tell that points were corrected, and corrects them again.** Split a sweep at 20 m/s,
plan a path, and ask about it with the same array and motion, and a post 19.5 m along can be at 20.5 m.
Either of these ways gives the first call's answers:

```cpp
  std::vector<roadsplit_Point> raw = points;
  const auto first = roadsplit_split(&car, &motion, {points.data(), points.size()},
                                     {directions.data(), directions.size()});
  if (first.kind != roadsplit_CountsOrProblem_ok) return 1;

  // Pass a copy of the raw sweep, which this corrects in its turn.
  auto again = roadsplit_split_with_paths(
      &car, &motion, {raw.data(), raw.size()}, {directions.data(), directions.size()},
      {&path, 1}, {&answer, 1});

  // Or pass the corrected points without the car's own, with no motion and no body.
  roadsplit_Settings bodiless = car;
  bodiless.body = {};
  const roadsplit_Motion parked = {};
  again = roadsplit_split_with_paths(
      &bodiless, &parked, {points.data(), points.size() - first.ok.own},
      {directions.data(), directions.size()}, {&path, 1}, {&answer, 1});
```

The body has to go too, since the correction can move the car's own returns out of its box, and
others into it.

## What one sweep can't show

Slopes are measured between returns, along a wedge, to the millimeter. So a distant object that only
one beam hits can look like a gentle rise. What gives it away is a beam that passes under it. A
return's *beam* is the straight line to it, once it's corrected, from the scanner at time 0. It
*passes under* a nearer return of the same wedge if it's more than the step allowance below it there.
That return is then ground only if it's at most a step above the expected ground (see NOTES.md).

**An object that only one beam hits, with no beam seen to pass under it, can still be ground.** And
the road between two ground returns, and before the first, is taken to be there and empty. These
distances from the scanner were measured on level road at 20 m/s, with the tests' 64 beams and wedges
of one degree. Parked, each is about a meter more.

| What's ahead | First missed at | Its direction is then clear |
|-|-|-|
| A car 1.4 m high, with up to 30 cm under it | 72 m, and up to 91 m | up to the car, which is ground |
| A platform 20 cm high | 14 m | across its top, which is ground |
| A platform 30 cm high | 22 m | across its top, which is ground |
| A boom 20 cm thick and 1 m up | 23 m | through it, where no beam hits it |
| A trench 1 m wide | 6 m | across it |
| A trench 2 m wide | 11 m | across it |

**A path or a direction can be clear under a bridge that's too low.** With 2.5 m of headroom, take a
lintel from 2.3 m up at 24.2 m. None of the tests' 64 beams hits its lowest 20 cm, so it's all
overhead. So add the beams' spacing to the headroom, at the range that matters. For those beams it's
27 cm at 24 m, and with a headroom of 2.77 m the lintel blocks the path.

Classes go by the rises within a wedge, and never from one to the next. So **a direction can be clear
up a steep bank** that it crosses at a slant. A 30% bank can have ground points 9 m up it. Only a path
compares the ground of different wedges.

The search for a steep face takes just one return past a short run, which is defined below. So noise
can put a far vehicle's obstacle distance some meters beyond its back. For a pickup at 43 m, 2 cm in
the range of its cab decides whether the obstacle is at 43 m or at 46 m.

A wedge is taken to be level from side to side, so wide ones make obstacles of a hill that they cross
at a slant. An open 10% hill needs about 180 directions, and a 14% one blocks a few even of 360.

Nor can one sweep always tell a car on a hill from a bridge. The road under a return is *hidden* if
no ground in its wedge is farther out, and the return is more than a *short run* beyond the wedge's
nearest obstacle. A short run is the step allowance divided by the slope limit (1 m above). Such a
return is overhead only if it's also more than the headroom above a road that climbs at the slope
limit from the wedge's last ground, or from under the car if there's none. One that fails just that
test is an obstacle. This leaves three limits:

- A real bridge behind an obstacle may be called an obstacle, if no road is seen beyond it.
- Where no obstacle comes first, a hill that starts beyond the last ground seen can still pass for
  overhead, and so can whatever stands on it.
- The road is hidden only from a short run beyond the nearest obstacle. So on a climb, a low bridge
  within that run can pass for overhead, and so can a part of that obstacle that's low enough to hit.

The road is also expected to go on as it was going, which NOTES.md defines. That can mislead:

- A bridge after a climb has to clear that climb going on, even if the road beyond it is lower. If it
  doesn't, it's an obstacle, or it may be ground if one beam hits it and none is seen under it.
- After a crest or on a descent, the expected ground is above the road. What only one beam hits there
  can be ground even though a beam passes under it, if it's at most a step above the expected ground.
  Its direction can then be clear through it.
- A hill may not be followed behind an obstacle, unless 5 m of it were seen before that. Far out,
  where returns are sparse, that includes hills that start 15 m before the obstacle.
- A descent is expected to level out, so the lowest return of a car on it may be ground.

Every beam counts, even a false one. A reflection from under a puddle leaves level road before it as
ground, but can make an obstacle of a climb before it. The rest of that hill may then be obstacles or
overhead. So may a hill whose crest is above the beam to a far gantry in the same wedge.

## What's proved

These rules are proved of both calls, for every sweep. They share four limits:

- They're about the points once they're corrected, in the wedges that they're put in. Those two steps
  are only tested. The car's own returns are in no wedge.
- Each wedge is judged alone. Only for paths is anything proved of a rise from one wedge to the next.
- Ground and obstacles are the points that get those classes. The section above shows how they can
  differ from the real ones, so `clear` is no proof that the road is empty.
- Ranges, heights and settings are rounded to the nearest millimeter, and the slope limit to the
  nearest millionth.

A *step* is the step allowance. A *steep* rise or drop is both steeper than the slope limit and taller
than a step. The *expected ground* is the road going on as it was, which NOTES.md defines.

What never happens:

- No point is lost or repeated. Each comes back with its id and time, in its original order within
  its group.
- No ground point is a steep rise above a nearer return in its wedge, or above one up to a short run
  beyond it. Nor is there a steep rise or drop between two ground points of a wedge, or from the road
  under the car to one of them.
- No ground point that a beam passes under is more than a step above the expected ground.
- A direction with no returns is never clear. It's unknown, with a clear distance of 0.
- No obstacle in a wedge is nearer than its clear distance, which is 0 or that of a ground point there.
- No point is overhead unless it's more than the headroom above the last ground before it in its
  wedge, and the first after it. Where the road is hidden, it's also more than the headroom above one
  that climbs at the slope limit from the last ground.
- A refused sweep is untouched, and leaves every direction unknown.
- No index is out of range, no call runs forever, and no integer overflows. One count of a wedge's
  returns is the exception: it's checked for overflow on every call. A call can still abort if memory
  runs out, or if the directions or answers aren't initialized.

What always does:

- A point with ground farther out in its wedge is overhead exactly when it's more than the headroom
  above all three of the last ground before it, the first after it and the expected ground.
- After perfectly level ground, a point that a beam passes under is an obstacle if it's more than a
  step and at most the headroom high. Any point above the headroom is overhead, even behind an
  obstacle, if the next ground beyond it leaves room too. Both need every nearer ground point of the
  wedge to be exactly 0 mm high, so with any noise, go by the rules on the expected ground.
- Open road is all ground, and is clear to its last return. That's a wedge with no steep rise or drop
  between any two returns, or from the car, no return more than the headroom above the one before,
  and no beam that passes under a return.
- A direction is blocked exactly when its wedge has an obstacle, and gives the nearest one's
  distance. The clear distance reaches the last ground before that, or before a hole beside it. Both
  are right to one part in ten million.
- Every point gets the class that core/exact.stet defines, and two in a wedge at the same range and
  height get the same one.

Which sweeps `split` accepts:

- It accepts any sweep that has all of these:
  - at least one direction, and finite motion
  - a scanner at a finite position, above the road by at most 1,000 km
  - a slope limit from 0 to 1,000
  - a step of 0 or more, and a headroom from 2 mm more than that to 1,000 km
  - no body, or one that's at least 2 mm each way, with each number within 30 m of 0
  - every time from -1 to 1 s
  - no point at (0, 0, 0), and every corrected point within 1,000 km in range and in height.
- It refuses any sweep that lacks one of them, with two exceptions that rounding decides. A number may
  be past its limit by at most the unit that it's rounded to. And either 2 mm may be less, so long as
  the rounded headroom is more than the rounded step, and each lowest is below its highest.

And of the body:

- A return that's measured inside the box, or on a face, is the car's own. One that's more than
  1.01 mm beyond any face isn't, and with no body none is. These go by the box and the return before
  they're rounded.
- Each other point, count, direction and path gets the same answer as from a call with no body and
  without the car's own returns, when both calls are accepted. So those returns block nothing.

And of paths:

- Asking about them changes no point, count or direction. `split_with_paths` refuses just what `split`
  does, a wrong number of answers, and a path that it finds to be bad. A refusal leaves every path
  unknown, clear for 0, with no obstacle distance.
- If a leg or a bend covers an obstacle, anywhere across its width, the path is blocked, and neither
  of its distances is past that obstacle. That's to one part in ten million, with the obstacle rounded
  to a tenth of a millimeter. Working out each leg's and bend's place, width and distance along from
  the caller's path is only tested.
- If a path covers two ground returns that are too steep, with their run taken 9 mm longer, it's
  blocked, and neither of its distances is past the farther one. That goes by the distances along that
  the legs and bends give those returns. That those are right to a centimeter is only tested.
- A wedge is never seen past its clear distance, or past the start of a gap that's too long. That's
  proved only of the step that works it out, in core/sight.stet. **That a path stops where the road
  isn't seen is only tested.**

To read the claims, start at `split` in roadsplit.stet and `keeps_rules` in core/wedges.stet. Their
terms are in core/rules.stet, core/exact.stet and core/expected.stet. For paths, start at
`split_with_paths`, and `stops_at_obstacles` in core/paths.stet. For the body, read
`own_returns_change_nothing` in roadsplit.stet, and `holds_just_the_body` in core/body.stet.

## What's only tested

- The motion correction, and so that something that stands still is reported in one place.
- The choice of a point's wedge. That a finite point has a bearing is checked at run time, and so is
  that an accepted point has a height.
- That either way of asking again gives the first call's answers.
- That the order of the points makes no difference to their classes.
- That an overhead return with room under it for all of its wedge changes no other class or distance,
  unless its beam passes under a return.
- Which problem a refusal names, and which paths are bad.
- How rounding decides a return within a millimeter outside the body, or a body within 2 mm of a limit.
- That a path is never clear past road that wasn't seen, and that it's never blocked or cut short
  without cause. tests/path_model.tests compares its answers with a slow model that clips polygons.
- That ground within the slope limit in every direction is never too steep for a path.
- That 20 paths at most double a call's time, in the lanes and on the hills of hosts/cpp/speed.cpp.
- That core/exact.stet says what NOTES.md does. core/model.tests is written from the notes, and
  searches for the one answer that they allow. Classes and clear distances also have plain versions.
- That the rules suit real streets. tests/streets.tests builds streets whose answers it knows, and
  hosts/cpp/tests.cpp compares the answers with what the beams really hit in ray-cast scenes.
