# Reviews

## 2027-01-08, at 10eddff

**No bug found.** Some gaps could hurt a user, and are listed below for the owner.

### What was tried
All of it went through C++ callers of the released library.
- 36,000 paths against a separate model, with 1 to 720 directions, exact ties, U-turns, and legs and
  widths of 1 mm. All agree.
- 20,000 corrections with roll, pitch and yaw, against integrating the motion. The worst is 0.01 mm off.
- 5,000 sweeps with returns within 2 mm of a body's faces, parked and moving. Just the right ones are
  the car's own, and leaving those out or shuffling the sweep changes no other answer.
- 4,000 ray-cast drives with a hood in view, at up to 40 m/s and on hills of up to 10%. No empty road
  blocks the path, and every box within 35 m does, if two beams hit its face more than 20 cm up.
- A million calls with NaNs, infinities, limits and empty arrays, and eight threads at once. None aborts.
- Two million points that are all the same, all in one wedge or all the car's own, a million
  directions, 10,000 paths, and 500,000 waypoints. Each takes under a second, and 20 million points 4 s.
- README.md's examples, and its table of what's missed. They hold.

### For the owner to decide
Each follows README.md or NOTES.md. The settings are README.md's, with 360 directions. The car is parked
and has the tests' scanner, unless a case says otherwise. Paths are 2 m wide, and start at (2.5, 0).

1. **A path is clear straight up a 30% bank.** Take a return in every direction at each meter from 4 to
   60 m, on ground that's level up to y = 2 and then climbs to the left at 30%. The path on to (45, 0)
   and (45, 20), with a gap of 5 m, is clear for all 62.5 m, and ends 5.4 m up the bank. SPEC.md says
   that such a rise is never ground, and NOTES.md narrows that to one wedge. Is that enough for paths?
2. **A path is clear through a child at the bumper.** With the tests' hood and body, put a box 0.6 m high
   at x = 2.8. No beam hits it, and a path of 20 m with a gap of 6 m is clear. A gap of 5 m sees nothing,
   even on an empty road. Should the road before the first return have its own limit, or be reported?
3. **A path is clear through a boom, or over a trench or a platform.** With a gap of 6 m, at 20 m/s, it's
   clear through a boom from 1 to 1.2 m up at 20.4 m, and onto a platform 30 cm high at 22.2 m. Parked,
   it's clear across a trench 2 m wide at 20 m. The 23 m in README.md's table fits a boom from 0.9 to
   1.1 m up, so it isn't a safe distance for booms in general.
4. **A tall wall leaves its direction `clear` if the beams on it are more than the headroom apart.**
   README.md doesn't name this one. With 16 beams, a wall 15 m high at 55 m has no obstacle point: its
   lowest returns are ground, and the rest overhead. With 32 beams that starts at 112 m, and with 64 it
   didn't happen. The clear distance does end at the wall.
5. **On a descent, a barrier is ground though beams pass under it.** The road falls at 5% from 8.8 m
   ahead, and a barrier at 40 m is from 0.5 to 0.9 m above it. All 57 of its returns are ground. With a
   gap of 20 m, the path is clear right up to it, and its obstacle distance is 2.6 m too far.
6. **Something on an unseen hill is overhead.** In one wedge, give road at 10 and 20 m, and returns 3 and
   4 m up at 60 m, as from a car on a 7% hill. Both are overhead, and the direction is `clear`, for 20 m.
7. **An older caller can stop working,** though the ticket says that it compiles and gets the same answers.
   - One that sets the four old fields of a `new roadsplit_Settings` one by one leaves `body` unset. After
     freeing a `vector<int>` of ones of that size, it got `bad_body`, with no warning under `-Wall -Wextra`.
     Built against a948162, the same source succeeds. README.md says to zero the settings, but didn't then.
   - `auto [ground, obstacle, overhead] = result.ok;` no longer compiles. Nor does an initializer with no
     body under `-Wextra -Werror`, which is NOTES.md's open question.
8. **False stops.** A bridge 4.5 m up at 40 m blocks the path on to (30, 0), (38, 4) and (45, 4), once a van
   is parked beside that path, at x = 20 to 24 and y = 1.6 to 3.4. One false return from 1 m under the
   road, as off a puddle, blocks a path too.

## 2027-01-08, a second review, at 01615aa

**No bug found.** There are six more gaps for the owner, and in one of them a call is slower than
README.md says.

### What was tried
All of it went through C++ callers of the released library, where the first review didn't look.
- A million small wedges against a separate model of the classes and distances, with many ties, slope
  limits from 0 to 1,000, steps from 0 and scanners from 1 mm to 3.5 m up. All agree.
- Returns a microradian to each side of every wedge's edge, for 11 counts of directions from 1 to 4,096.
- 100 ray-cast drives, each mirrored, turned a quarter, given with every return twice, and given again
  once corrected, with no motion. No class, direction or path changes.
- Ray-cast tunnels, ceilings 1 cm too low and 2 cm high enough, ramps just over the slope limit, bumper
  and truck scanners, reversing in a turn, and time 0 at a sweep's start, its middle and after its end.
- Hosts with other rounding modes, flush-to-zero, floating-point traps or a 96 KB stack. The answers are
  the same. A small caller also works as C++11 to 23, with `-ffast-math`, and in two shared objects.
- Memory. Nothing leaks, even after a refusal, and README.md's figures hold.
- Time, with 180 choices of settings and directions, and two million points in sorted, reversed and
  sawtooth order. Each call takes under a second.

### For the owner to decide
The settings, car and paths are as in the first review, with a gap of 6 m and paths 25 m long, unless a
case says otherwise. Places are from the scanner. README.md names none of these cases.

1. **A path is clear under a bridge that's too low.** Put a lintel 30 cm deep at 24.2 m, from 2.3 to 4 m
   up. No beam hits its lowest 20 cm, so all 834 of its returns are overhead. The path is clear, and
   straight ahead is clear for 118 m. One from 2.4 m up is missed at 11.3 m. Should README.md say to add
   the beams' spacing to the headroom?
2. **A path is clear over a sheer drop of half a meter.** The road ends at 10 m, and goes on 0.5 m lower.
   The path is clear, and straight ahead is clear for 87 m. With a drop of 1.3 m at 15 m, as off a loading
   dock, the path is unknown, but no direction is blocked. NOTES.md says that a steep drop is an obstacle,
   but the edge's shadow makes this one gentle between returns. README.md's table has only trenches.
3. **The slope limit is measured from the car's tilt, and not from level.** A car on a 10% hill gets a 22%
   ramp at 10 m as all ground, with a clear path. A 16% ramp blocks a level car, and is clear with its nose
   2 degrees up. With the nose 2 degrees down, as in braking, a 12% ramp blocks. The header says that
   points are along the car's axes, but README.md says just "z up". Is that SPEC.md's slope limit?
4. **A second call on the same array corrects it twice,** since points come back corrected with their
   times. That's easy to do by splitting, planning, and then asking about the path. At 20 m/s, with time 0
   at the sweep's start and a gap of 8 m, a car 19.5 m along the path is then at 20.5 m, and the path is
   clear for a meter more. Passing no motion the second time mends that, but not with the tests' hood and
   body: the car's own returns then block an empty road at 0 m. Should README.md say to pass raw points?
5. **Paths can take four times as long as a plain call,** where README.md and the paths' ticket say up to
   double. Scan with 128 beams and 1,600 columns between walls 2.1 m apart, which run 0.3 radians to the
   left, and give the points beam by beam. Ask about 20 paths down the middle from (0, 0), each of 50
   waypoints 10 cm apart. The best of nine calls takes 104 ms, against 26 ms with no paths. A shuffled
   sweep of 200,000 points on just 5 m of walls 2.06 m apart took 11 times as long. It takes a tight fit:
   with the walls 2.2 m apart, or the points column by column, it stayed under double.
6. **Times from the log's own clock are accepted.** That's the caller's mistake, but nothing shows it. At
   20 m/s, with 100 s added to each time, a car 15 m ahead leaves its direction clear for 2,015 m. Should a
   time that's far from 0 refuse the sweep?
