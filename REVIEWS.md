# Reviews

## 2027-01-08, at 10eddff

**No bug found.** Some gaps could hurt a user, and are listed below for the owner.

### What was tried
All of it went through C++ callers of the released library.
- 36,000 paths against a separate model, with 1 to 720 directions, exact ties, U-turns, and legs and
  widths of 1 mm. All agree.
- 20,000 corrections with roll, pitch and yaw, against integrating the motion. The worst is 0.01 mm off.
- 5,000 sweeps with returns within 2 mm of a body's faces, parked and moving. Just the right ones are
  the car's own, and leaving those out or shuffling the sweep changes no other answer.
- 4,000 ray-cast drives with a hood in view, at up to 40 m/s and on hills of up to 10%. No empty road
  blocks the path, and every box within 35 m does, if two beams hit its face more than 20 cm up.
- A million calls with NaNs, infinities, limits and empty arrays, and eight threads at once. None aborts.
- Two million points that are all the same, all in one wedge or all the car's own, a million
  directions, 10,000 paths, and 500,000 waypoints. Each takes under a second, and 20 million points 4 s.
- README.md's examples, and its table of what's missed. They hold.

### For the owner to decide
Each follows README.md or NOTES.md. The settings are README.md's, with 360 directions. The car is parked
and has the tests' scanner, unless a case says otherwise. Paths are 2 m wide, and start at (2.5, 0).

1. **A path is clear straight up a 30% bank.** Take a return in every direction at each meter from 4 to
   60 m, on ground that's level up to y = 2 and then climbs to the left at 30%. The path on to (45, 0)
   and (45, 20), with a gap of 5 m, is clear for all 62.5 m, and ends 5.4 m up the bank. SPEC.md says
   that such a rise is never ground, and NOTES.md narrows that to one wedge. Is that enough for paths?
2. **A path is clear through a child at the bumper.** With the tests' hood and body, put a box 0.6 m high
   at x = 2.8. No beam hits it, and a path of 20 m with a gap of 6 m is clear. A gap of 5 m sees nothing,
   even on an empty road. Should the road before the first return have its own limit, or be reported?
3. **A path is clear through a boom, or over a trench or a platform.** With a gap of 6 m, at 20 m/s, it's
   clear through a boom from 1 to 1.2 m up at 20.4 m, and onto a platform 30 cm high at 22.2 m. Parked,
   it's clear across a trench 2 m wide at 20 m. The 23 m in README.md's table fits a boom from 0.9 to
   1.1 m up, so it isn't a safe distance for booms in general.
4. **A tall wall leaves its direction `clear` if the beams on it are more than the headroom apart.**
   README.md doesn't name this one. With 16 beams, a wall 15 m high at 55 m has no obstacle point: its
   lowest returns are ground, and the rest overhead. With 32 beams that starts at 112 m, and with 64 it
   didn't happen. The clear distance does end at the wall.
5. **On a descent, a barrier is ground though beams pass under it.** The road falls at 5% from 8.8 m
   ahead, and a barrier at 40 m is from 0.5 to 0.9 m above it. All 57 of its returns are ground. With a
   gap of 20 m, the path is clear right up to it, and its obstacle distance is 2.6 m too far.
6. **Something on an unseen hill is overhead.** In one wedge, give road at 10 and 20 m, and returns 3 and
   4 m up at 60 m, as from a car on a 7% hill. Both are overhead, and the direction is `clear`, for 20 m.
7. **An older caller can stop working,** though the ticket says that it compiles and gets the same answers.
   - One that sets the four old fields of a `new roadsplit_Settings` one by one leaves `body` unset. After
     freeing a `vector<int>` of ones of that size, it got `bad_body`, with no warning under `-Wall -Wextra`.
     Built against a948162, the same source succeeds. README.md says to zero the settings, but didn't then.
   - `auto [ground, obstacle, overhead] = result.ok;` no longer compiles. Nor does an initializer with no
     body under `-Wextra -Werror`, which is NOTES.md's open question.
8. **False stops.** A bridge 4.5 m up at 40 m blocks the path on to (30, 0), (38, 4) and (45, 4), once a van
   is parked beside that path, at x = 20 to 24 and y = 1.6 to 3.4. One false return from 1 m under the
   road, as off a puddle, blocks a path too.
