// Compares paths' answers with a slow model that's written from README.md. It clips polygons and
// bisects, in meters, and shares no geometry with the library.

import math { tau }
import random
import roadsplit { Direction, Path, PathAnswer, Point, Settings, Waypoint }
import vectors { Vec2 }
import ./calls { Outcome, ask }
import ./fixtures { above_road, car, post }

type Vec = Vec2<F64>

// What a call found: its ground, its obstacles, and how far each wedge is seen.
data Scene { ground: List<Point>, obstacles: List<Vec>, reaches: List<F64> }

// A convex part of a path. A bend has no length.
data Patch { corners: List<Vec>, origin: Vec, forward: Vec, start: F64, length: F64 }

fn toward(bearing: F64) -> Vec { Vec { x: bearing.cos(), y: bearing.sin() } }

fn position(point: Point) -> Vec { Vec { x: point.x, y: point.y } }

fn wedge_of(place: Vec, count: Int) -> Int {
  ((place.y.atan2(place.x) * F64(count) / tau + 0.5).floor().to_int_clamped()).floor_mod(count)
}

fn reaches_of(ground: [Point], directions: [Direction], longest_gap: F64) -> List<F64> {
  var walked = List.filled(directions.size, 0.0)
  for place in ground.map(position).sorted_by(each => each.length()) {
    edit last = walked[wedge_of(place, directions.size)]
    range = place.length().round_to(3)
    if (range - last).round_to(3) <= longest_gap { last = range }
  }

  List.filled_by(walked.size, at => min(walked[at], F64(directions[at].clear_distance).round_to(3)))
}

// Each patch's corners go counterclockwise, and it's `extra` larger all round.
fn patches_of(waypoints: [Vec], width: F64, extra: F64) -> List<Patch> {
  radius = width / 2.0 + extra
  var patches = List<Patch>(), start = 0.0
  for at in 1..waypoints.size {
    (origin, end) = (waypoints[at - 1], waypoints[at])
    forward = (end - origin).normalize() else continue
    if patches.last()?.forward is some(before) {
      turn = before.cross(forward).atan2(before.dot(forward))
      first = if turn > 0.0 { before.perpendicular().scale(-1.0) } else { forward.perpendicular() }
      arc = List.filled_by(101, step => {
        origin + first.rotate(toward(turn.abs() * F64(step) / 100.0)).scale(radius)
      })

      if turn.abs() > 1e-9 {
        patches.push(Patch { corners: arc + [origin], origin, forward, start, length: 0.0 })
      }
    }

    side = forward.perpendicular().scale(radius)
    (back, front) = (origin - forward.scale(extra), end + forward.scale(extra))
    corners: List<Vec> = [back - side, front - side, front + side, back + side]
    length = (end - origin).length()
    patches.push(Patch { corners, origin, forward, start, length })
    start += length
  }

  patches
}

fn Patch.distance_along(self, place: Vec) -> F64? {
  for at, corner in @corners {
    if (@corners[(at + 1) % @corners.size] - corner).cross(place - corner) < -1e-12 { return none }
  }

  @start + (place - @origin).dot(@forward).clamp(0.0, @length)
}

// Keeps the part of a convex polygon where `place.dot(normal) <= limit`.
fn clip(corners: [Vec], normal: Vec, limit: F64) -> List<Vec> {
  var kept = List<Vec>()
  for at, from in corners {
    to = corners[(at + 1) % corners.size]
    (here, there) = (from.dot(normal) - limit, to.dot(normal) - limit)
    if here <= 0.0 { kept.push(from) }
    if (here <= 0.0) != (there <= 0.0) { kept.push(from.mix(to, here / (here - there))) }
  }

  kept
}

fn Patch.first_unseen(self, from_bearing: F64, to_bearing: F64, reach: F64) -> F64? {
  half = clip(@corners, toward(from_bearing - tau / 4.0), 0.0)
  part = clip(half, toward(to_bearing + tau / 4.0), 0.0)
  if part.all(corner => corner.length() <= reach + 1e-9) { return none }

  var seen = 0.0, unseen = @length
  while unseen - seen > 1e-4 {
    middle = (seen + unseen) / 2.0
    before = clip(part, @forward, @origin.dot(@forward) + middle)
    if before.all(corner => corner.length() <= reach + 1e-9) {
      seen = middle
    } else {
      unseen = middle
    }
  }

  @start + unseen
}

// `steep` is the distance to the first ground that counts as an obstacle.
fn Scene.answer(self, patches: [Patch], steep: F64? = none) -> PathAnswer {
  var blocked = List<F64>(), unseen = List<F64>()
  if steep is some(distance) { blocked.push(distance) }
  for patch in patches {
    blocked.append(@obstacles.filter_map(place => patch.distance_along(place)))

    // Half a wedge is convex, even if it's the only one.
    angle = tau / F64(2 * @reaches.size)
    for half in 0..2 * @reaches.size {
      found = patch.first_unseen(F64(half - 1) * angle, F64(half) * angle, @reaches[half / 2])
      if found is some(distance) { unseen.push(distance) }
    }
  }

  length = patches.sum(patch => patch.length)
  PathAnswer {
    verdict: if blocked.size > 0 { :blocked } else if unseen.size > 0 { :unknown } else { :clear },
    clear_distance: F32((blocked + unseen).min() else length),
    obstacle_distance: blocked.min().map(meters => F32(meters)),
  }
}

// Whether `bold` promises all that `cautious` does, give or take a millimeter.
fn promises_as_much(bold: PathAnswer, cautious: PathAnswer) -> Bool {
  (bold.verdict is :clear or cautious.verdict is not :clear)
    and (bold.verdict is not :blocked or cautious.verdict is :blocked)
    and bold.clear_distance + 0.001 >= cautious.clear_distance
    and (bold.obstacle_distance else 2e3) + 0.001 >= (cautious.obstacle_distance else 2e3)
}

// Whole meters make for ties, such as a post on an edge or a corner between two wedges.
fn random_place(edit rng: random.Rng, size: F64, decimals: Int) -> Vec {
  Vec { x: rng.float(), y: rng.float() }.map(part => (size * (2.0 * part - 1.0)).round_to(decimals))
}

fn point_at(place: Vec, height: F64) -> Point { above_road(place.x, place.y, height) }

// Level road, with gaps, early ends, posts and signs.
fn random_sweep(edit rng: random.Rng, wedge_count: Int, decimals: Int) -> List<Point> {
  var points = List<Point>()
  rarity = 1 + rng.below(2 * wedge_count)
  for wedge in 0..wedge_count {
    center = toward(F64(wedge) * tau / F64(wedge_count))
    end = if rng.below(rarity) == 0 { rng.below(14) } else { 20 }
    for meters in 1..=end {
      if rng.below(20) > 0 { points.push(point_at(center.scale(F64(meters)), 0.0)) }
    }
  }

  for _ in 0..rng.below(4) {
    place = random_place(edit rng, 12.0, decimals)
    points.append(post(place.x, place.y))
    points.push(point_at(random_place(edit rng, 12.0, decimals), 5.0))
  }

  points
}

data Trial { scene: Scene, waypoints: List<Vec>, width: F64, answer: PathAnswer }

// Tilts the road beyond a line, and roughens all of it.
fn add_bank(edit points: [Point], edit rng: random.Rng) {
  (uphill, foot) = (toward(tau * rng.float()), 6.0 * rng.float())
  (grade, roughness) = (rng.float() - 0.5, 0.6 * rng.float().powi(2))
  for edit point in points {
    beyond = max(position(point).dot(uphill) - foot, 0.0)
    point.z += F32(grade * beyond + roughness * (rng.float() - 0.5))
  }
}

fn random_trial(edit rng: random.Rng, settings: Settings = car, has_bank: Bool = false) -> Trial {
  decimals = 3 * rng.below(2)
  wedge_count = 1 + rng.below(if rng.below(2) == 0 { 8 } else { 60 })
  size = F64(2 + rng.below(10))
  var places = List<Vec>()
  for _ in 0..2 + rng.below(3) { places.push(random_place(edit rng, size, decimals)) }
  while places.all(place => place == places[0]) {
    places.push(random_place(edit rng, size, decimals))
  }

  waypoints = places.map(place => Waypoint { x: place.x, y: place.y })
  width = max(0.001, (6.0 * rng.float()).round_to(decimals))
  path = Path { waypoints, width, longest_gap: F64(2 + rng.below(3)) }
  var sweep = random_sweep(edit rng, wedge_count, decimals)
  if has_bank { add_bank(edit sweep, edit rng) }
  Outcome { counts, points, directions, answers } =
    ask(sweep, [path], settings, wedge_count: wedge_count)
  scene = Scene {
    ground: points[..counts.ground],
    obstacles: points[counts.ground..counts.ground + counts.obstacle].map(position),
    reaches: reaches_of(points[..counts.ground], directions, path.longest_gap),
  }

  Trial { scene, waypoints: places, width, answer: answers[0] }
}

test "an answer is between those of the path and of one a millimeter larger" (seed: u64) {
  var rng = random.new(seed)
  for _ in 0..10 {
    Trial { scene, waypoints, width, answer } = random_trial(edit rng)
    expect promises_as_much(scene.answer(patches_of(waypoints, width, 0.0)), answer)
    expect promises_as_much(answer, scene.answer(patches_of(waypoints, width, 0.001)))
  }
}

test "a car that drives the clear distance hits nothing, and stays on road that was seen" (
  seed: u64,
) {
  var rng = random.new(seed)
  for _ in 0..5 {
    Trial { scene, waypoints, width, answer } = random_trial(edit rng)
    unseen = List
      .filled_by(1000, _ => random_place(edit rng, 14.0, 6))
      .filter(place => place.length() > scene.reaches[wedge_of(place, scene.reaches.size)])

    hazards = scene.obstacles + unseen
    for patch in patches_of(waypoints, width, 0.0) {
      for distance in hazards.filter_map(place => patch.distance_along(place)) {
        expect answer.clear_distance <= F32(distance + 1e-9)
      }
    }
  }
}

// A ground return that the larger path covers. By an edge, its distance along depends on whether
// the path has its slack, so that's from `near` to `far`.
data Foothold { near: F64, far: F64, is_certain: Bool, millimeters: F64 }

fn Trial.footholds(self) -> List<Foothold> {
  (exact, larger) = (patches_of(@waypoints, @width, 0.0), patches_of(@waypoints, @width, 0.001))
  @scene.ground.filter_map(point => {
    possible = larger.filter_map(patch => patch.distance_along(position(point)))
    near = try possible.min()
    certain = exact.filter_map(patch => patch.distance_along(position(point))).min()
    millimeters = ((F64(point.z) + car.scanner.z) * 1000.0).round()
    Foothold {
      near,
      far: try (certain else possible.max()),
      is_certain: certain is not none,
      millimeters,
    }
  })
}

// Returns the first distance at which ground may count as an obstacle, and the first where it must.
fn Trial.first_too_steep(self, settings: Settings) -> (F64?, F64?) {
  footholds = @footholds()
  var may = List<F64>(), must = List<F64>()
  for at, a in footholds {
    for b in footholds[..at] {
      rise = (a.millimeters - b.millimeters).abs() / 1000.0
      if rise <= settings.step_allowance { continue }

      shortest = max(max(a.near - b.far, b.near - a.far), 0.0) + @width
      longest = max(a.far - b.near, b.far - a.near) + @width + 0.01
      if rise > settings.slope_limit * shortest { may.push(max(a.near, b.near)) }
      if rise > settings.slope_limit * longest and a.is_certain and b.is_certain {
        must.push(max(a.far, b.far))
      }
    }
  }

  (may.min(), must.min())
}

test "on a bank, a path is blocked by just the ground that's too steep for it" (seed: u64) {
  var rng = random.new(seed)
  for _ in 0..10 {
    settings = Settings {
      ..car,
      slope_limit: F64(rng.below(5)) / 20.0,
      step_allowance: F64(rng.below(5)) / 20.0,
    }

    trial = random_trial(edit rng, settings, has_bank: true)
    (may, must) = trial.first_too_steep(settings)
    Trial { scene, waypoints, width, answer } = trial
    expect promises_as_much(scene.answer(patches_of(waypoints, width, 0.0), must), answer)
    expect promises_as_much(answer, scene.answer(patches_of(waypoints, width, 0.001), may))
  }
}
