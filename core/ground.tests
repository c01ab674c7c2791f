import random
import ./fixtures {
  profile_of, random_limits, road_limits, rough_profile, small_profile, tight_limits,
}
import ./model { is_seen_under }

// Draws the classes of a profile, with _ for ground, # for an obstacle and ^ for overhead.
fn sketch(pairs: [(Int, Int)], limits: Limits = road_limits) -> Text {
  var text = ""
  for class in classify(profile_of(pairs), limits) {
    text.add(match class {
      :ground => "_"
      :obstacle => "#"
      :overhead => "^"
    })
  }

  text
}

test "the ground is followed over a hill and down into a valley that's in sight" {
  hill: List<(Int, Int)> = [(5000, 0), (15_000, 1400), (25_000, 2900), (45_000, 0), (55_000, -1500)]
  expect sketch(hill, Limits { ..road_limits, scanner_height: 8000 }) == "_____"

  // From 1.8 m up, the valley could only be seen under those two returns, so they're no hill.
  expect sketch(hill) == "_#^__"
}

test "what a beam passes under is ground up to a step above the expected ground" {
  expect sketch([(10_000, 0), (20_000, 1000), (30_000, 2150), (100_000, 1000)]) == "____"
  expect sketch([(10_000, 0), (20_000, 1000), (30_000, 2151), (100_000, 1000)]) == "__#_"
}

test "the beam to a reflection or a far gantry counts like any other" {
  hill: List<(Int, Int)> = [(20_000, 0), (40_000, 2400), (50_000, 2400)]
  expect sketch(hill + [(200_000, 5000)]) == "___^"
  expect sketch(hill + [(300_000, 5000)]) == "_###"
  expect sketch(hill + [(60_000, -3600)]) == "_##_"
}

test "a curb is ground up to the step allowance" {
  expect sketch([(5000, 0), (5000, 150), (5500, 150)]) == "___"
  expect sketch([(5000, 0), (5000, 151), (5500, 151)]) == "_##"
}

test "the first return is measured from the road under the car" {
  expect sketch([(2000, 300)]) == "_"
  expect sketch([(2000, 301)]) == "#"
  expect sketch([(500, -151)]) == "#"
}

test "the top of a platform doesn't become ground further on" {
  expect sketch([(5000, 0), (5000, 500), (9000, 500), (30_000, 500)]) == "_###"
}

test "the bottom of a face doesn't lead the ground up onto its top" {
  expect sketch([(3000, 0), (5000, 140), (5001, 0), (5002, 280), (9000, 280)]) == "___##"
}

test "nor does it count as the road behind the obstacle, if noise puts it last" {
  expect sketch([(5000, 0), (7000, 900), (7010, 50), (20_000, 1500)]) == "_#_#"
}

test "the road resumes behind a car, but not on the next car's roof" {
  expect sketch([(9000, 0), (10_000, 800), (25_000, 1400), (60_000, 0)]) == "_##_"
}

test "a hill resumes behind a car that's on it" {
  expect sketch([(10_000, 0), (15_000, 500), (20_000, 1000), (20_500, 2000), (40_000, 3000)])
    == "___#_"
}

test "a hill doesn't resume behind a box that stands in its first few meters" {
  valley: List<(Int, Int)> = [(24_000, -905), (27_000, -1248), (31_500, -628), (33_000, -421)]
  expect sketch(valley + [(36_000, -8), (45_000, 161)]) == "______"
  expect sketch(valley + [(34_500, 285), (36_000, -8), (45_000, 161)]) == "___####"
}

test "a distant car's bumper isn't ground, though the climb to it is gentle" {
  expect sketch([(30_000, 0), (40_000, 400), (40_020, 700)]) == "_##"
}

test "a face is looked for only one return past a short run, not counting those overhead" {
  expect sketch([(30_000, 0), (40_000, 400), (42_000, 1200)]) == "_##"
  expect sketch([(30_000, 0), (40_000, 400), (41_500, 6000), (42_000, 1200)]) == "_#^#"
  expect sketch([(30_000, 0), (40_000, 400), (41_500, 450), (42_000, 1200)]) == "___#"
}

// This would take minutes if each search for a face went on to the end of the wedge.
test "a long climb under many overhead returns is followed in linear time" {
  climb = List.filled_by(30_000, at => {
    Sample { range: 30_000 * (at + 1), height: 1400 + 2800 * at + 200 * (at % 2) }
  })

  canopy = List.filled(2_000_000, Sample { range: 950_000_000, height: 900_000_000 })

  // From lower down, beams would pass under the bumps, and no face would be searched for.
  classes = classify(climb + canopy, Limits { ..road_limits, scanner_height: 2_000_000 })
  expect classes.count(class => class == :ground) == climb.size
  expect classes.count(class => class == :overhead) == canopy.size
}

test "a ditch is an obstacle" {
  expect sketch([(5000, 0), (7000, -600), (7100, -600)]) == "_##"
}

test "a return is overhead only above the headroom" {
  expect sketch([(5000, 0), (6000, 2500), (6000, 2501), (7000, 0)]) == "_#^_"
}

test "a distant gantry isn't ground, though the climb to it is gentle" {
  expect sketch([(30_000, 0), (80_000, 5000)]) == "_^"
}

test "a beam is an obstacle if the road climbs under it" {
  expect sketch([(10_000, 0), (19_000, 3000), (20_000, 1000)]) == "_#_"
  expect sketch([(10_000, 1000), (20_000, 4000)]) == "_#"
}

test "a beam that's too low hides the road like any other obstacle" {
  expect sketch([(10_000, 0), (19_000, 3000), (20_000, 1000), (60_000, 8000)]) == "_#_#"
  expect sketch([(10_000, 0), (19_000, 4000), (20_000, 1000), (60_000, 8000)]) == "_^_^"
}

test "an obstacle doesn't hide the road before it" {
  expect sketch([(10_000, 0), (40_000, 5000), (50_000, 1000), (50_000, 1500)]) == "_^##"
}

test "nothing that could be hit from a road behind an obstacle is overhead" (seed: u64) {
  var rng = random.new(seed), road = Sample { range: 16_000, height: 0 }
  var samples = profile_of([(10_000, 0), (14_000, 0), (15_000, 500), (15_000, 1400)])

  // The road climbs at any grades within the limit, and has things of any low height on it.
  for _ in 0..rng.below(20) {
    run = 1 + rng.below(20_000)
    grade = 10_000 * rng.below(16)
    road = Sample { range: road.range + run, height: road.height + grade * run / slope_scale }
    if rng.below(2) == 0 { samples.push(road) }
    samples.push(Sample { ..road, height: road.height + 100 * rng.below(26) })
  }

  classes = classify(samples, road_limits)
  last = classes.find_last_where(class => class == :ground) else panic("the first two are ground")
  expect not classes[last..].has(:overhead)
}

test "a bridge with road beyond it is overhead, whatever stands before it" (seed: u64) {
  var rng = random.new(seed), pairs = List<(Int, Int)>(), range = 0
  for _ in 0..rng.below(10) {
    range += 2000 + rng.below(10_000)
    pairs.push((range, 0))
    if rng.below(2) == 0 { pairs.push((range, road_limits.step + 1 + rng.below(4000))) }
  }

  range += rng.below(60_000)
  pairs.push((range, road_limits.headroom + 1 + 500 * rng.below(6)))
  pairs.push((range + 1 + 10_000 * rng.below(4), 0))
  expect sketch(pairs).ends_with("^_")
}

test "a bridge over a climb is overhead exactly if it clears the climb and the road beyond" (
  seed: u64,
) {
  var rng = random.new(seed), pairs = List<(Int, Int)>(), meters = 0
  climb_per_meter = 10 * rng.below(15)

  // The road climbs steadily, and cars stand on it after the first return.
  for count in 0..2 + rng.below(6) {
    meters += 5 + rng.below(10)
    pairs.push((1000 * meters, climb_per_meter * meters))
    if count > 0 and rng.below(2) == 0 {
      pairs.push((1000 * meters, climb_per_meter * meters + 900))
    }
  }

  // Out of sight it may have leveled out, gone on climbing, or even have a curb on top of that.
  bridge = meters + 2 + rng.below(40)
  beyond = bridge + 2 + rng.below(40)
  curb = min(150, (150 - climb_per_meter) * (beyond - meters))  // Any more would be too steep.
  road = climb_per_meter * (meters + rng.below(beyond - meters + 1)) + curb * rng.below(2)
  needed = max(climb_per_meter * bridge, road) + road_limits.headroom
  expect sketch(pairs + [(1000 * bridge, needed + 1), (1000 * beyond, road)]).ends_with("^_")

  // A millimeter lower, one return may pass for a gentle rise, but a face is an obstacle.
  low = pairs + [(1000 * bridge, needed)]
  expect not sketch(low + [(1000 * beyond, road)]).has('^')
  expect sketch(low + [(1000 * bridge, needed + 500), (1000 * beyond, road)]).ends_with("#^_")
}

test "a curb on top of a climb isn't road, if together they're too steep" {
  expect sketch([(5000, 700), (10_000, 1400), (12_000, 4181), (14_000, 2110)]) == "__^#"

  // If the climb wasn't seen earlier, its one return is the foot of a face, bridge or no bridge.
  expect sketch([(10_000, 1400), (14_000, 2110)]) == "##"
  expect sketch([(10_000, 1400), (12_000, 4181), (14_000, 2110)]) == "###"
}

test "a bridge over a descent has to clear the last road before it" {
  expect sketch([(10_000, -500), (20_000, -1000), (40_000, 1500), (40_000, 2000), (60_000, -3000)])
    == "__#^_"
  expect sketch([(10_000, -500), (20_000, -1000), (40_000, 1501), (60_000, -3000)]) == "__^_"
}

test "a bridge has to clear ground that doesn't count toward the expected ground" {
  expect sketch([(10_000, 0), (15_000, 100), (15_000, 900), (40_000, 2600), (60_000, 0)]) == "__##_"
  expect sketch([(10_000, 0), (15_000, 100), (15_000, 900), (40_000, 2601), (60_000, 0)]) == "__#^_"
}

// A slow version that works everything out afresh for each sample.
fn classify_plainly(samples: [Sample], limits: Limits) -> List<Class> {
  var classes = List<Class>(), ground: List<Sample> = [Sample { range: 0, height: 0 }]
  for at, sample in samples {
    if samples[..at].last() == some(sample) {
      classes.push(classes[at - 1])
      if classes[at] == :ground { ground.push(sample) }
      continue
    }

    is_raised = climbs_steeply(ground[0], sample, limits) or samples.any(foot => {
      not is_far_beyond(sample, foot, limits) and climbs_steeply(foot, sample, limits)
    })

    is_sunken = ground.any(edge => climbs_steeply(sample, edge, limits))
    ahead = samples[at + 1..].filter(next => next.height - sample.height <= limits.headroom)
    nearby = ahead.first_items(ahead.count(next => not is_far_beyond(sample, next, limits)) + 1)
    open = open_ground(samples[..at], classes, limits)
    is_behind_obstacle = classes.find_last_where(class => class == :obstacle) is some(latest)
      and not open.any(each => is_far_beyond(samples[latest], each, limits))

    is_doubtful = is_behind_obstacle
      or nearby.any(top => climbs_steeply(sample, top, limits))
      or samples.any(far => is_seen_under(far, sample, limits))

    excess = sample.height - expected_height(open, sample.range)
    if min(excess, sample.height - ground[ground.size - 1].height) > limits.headroom {
      classes.push(:overhead)
    } else if is_raised or is_sunken or (is_doubtful and excess > limits.step) {
      classes.push(:obstacle)
    } else {
      classes.push(:ground)
      ground.push(sample)
    }
  }

  for at, sample in samples {
    offset = classes[at..].find(:ground) else continue
    room = sample.height - samples[at + offset].height
    if classes[at] == :overhead and room <= limits.headroom { classes[at] = :obstacle }
  }

  last = ground[ground.size - 1]
  for at, sample in samples {
    is_hidden = classes.find(:obstacle) is some(nearest)
      and is_far_beyond(samples[nearest], sample, limits)
      and not ground.any(each => each.range > sample.range)

    road = last.height + limits.slope * (sample.range - last.range) / 1_000_000
    if classes[at] == :overhead and is_hidden and sample.height - road <= limits.headroom {
      classes[at] = :obstacle
    }
  }

  classes
}

fn climbs_steeply(from: Sample, to: Sample, limits: Limits) -> Bool {
  to.height - from.height
    > max(limits.step, limits.slope * (to.range - from.range).abs() / 1_000_000)
}

fn is_far_beyond(from: Sample, to: Sample, limits: Limits) -> Bool {
  limits.slope * (to.range - from.range) > limits.step * 1_000_000
}

fn open_ground(samples: [Sample], classes: [Class], limits: Limits) -> List<Sample> {
  obstacles = List.filled_by(samples.size, at => at).filter(at => classes[at] == :obstacle)
  var open: List<Sample> = [Sample { range: 0, height: 0 }]
  for at, sample in samples {
    is_apart = obstacles.all(other => {
      is_far_beyond(sample, samples[other], limits) or is_far_beyond(samples[other], sample, limits)
    })

    if classes[at] == :ground and is_apart { open.push(sample) }
  }

  open
}

fn expected_height(ground: [Sample], range: Int) -> Int {
  last = ground[ground.size - 1]
  first = ground.last_where(sample => last.range - sample.range >= 5000) else ground[0]
  climb = max(last.height - first.height, 0)
  last.height + climb * (range - last.range) / max(last.range - first.range, 5000)
}

test "it agrees with the plain version" (seed: u64) {
  var rng = random.new(seed)
  limits = random_limits(edit rng)
  samples = rough_profile(edit rng)
  expect classify(samples, limits) == classify_plainly(samples, limits)
}

test "there's no steep rise or drop between any two ground returns" (seed: u64) {
  var rng = random.new(seed)
  limits = random_limits(edit rng)
  samples = rough_profile(edit rng)
  classes = classify(samples, limits)
  for i, from in samples {
    for j, to in samples {
      if classes[i] == :ground and classes[j] == :ground {
        expect not climbs_steeply(from, to, limits)
      }
    }
  }
}

test "it agrees at the extremes of every range" (unsorted: List<Sample>, limits: Limits) {
  samples = unsorted.sorted_by(sample => sample.range)
  expect classify(samples, limits) == classify_plainly(samples, limits)
}

test "seeing every return twice changes no class" (seed: u64) {
  var rng = random.new(seed)
  for _ in 0..50 {
    samples = small_profile(edit rng)
    expect classify(samples.flat_map(sample => [sample, sample]), tight_limits)
      == classify(samples, tight_limits).flat_map(class => [class, class])
  }
}

test "a repeated obstacle stays one even if no slope is allowed" {
  samples = profile_of([(0, 3902), (1_000_000_000, 781_266_608), (1_000_000_000, 781_266_608)])
  limits = Limits { slope: 0, step: 3902, headroom: 862_706, scanner_height: 1800 }
  expect classify(samples, limits) == [:ground, :obstacle, :obstacle]
  expect classify_plainly(samples, limits) == [:ground, :obstacle, :obstacle]
}
