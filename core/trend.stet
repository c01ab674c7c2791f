// Says how high the ground is expected to be, further out along a wedge.

import ./expected { Passed }
import ./profile { Length, Limits, Sample, is_outward, max_length, under_car }
import ./terms { are_near }

// The grade is measured over at least 5 m, so that a curb doesn't look like a hill.
const grade_baseline = 5000

// Ground that's within a short run of an obstacle is left out. It may be the bottom of that
// obstacle's face, and would then lead the trend up onto its top.
pub type Trend {
  open_ground: List<Sample> = [under_car],
  obstacle_range: Length? = none,  // The latest obstacle, until there's open ground beyond it.
  pub readonly passed: ProofOnly<Passed> = proof_only(Passed {}),
} where open_ground.size > 0

pub fn Trend.new() -> Trend { Trend {} }

// The fields agree with `passed`, none of which is farther out than `range`.
pub spec fn Trend.is_valid(self, range: Int, limits: Limits) -> Bool {
  last = @open_ground[@open_ground.size - 1]
  @open_ground == [under_car] + @passed.open_ground(limits)
    and is_outward(@open_ground)
    and last.range <= range
    and if @obstacle_range is some(latest) {
      last.range <= latest <= range
        and any obstacle in @passed.obstacles { obstacle.range == latest }
        and every obstacle in @passed.obstacles { obstacle.range <= latest }
    } else {
      every obstacle in @passed.obstacles {
        obstacle.range < last.range and not are_near(last, obstacle, limits)
      }
    }
}

pub fn Trend.add_ground(edit self, sample: Sample, limits: Limits) {
  proved require @is_valid(sample.range, limits)
  claim @is_valid(sample.range, limits)
  claim @passed == Passed { ..old @passed, ground: old @passed.ground + [sample] }

  @passed = proof_only(Passed { ..@passed, ground: @passed.ground + [sample] })
  if @obstacle_range is some(range) and limits.is_short(sample.range - range) { return }
  @open_ground.push(sample)
  @obstacle_range = none
}

pub fn Trend.add_obstacle(edit self, sample: Sample, limits: Limits) {
  proved require @is_valid(sample.range, limits)
  claim @is_valid(sample.range, limits)
  claim @passed == Passed { ..old @passed, obstacles: old @passed.obstacles + [sample] }

  spec open = @passed.open_ground(limits)
  while @open_ground.size > 1 and limits.is_short(sample.range - @last().range) {
    invariant @open_ground.size <= open.size + 1
      and @open_ground == [under_car] + open[..@open_ground.size - 1]
    invariant every at in @open_ground.size - 1..open.size { are_near(open[at], sample, limits) }

    _ = @open_ground.pop()
  }

  proof expected.obstacle_cuts_open_ground(@passed, sample, @open_ground.size - 1, limits)
  @passed = proof_only(Passed { ..@passed, obstacles: @passed.obstacles + [sample] })
  @obstacle_range = sample.range
}

pub fn Trend.is_behind_obstacle(self) -> Bool {
  claim every limits: Limits {
    if @is_valid(max_length, limits) { result == @passed.ends_in_obstacle(limits) }
  }

  @obstacle_range is not none
}

// Whether a sample is more than `margin` above the expected ground. Ground that was climbing is
// expected to go on climbing, and ground that was falling to level out.
pub fn Trend.passes_under(self, sample: Sample, margin: Length) -> Bool {
  claim every limits: Limits {
    if @is_valid(sample.range, limits) {
      result == expected.is_above(sample, margin, @passed.open_ground(limits))
    }
  }

  last = @last()
  excess = sample.height - last.height - margin
  if excess <= 0 { return false }

  far_enough_back = @open_ground.partition_point(each => last.range - each.range >= grade_baseline)
  first = @open_ground[..far_enough_back].last() else under_car
  prove if is_outward(@open_ground) {
    every at, each in @open_ground {
      (at < far_enough_back) == (last.range - each.range >= grade_baseline)
    }
  }

  prove if is_outward(@open_ground) and @open_ground[0] == under_car {
    first == (@open_ground[1..].last_where(each => last.range - each.range >= 5000) else under_car)
  }

  baseline = max(last.range - first.range, grade_baseline)
  prove if is_outward(@open_ground)
      and @open_ground[0] == under_car
      and last.range <= sample.range {
    expected.is_above(sample, margin, @open_ground[1..])
      == (excess * baseline > (last.height - first.height) * (sample.range - last.range))
  }

  excess * baseline > (last.height - first.height) * (sample.range - last.range)
}

fn Trend.last(self) -> Sample { @open_ground[@open_ground.size - 1] }
