// Finds the returns that are on a steep rise.
//
// Comparing each return with the one before isn't enough, since a wall can be seen as many small
// steps. So each is compared with all that come before it, though in linear time. It's also
// compared with those a short run beyond, since noise or an overhang can put the top of a face
// nearer than its foot.

import ./profile { Height, Limits, Sample, is_outward, max_length, slope_scale }
import ./terms { towers_over }

// Says for each sample whether it towers over another.
pub fn find_raised(samples: [Sample], limits: Limits) -> List<Bool> {
  proved require is_outward(samples)
  claim result.size == samples.size
  claim every at, top in samples {
    result[at] == any foot in samples { towers_over(top, foot, limits) }
  }

  // The window has the samples within a short run, where only the step allowance matters. For
  // those that it has left behind only the slope limit does, and the lowest intercept decides.
  var window = Window { lowest_from: List.filled(samples.size, Height(0)) }
  var lowest_intercept = Int.max_value()
  var raised = List<Bool>()
  for at, sample in samples {
    invariant every left in 0..window.start { lowest_intercept <= intercept(samples[left], limits) }
    invariant lowest_intercept == Int.max_value()
      or any left in 0..window.start { lowest_intercept == intercept(samples[left], limits) }
    invariant every left in 0..window.start {
      at > 0 and not limits.is_short(samples[at - 1].range - samples[left].range)
    }

    invariant every added in 0..window.end {
      at > 0 and limits.is_short(samples[added].range - samples[at - 1].range)
    }

    while window.end < samples.size and limits.is_short(samples[window.end].range - sample.range) {
      window.add_next(samples)
    }

    while not limits.is_short(sample.range - samples[window.start].range) {
      lowest_intercept = min(lowest_intercept, intercept(samples[window.start], limits))
      window.drop_first(samples)
    }

    is_too_tall = sample.height - window.lowest() > limits.step
    is_too_steep = intercept(sample, limits) > lowest_intercept

    // Every other sample is behind the window, in it, or too far beyond to count.
    prove every foot in 0..window.start {
      is_too_steep or not towers_over(sample, samples[foot], limits)
    }

    // In the window, the lowest sample stands for them all.
    prove every foot in window.start..window.end {
      is_too_tall or not towers_over(sample, samples[foot], limits)
    }

    // Each minimum is that of a real sample, so neither test is ever a false alarm.
    prove if is_too_steep {
      any foot in 0..window.start { towers_over(sample, samples[foot], limits) }
    }

    prove if is_too_tall {
      any foot in window.start..window.end { towers_over(sample, samples[foot], limits) }
    }

    raised.push(is_too_tall or is_too_steep)
  }

  raised
}

// The height, at range 0 and times `slope_scale`, of the line that climbs to a sample at the slope
// limit. The climb from one sample to another is over the limit when this goes up.
fn intercept(sample: Sample, limits: Limits) -> Int {
  sample.height * slope_scale - limits.slope * sample.range
}

// The lowest height in `samples[start..end]`, as that slides outward. It's the usual queue of two
// stacks, which meet at `middle`.
type Window {
  start: Size = 0,
  middle: Size = 0,
  end: Size = 0,
  lowest_from: List<Height>,  // For each index before `middle`, the lowest from there to `middle`.
  lowest_after_middle: Height = max_length,
}

spec fn Window.is_valid(self, samples: [Sample]) -> Bool {
  @start <= @middle <= @end <= samples.size
    and @lowest_from.size == samples.size
    and is_lowest(@lowest_after_middle, samples, @middle, @end)
    and every from in @start..@middle { is_lowest(@lowest_from[from], samples, from, @middle) }
}

// The lowest of no samples is `max_length`.
spec fn is_lowest(height: Int, samples: [Sample], from: Int, to: Int) -> Bool {
  every at in from..to { height <= samples[at].height }
    and (height == max_length or any at in from..to { height == samples[at].height })
}

fn Window.add_next(edit self, samples: [Sample]) {
  require @end < samples.size

  @lowest_after_middle = min(@lowest_after_middle, samples[@end].height)
  @end += 1
}

fn Window.drop_first(edit self, samples: [Sample]) {
  proved require @is_valid(samples) and @start < @end
  claim @is_valid(samples) and @start == old @start + 1 and @end == old @end

  if @start == @middle {
    var lowest: Height = max_length
    for at in reverse @middle..@end {
      invariant is_lowest(lowest, samples, at, @end)

      lowest = min(lowest, samples[at].height)
      @lowest_from[at] = lowest
    }

    @middle = @end
    @lowest_after_middle = max_length
  }

  @start += 1
}

fn Window.lowest(self) -> Height {
  proved require @start <= @middle <= @lowest_from.size

  if @start == @middle { return @lowest_after_middle }
  min(@lowest_from[@start], @lowest_after_middle)
}
