// Finds the returns that are on a steep rise.
//
// Comparing each return with the one before isn't enough, since a wall can be seen as many small
// steps. So each is compared with all that come before it, though in linear time. It's also
// compared with those a short run beyond, since noise or an overhang can put the top of a face
// nearer than its foot.

import ./profile { Height, Limits, Sample, is_outward, max_length, slope_scale }

// Whether `top` is too steeply above `foot`, which is nearer or at most a short run beyond.
pub spec fn towers_over(top: Sample, foot: Sample, limits: Limits) -> Bool {
  rise = top.height - foot.height
  run = top.range - foot.range
  rise > limits.step
    and rise * slope_scale > limits.slope * run
    and limits.slope * -run <= limits.step * slope_scale
}

// Says for each sample whether it towers over another.
pub fn find_raised(samples: [Sample], limits: Limits) -> List<Bool> {
  proved require is_outward(samples)
  claim result.size == samples.size
  claim every at, top in samples {
    result[at] or every foot in samples { not towers_over(top, foot, limits) }
  }

  // The window has the samples within a short run, where only the step allowance matters. For
  // those that it has left behind only the slope limit does, and the lowest intercept decides.
  var window = Window { lowest_from: List.filled(samples.size, Height(0)) }
  var lowest_intercept = Int.max_value()
  var raised = List<Bool>()
  for sample in samples {
    while window.end < samples.size and limits.is_short(samples[window.end].range - sample.range) {
      window.add_next(samples)
    }

    while not limits.is_short(sample.range - samples[window.start].range) {
      lowest_intercept = min(lowest_intercept, intercept(samples[window.start], limits))
      window.drop_first(samples)
    }

    is_too_tall = sample.height - window.lowest() > limits.step
    raised.push(is_too_tall or intercept(sample, limits) > lowest_intercept)
  }

  raised
}

// The height, at range 0 and times `slope_scale`, of the line that climbs to a sample at the slope
// limit. The climb from one sample to another is over the limit when this goes up.
fn intercept(sample: Sample, limits: Limits) -> Int {
  sample.height * slope_scale - limits.slope * sample.range
}

// The lowest height in `samples[start..end]`, as that slides outward. It's the usual queue of two
// stacks, which meet at `middle`.
type Window {
  start: Size = 0,
  middle: Size = 0,
  end: Size = 0,
  lowest_from: List<Height>,  // For each index before `middle`, the lowest from there to `middle`.
  lowest_after_middle: Height = max_length,
}

fn Window.add_next(edit self, samples: [Sample]) {
  @lowest_after_middle = min(@lowest_after_middle, samples[@end].height)
  @end += 1
}

fn Window.drop_first(edit self, samples: [Sample]) {
  if @start == @middle {
    var lowest: Height = max_length
    for at in reverse @middle..@end {
      lowest = min(lowest, samples[at].height)
      @lowest_from[at] = lowest
    }

    @middle = @end
    @lowest_after_middle = max_length
  }

  @start += 1
}

fn Window.lowest(self) -> Height {
  if @start == @middle { return @lowest_after_middle }
  min(@lowest_from[@start], @lowest_after_middle)
}
