// Finds the returns that a beam passes under, on its way to a farther one.
//
// Every beam starts at the scanner, so no two cross. Of those that go past a return, the one that's
// aimed lowest stands for them all, and one walk inward is enough.

import ./profile { Limits, Sample, is_outward }
import ./terms { beam_passes_under, has_beam_under }

// Says for each sample whether a beam passes under it.
pub fn find_undercut(samples: [Sample], limits: Limits) -> List<Bool> {
  proved require is_outward(samples)
  claim result.size == samples.size
  claim every at, sample in samples { result[at] == has_beam_under(sample, samples, limits) }

  var undercut = List.filled(samples.size, false)
  var beyond = samples.size, lowest = samples.size - 1  // The lowest beam of `samples[beyond..]`.
  for at, sample in reverse samples {
    invariant beyond == samples.size or (at < beyond and samples[at].range < samples[beyond].range)
    invariant is_lowest_beam(lowest, samples, beyond, limits)

    while samples[beyond - 1].range > sample.range {
      beyond -= 1
      if is_aimed_lower(samples[beyond], samples[lowest], limits) { lowest = beyond }
    }

    undercut[at] = passes_under(samples[lowest], sample, limits)
  }

  undercut
}

fn passes_under(far: Sample, near: Sample, limits: Limits) -> Bool {
  claim result == beam_passes_under(far, near, limits)

  near.range < far.range
    and rise_to(far, limits) * near.range < (rise_to(near, limits) - limits.step) * far.range
}

fn is_aimed_lower(a: Sample, b: Sample, limits: Limits) -> Bool {
  rise_to(a, limits) * b.range < rise_to(b, limits) * a.range
}

fn rise_to(sample: Sample, limits: Limits) -> Int { sample.height - limits.scanner_height }

// With no samples from `from` on, the last one stands in.
spec fn is_lowest_beam(lowest: Int, samples: [Sample], from: Int, limits: Limits) -> Bool {
  require from >= 0

  min(from, samples.size - 1) <= lowest < samples.size and every far in from..samples.size {
    not is_aimed_lower(samples[far], samples[lowest], limits)
  }
}
