import random
import ./fixtures { profile_of, random_limits, road_limits, rough_profile }
import ./model { is_seen_under }

fn undercut_in(pairs: [(Int, Int)]) -> List<Bool> { find_undercut(profile_of(pairs), road_limits) }

test "a beam's height isn't rounded" {
  // At 50 m, these beams are 300 mm and 299.975 mm up.
  expect undercut_in([(50_000, 450), (60_000, 0)]) == [false, false]
  expect undercut_in([(50_000, 450), (59_999, 0)]) == [true, false]
}

test "a beam that ends at the same range doesn't pass under, or hide one that does" {
  expect undercut_in([(50_000, 900), (50_000, 0)]) == [false, false]
  expect undercut_in([(50_000, 900), (50_000, 0), (60_000, 0)]) == [true, false, false]
}

test "the lowest beam needn't be that of the next, the last or the lowest return" {
  expect undercut_in([(50_000, 600), (55_000, 900), (60_000, 0), (120_000, -500)])
    == [true, true, false, false]
}

test "every beam passes under what's straight above the scanner" {
  expect undercut_in([(0, 1950), (0, 1951), (1, 9000)]) == [false, true, false]
}

fn expect_agreement(samples: [Sample], limits: Limits) {
  expect find_undercut(samples, limits)
    == samples.map(near => samples.any(far => is_seen_under(far, near, limits)))
}

test "it agrees with trying every beam" (seed: u64, extreme: List<Sample>, limits: Limits) {
  var rng = random.new(seed)
  expect_agreement(rough_profile(edit rng), random_limits(edit rng))
  expect_agreement(extreme.sorted_by(sample => sample.range), limits)
}
