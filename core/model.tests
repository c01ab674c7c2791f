// A model of one wedge that's written from NOTES.md. It doesn't sort the returns or walk outward.
// It tries every set of them as the ground, and keeps the set that the rules agree with.

import ./profile { Class, Limits, Sample }

const car = Sample { range: 0, height: 0 }

// Takes a few returns in any order. The time that it takes doubles with each.
pub fn classify_by_search(returns: [Sample], limits: Limits) -> List<Class> {
  var sets: List<List<Sample>> = [[]]
  for place in Set.of(returns) { sets += sets.map(set => set + [place]) }

  fitting = sets.map(ground => Guess { returns, ground, limits }).filter(guess => {
    returns.all(place => guess.may_be_ground(place) == guess.ground.has(place))
  })

  [answer] = fitting else panic("the rules should leave exactly one answer")
  returns.map(place => answer.class_of(place))
}

data Guess { returns: List<Sample>, ground: List<Sample>, limits: Limits }

fn Guess.class_of(self, place: Sample) -> Class {
  if @ground.has(place) { return :ground }

  is_hidden = @ground.all(road => road.range <= place.range) and @returns.any(other => {
    other.range < place.range
      and not @are_near(other, place)
      and not @ground.has(other)
      and not @has_room(other)
  })

  last = @ground.max_by(rank) else car
  steepest_road = last.height + @climb_over(place.range - last.range)
  may_be_low = is_hidden and place.height <= steepest_road + @limits.headroom
  if @has_room(place) and not may_be_low { :overhead } else { :obstacle }
}

fn Guess.may_be_ground(self, place: Sample) -> Bool {
  if @ground.any(road => is_before(road, place) and @is_steep(place, road)) { return false }
  if @is_steep(car, place) or @is_steep(place, car) { return false }
  if @returns.any(
    foot => (is_before(foot, place) or @are_near(foot, place)) and @is_steep(foot, place)
  ) {
    return false
  }

  is_doubtful = @is_behind_obstacle(place)
    or @is_foot_of_face(place)
    or @returns.any(far => is_seen_under(far, place, @limits))

  not @is_high(place) and not (is_doubtful and place.height > @expected_at(place) + @limits.step)
}

fn Guess.has_room(self, place: Sample) -> Bool {
  next = @ground.filter(road => is_before(place, road)).min_by(rank)
  @is_high(place) and not (next is some(road) and place.height <= road.height + @limits.headroom)
}

fn Guess.is_high(self, place: Sample) -> Bool {
  last = @ground.filter(road => is_before(road, place)).max_by(rank) else car
  place.height > last.height + @limits.headroom
    and place.height > @expected_at(place) + @limits.headroom
}

fn Guess.expected_at(self, place: Sample) -> Int {
  open = @open_ground_before(place)
  to = open.max_by(rank) else car
  from = open.filter(road => road.range <= to.range - 5000).max_by(rank) else car
  if to.height <= from.height { return to.height }
  to.height
    + (to.height - from.height) * (place.range - to.range) / max(to.range - from.range, 5000)
}

fn Guess.open_ground_before(self, place: Sample) -> List<Sample> {
  obstacles = @low_obstacles_before(place)
  @ground.filter(
    road => is_before(road, place) and not obstacles.any(each => @are_near(each, road))
  )
}

fn Guess.low_obstacles_before(self, place: Sample) -> List<Sample> {
  @returns.filter(each => is_before(each, place) and not @ground.has(each) and not @is_high(each))
}

fn Guess.is_behind_obstacle(self, place: Sample) -> Bool {
  open = @open_ground_before(place)
  @low_obstacles_before(place).any(obstacle => open.all(road => is_before(road, obstacle)))
}

fn Guess.is_foot_of_face(self, foot: Sample) -> Bool {
  beyond = @returns.filter(each => {
    is_before(foot, each) and each.height <= foot.height + @limits.headroom
  })

  next = beyond.filter(each => not @are_near(foot, each)).min_by(rank)
  beyond.any(top => (@are_near(foot, top) or next == some(top)) and @is_steep(foot, top))
}

fn Guess.is_steep(self, foot: Sample, top: Sample) -> Bool {
  top.height - foot.height > max(@limits.step, @climb_over((top.range - foot.range).abs()))
}

fn Guess.are_near(self, a: Sample, b: Sample) -> Bool {
  @limits.slope == 0 or (a.range - b.range).abs() <= 1_000_000 * @limits.step / @limits.slope
}

fn Guess.climb_over(self, run: Int) -> Int { run * @limits.slope / 1_000_000 }

// Whether the beam to `far` passes under `near`. It's below a whole number just if its floor is.
pub fn is_seen_under(far: Sample, near: Sample, limits: Limits) -> Bool {
  if far.range <= near.range { return false }
  climb = ((far.height - limits.scanner_height) * near.range).floor_div(far.range)
  limits.scanner_height + climb < near.height - limits.step
}

fn is_before(a: Sample, b: Sample) -> Bool { rank(a) < rank(b) }

fn rank(place: Sample) -> (Int, Int) { (place.range, place.height) }
