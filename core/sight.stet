// Says how far a wedge is seen, for a path that trusts only so long a gap between ground returns.

import ./profile { Class, Length, is_outward }
import ./wedges { Member }

// A stretch between two successive ground returns.
data Gap { from: Length, length: Length }

pub type Sight {
  clear_distance: Length,
  // Each gap that's longer than all before it, outward. No other can be the first that's too long.
  gaps: List<Gap>,
}
  claim go_outward(@gaps)

// `members` go outward, and `classes` is for the whole sweep.
pub fn Sight.new(members: [Member], classes: [Class], clear_distance: Length) -> Sight {
  proved require every member in members { member.index < classes.size }
  proved require is_outward(members.map(member => member.sample))
  claim result.clear_distance == clear_distance
  claim every bare: Gap, member: Member {
    if is_bare(bare, members, classes)
        and members.has(member)
        and is_ground_beyond(member, bare.from, classes) {
      has_longer_by(result.gaps, bare)
    }
  }

  var gaps = List<Gap>(), last: Length = 0, longest: Length = 0
  for at, member in members {
    invariant go_outward(gaps) and every gap in gaps { gap.from <= last }
    invariant longest == (gaps.last()?.length else 0)
    invariant every later in members[at..] { last <= later.sample.range }
    invariant every bare: Gap {
      if is_bare(bare, members, classes) and bare.from < last { has_longer_by(gaps, bare) }
    }

    if classes[member.index] is not :ground { continue }
    range = member.sample.range
    if range - last > longest {
      longest = range - last
      gaps.push(Gap { from: last, length: longest })
    }

    last = range
  }

  Sight { clear_distance, gaps }
}

// The range of the farthest place that's seen.
pub fn Sight.reach(self, longest_gap: Length) -> Length {
  gap = @gaps.first_where(each => each.length > longest_gap) else return @clear_distance
  min(gap.from, @clear_distance)
}

// **Nothing is seen past the clear distance, or across more than the longest gap with no ground.**
pub proof fn reach_is_trusted(
  members: [Member],
  classes: [Class],
  clear_distance: Length,
  from: Length,
  longest_gap: Length,
) {
  require every member in members { member.index < classes.size }
  require is_outward(members.map(member => member.sample))

  spec reach = Sight.new(members, classes, clear_distance).reach(longest_gap)

  claim reach <= clear_distance
  claim if is_bare(Gap { from, length: longest_gap }, members, classes)
      and any member in members { is_ground_beyond(member, from, classes) } {
    reach <= from
  }
}

// Whether a stretch has no ground after its start, even at its end.
spec fn is_bare(stretch: Gap, members: [Member], classes: [Class]) -> Bool {
  every member in members {
    if is_ground_beyond(member, stretch.from, classes) {
      member.sample.range > stretch.from + stretch.length
    }
  }
}

spec fn is_ground_beyond(member: Member, range: Int, classes: [Class]) -> Bool {
  classes.get(member.index) == some(Class.ground) and member.sample.range > range
}

// Whether a gap that's longer than a stretch has begun by its start.
spec fn has_longer_by(gaps: [Gap], stretch: Gap) -> Bool {
  any gap in gaps { gap.from <= stretch.from and gap.length > stretch.length }
}

spec fn go_outward(gaps: [Gap]) -> Bool {
  every far in 0..gaps.size {
    every near in 0..far { gaps[near].from <= gaps[far].from }
  }
}
