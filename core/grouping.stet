// Regroups a sweep by class.

import ./point { Point }
import ./profile { Class }

// The sizes of the four groups, which lie in this order in the array.
pub data Counts {
  ground: Size,
  obstacle: Size,
  overhead: Size,
  // The returns from inside the car's own body.
  own: Size = 0,
}

// The points that have one class, in their original order.
pub spec fn points_of_class(points: [Point], classes: [Class], wanted: Class) -> [Point] {
  last = points.last() else return []
  earlier = points_of_class(points[..points.size - 1], classes, wanted)
  if classes.get(points.size - 1) == some(wanted) { earlier + [last] } else { earlier }
}

// `grouped` is the points of each class in turn and then `own`, and `counts` says where they meet.
pub spec fn is_regrouping(
  grouped: [Point],
  counts: Counts,
  points: [Point],
  classes: [Class],
  own: [Point],
) -> Bool {
  overhead_from = counts.ground + counts.obstacle
  own_from = overhead_from + counts.overhead
  classes.size == points.size
    and own_from + counts.own == grouped.size
    and identical(grouped[..counts.ground], points_of_class(points, classes, :ground))
    and identical(
      grouped[counts.ground..overhead_from],
      points_of_class(points, classes, :obstacle),
    )
    and identical(grouped[overhead_from..own_from], points_of_class(points, classes, :overhead))
    and identical(grouped[own_from..], own)
}

// Fills `grouped` with the ground, the obstacles, the overhead points and then the car's own.
pub fn regroup(points: [Point], classes: [Class], own: [Point], edit grouped: [Point]) -> Counts {
  require classes.size == points.size, grouped.size == points.size + own.size

  // **Each point once, in order.**
  claim is_regrouping(grouped, result, points, classes, own)

  proof classes_add_up(points, classes)
  ground = copy_class(points, classes, :ground, edit grouped)
  obstacle = copy_class(points, classes, :obstacle, edit grouped[ground..])
  overhead = copy_class(points, classes, :overhead, edit grouped[ground + obstacle..])
  grouped[points.size..].copy_from(own)
  Counts { ground, obstacle, overhead, own: own.size }
}

// Copies one class's points to the start of `into`, and returns how many there were.
fn copy_class(points: [Point], classes: [Class], wanted: Class, edit into: [Point]) -> Size {
  require classes.size == points.size
  proved require points_of_class(points, classes, wanted).size <= into.size
  claim result <= into.size and identical(into[..result], points_of_class(points, classes, wanted))

  var count: Size = 0
  for at, point in points {
    invariant count <= into.size
      and identical(into[..count], points_of_class(points[..at], classes, wanted))

    if classes[at] == wanted {
      proof prefix_has_no_more(points, classes, wanted, at + 1)
      into[count] = point
      count += 1
    }
  }

  count
}

proof fn classes_add_up(points: [Point], classes: [Class]) {
  require points.size <= classes.size
  claim points_of_class(points, classes, :ground).size
      + points_of_class(points, classes, :obstacle).size
      + points_of_class(points, classes, :overhead).size
    == points.size

  if points.size > 0 { classes_add_up(points[..points.size - 1], classes) }
}

proof fn prefix_has_no_more(points: [Point], classes: [Class], wanted: Class, end: Int) {
  require 0 <= end <= points.size
  claim points_of_class(points[..end], classes, wanted).size
    <= points_of_class(points, classes, wanted).size

  if end < points.size {
    prefix_has_no_more(points[..points.size - 1], classes, wanted, end)
  }
}
