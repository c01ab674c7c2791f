fn numbered(count: Size) -> List<Point> {
  List.filled_by(count, at => Point { x: F32(at), y: 2.0, z: 3.0, time: 0.5, id: u32(at) })
}

test "ground comes first, then obstacles, then overhead" {
  var grouped = numbered(5)
  counts = regroup(numbered(5), [:overhead, :obstacle, :ground, :obstacle, :ground], edit grouped)
  expect counts == Counts { ground: 2, obstacle: 2, overhead: 1 }
  expect grouped.map(point => point.id) == [2, 4, 1, 3, 0]
}

test "it's the same as a stable sort by class" (classes: List<Class>) {
  points = numbered(classes.size)
  var grouped = points.reversed()
  counts = regroup(points, classes, edit grouped)
  expect grouped == points.sorted_by(point => Int(classes[point.id]))
  expect counts.ground == classes.count(class => class == :ground)
  expect counts.obstacle == classes.count(class => class == :obstacle)
  expect counts.overhead == classes.count(class => class == :overhead)
}
