fn numbered(count: Size) -> List<Point> {
  List.filled_by(count, at => Point { x: F32(at), y: 2.0, z: 3.0, time: 0.5, id: u32(at) })
}

test "ground comes first, then obstacles, then overhead" {
  var grouped = numbered(5)
  counts =
    regroup(numbered(5), [:overhead, :obstacle, :ground, :obstacle, :ground], [], edit grouped)
  expect counts == Counts { ground: 2, obstacle: 2, overhead: 1 }
  expect grouped.map(point => point.id) == [2, 4, 1, 3, 0]
}

test "the car's own returns come last" {
  points = numbered(4)
  var grouped = numbered(4)
  counts = regroup(points[2..], [:overhead, :ground], points[..2], edit grouped)
  expect counts == Counts { ground: 1, obstacle: 0, overhead: 1, own: 2 }
  expect grouped.map(point => point.id) == [3, 2, 0, 1]
}

test "it's the same as a stable sort by class" (classes: List<Class>) {
  points = numbered(classes.size)
  var grouped = points.reversed()
  counts = regroup(points, classes, [], edit grouped)
  expect grouped == points.sorted_by(point => Int(classes[point.id]))
  expect counts.ground == classes.count(class => class == :ground)
  expect counts.obstacle == classes.count(class => class == :obstacle)
  expect counts.overhead == classes.count(class => class == :overhead)
}
