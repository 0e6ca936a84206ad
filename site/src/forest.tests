test "a number always grows the same forest, and another number a different one" {
  expect Forest(7) == Forest(7)
  expect Forest(7).things != Forest(8).things
}

test "both channels run from the start to the river, with open water all the way" {
  check_channels(Forest(each(1, 2, 3, 404, 5150, 99_999)))
}

test "any forest has its channels" (seed: Seed) {
  set_time_limit(120s)
  check_channels(Forest(seed))
}

fn check_channels(forest: Forest) {
  solids = forest.things.filter(thing => thing.kind != :leaf)
  for points in forest.channels {
    expect points[0] == start and points[points.size - 1].x > length
    for i in 1..points.size { expect points[i].distance_to(points[i - 1]) < 50.0 }
    expect points.all(point => solids.all(thing => thing.gap_to(point) >= 95.0))
  }

  expect forest.pools.all(
    pool => pool.x < length and solids.all(thing => thing.gap_to(pool) >= 230.0)
  )
}

test "a forest is thick with trees, roots, logs and leaves" {
  forest = Forest(each(1, 2, 3))
  for kind in [Kind.trunk, Kind.root, Kind.log, Kind.leaf] {
    expect forest.things.count(thing => thing.kind == kind) > 200
  }
}
