import ./cluster { spinning_at }

test "a wheel's momentum is unloadable only while it hasn't failed" {
  var cluster = spinning_at([1000, 1000, -1000, -1000])
  expect unloadable_momentum(cluster) == stored_momentum(cluster)
  cluster.set_failed(0, true)
  expect (unloadable_momentum(cluster) - vec3(0.75, -0.25, -0.25)).length() < 1e-14
  expect (stored_momentum(cluster) - vec3(1.0, 0, 0)).length() < 1e-14
  cluster.set_failed(0, false)
  expect unloadable_momentum(cluster) == stored_momentum(cluster)
}
