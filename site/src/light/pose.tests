fn poses(cloud: Cloud, wobble: Wobble = 1) -> List<Axes> {
  var rng = random.new(7)
  List.filled_by(2000, _ => random_pose(cloud, wobble, edit rng))
}

test "a pose never stretches or mirrors its crystal" {
  for pose in poses(each(Cloud.all)) {
    expect (pose.x.cross(pose.y) - pose.z).length() < 1e-9
    expect pose.x.length().is_near(1.0, 1e-9) and pose.y.length().is_near(1.0, 1e-9)
  }
}

test "each cloud falls as its habit says" {
  expect poses(:plates).all(pose => pose.z.height() > 87.0)
  expect poses(:columns).all(pose => pose.z.height().abs() < 1.5)
  expect poses(:columns).any(pose => pose.x.height() < -80.0)
  expect poses(:parry).all(pose => pose.x.height() > 88.5)
  expect poses(:lowitz).all(pose => pose.y.height().abs() < 1.5)
  expect poses(:lowitz).any(pose => pose.z.height() < -80.0)
}

test "a tumbling crystal favors no direction" {
  // A quarter of a sphere is more than 30° above its equator.
  expect (poses(:tumbling).count(pose => pose.z.height() > 30.0) - 500).abs() < 60
  expect (poses(:tumbling).count(pose => pose.x.height() > 30.0) - 500).abs() < 60
}

test "gusts tip plates further" {
  expect poses(:plates, wobble: 8).count(pose => pose.z.height() < 87.0) > 1500
}
