test "the indexes agree with measurements that the formula wasn't fitted to" {
  expect refractive_index(:ice, 550).is_near(1.3110, 0.0005)
  expect refractive_index(:ice, 450).is_near(1.3157, 0.0005)
  expect refractive_index(:water, 589).is_near(1.3330, 0.0005)
  expect refractive_index(:water, 486).is_near(1.3371, 0.0005)
}

test "a high sun is white" {
  color = average(sunlight(60.0))
  expect [color.red, color.green, color.blue].all(part => part.is_near(1.0, 1e-9))
}

test "a setting sun is orange, and no dimmer" {
  color = average(sunlight(1.0))
  expect color.red > 1.5 * color.green and color.green > 2.0 * color.blue
  expect color.brightness().is_near(1.0, 1e-9)
}
