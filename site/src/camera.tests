import ./geometry { distance }

test "a wide canvas centers the yard" {
  camera = Camera { width: 900.0, height: 350.0 }
  expect camera.to_screen(point(0.0, 0.0)) == point(200.0, 0.0)
  expect camera.to_yard(point(700.0, 350.0)) == point(1000.0, 700.0)
}

test "a tall canvas has the spigot at the top" {
  camera = Camera { width: 350.0, height: 500.0 }
  expect distance(camera.to_screen(yard.spigot), point(175.0, 35.0)) < 0.001
  expect distance(camera.to_yard(point(0.0, 500.0)), point(1000.0, 700.0)) < 0.001
}
