import ./model { styles_of }

test "in a ring of four styles, one chain has to go the long way round" {
  expect find(4, styles_of("01 12 23 30")) == Obstacle {
    graves: [0, 1, 2],
    chains: [
      Chain { graves: [1, 2], links: [1] },
      Chain { graves: [0, 3, 2], links: [3, 2] },
      Chain { graves: [0, 1], links: [0] },
    ],
  }
}

test "the check refuses an obstacle that the styles don't bear out" {
  triangle = find(3, styles_of("01 12 20"))
  expect triangle.check(3, styles_of("01 12 20"))
  expect not triangle.check(3, styles_of(each("01 12", "01 12 2", "01 12 012")))
  expect not Obstacle { ..triangle, graves: [1, 0, 2] }.check(3, styles_of("01 12 20"))
}

expect find_graves(4, styles_of("01 12 23")) is none
