import ./helpers/scenes { ahead, disc }

fn after(seconds: Int, steering: Steering, things: [Thing] = []) -> Dolphin {
  var dolphin = Dolphin(Vector {})
  for _ in 0..seconds * 50 { _ = dolphin.swim(0.02, steering, things) }

  dolphin
}

test "her head turns without changing her course" {
  dolphin = after(2, Steering { thrust: 1.0, look: 1.0 })
  expect dolphin.facing().is_near(1.0, 0.001)
  expect dolphin.position == after(2, ahead).position and dolphin.position.x > 400.0
}

test "her neck stops at a right angle" {
  expect after(1, Steering { look: -3.0 }).neck.is_near(-pi / 2.0, 0.001)
}

test "she can turn on the spot, and swim backward" {
  turned = after(1, Steering { turn: 1.0 })
  expect turned.heading.is_near(1.9, 0.001) and turned.position == Vector {}
  expect after(2, Steering { thrust: -1.0 }).position.x < -150.0
}

test "a trunk stops her if she hits it squarely, and otherwise she slides round it" {
  expect after(4, ahead, [disc(:trunk, 300, 0, 40)]).position.x.is_near(210.0, 0.1)
  expect after(4, ahead, [disc(:trunk, 300, 40, 40)]).position.x > 600.0
}

test "she fits through a gap only if it's wider than she is" {
  expect after(5, ahead, [disc(:trunk, 300, 85, 40), disc(:trunk, 300, -85, 40)]).position.x < 300.0
  expect after(5, ahead, [disc(:trunk, 300, 95, 40), disc(:trunk, 300, -95, 40)]).position.x > 900.0
}

test "leaves only slow her" {
  expect 500.0
    < after(4, ahead, [disc(:leaf, 300, 0, 60)]).position.x
    < after(4, ahead).position.x - 50.0
}

test "however she's steered, her brow stays out of the wood" (moves: List<(i8, i8, i8)>) {
  ring = List.filled_by(12, i => Thing(:trunk, polar(F64(i) * pi / 6.0, 170.0), F64(12 + i * 3)))
  var dolphin = Dolphin(Vector {})
  for (thrust, turn, look) in moves {
    steering = Steering {
      thrust: F64(thrust).clamp(-1.0, 1.0),
      turn: F64(turn) / 128.0,
      look: F64(look),
    }

    for _ in 0..30 {
      _ = dolphin.swim(0.025, steering, ring)
      expect ring.all(trunk => trunk.gap_to(dolphin.brow()) > 15.0)
      expect dolphin.position.length() < 170.0
    }
  }
}

test "her body straightens out after a turn" {
  var dolphin = after(1, Steering { turn: 1.0 })
  for _ in 0..150 { _ = dolphin.swim(0.02, Steering {}, []) }

  expect dolphin.spine[9].distance_to(polar(dolphin.heading, -9.0 * joint_gap)) < 1.0
}
