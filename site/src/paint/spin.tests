fn run(edit spin: Spin, seconds: Int, is_still: Bool = false) {
  for _ in 0..seconds * 50 { spin.advance(0.02, is_still: is_still) }
}

test "the trunk turns by itself, unless it's to be still" {
  var spin = Spin()
  run(edit spin, 5, is_still: true)
  expect spin.facing == 0.3
  run(edit spin, 5)
  expect 0.45 < spin.facing < 0.55
}

test "the trunk takes the short way over the seam, lingers, and then goes on" {
  var spin = Spin()
  spin.face(0.9)
  spin.advance(0.02)
  expect spin.facing < 0.3
  run(edit spin, 2)
  expect spin.facing.is_near(0.9, 0.001)
  run(edit spin, 2)
  expect spin.facing > 0.92
}
