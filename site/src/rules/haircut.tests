const crown = Point { x: 360.0, y: 100.0 }

test "the scissors cut the nearest lock, and nothing if they're far from the hair" {
  var cut = Haircut()
  expect not cut.snip(Point { x: 40.0, y: 400.0 })
  expect cut.snip(crown)
  expect cut.locks == [-78.0, -52.0, -26.0, 26.0, 52.0, 78.0] and cut.clippings.size == 2
}

test "a clipping has to be chased" {
  var cut = Haircut()
  _ = cut.snip(crown)
  expect not cut.sweep(crown)
  for _ in 0..40 { cut.drift(0.05) }

  expect cut.sweep(cut.clippings[0].at) and cut.caught == 1
}

test "clippings stay in the room, however long they're left" {
  var cut = Haircut()
  for lock in lock_angles { _ = cut.snip(tip_of(lock)) }

  for _ in 0..4000 {
    cut.drift(0.05)
    expect cut.clippings.all(it => 0.0 < it.at.x < room_width and 0.0 < it.at.y < room_height)
  }
}

test "eight steps finish the haircut, and the talk keeps pace" {
  var cut = Haircut(), spoken = List<Int>()
  while not cut.is_done() {
    cut.step()
    spoken.push(cut.lines_spoken(8))
  }

  expect spoken == [1, 2, 3, 4, 5, 6, 7, 8]
}
