import ./helpers { second, seconds_window, story_at }

test "the higher score wins, and then the lower number, whenever they were published" {
  expect story_at(9, 0, 5).outranks(story_at(1, 50, 4))
  expect story_at(9, 0, -1).outranks(story_at(1, 50, Int.min_value()))
  expect story_at(1, each(0, 50), 5).outranks(story_at(2, 25, 5))
  expect not story_at(1, 0, 5).outranks(story_at(1, 0, 5))
}

test "a window includes its start and excludes its end" {
  window = seconds_window(10, 20)
  expect [9, 10, 19, 20].map(time => window.has(second(time))) == [false, true, true, false]
  expect Window {}.has(second(each(-5, 0, 5)))
}

test "a window skips the branches on either side of it" {
  window = seconds_window(10, 20)
  expect not window.meets(story_at(0, 0, 0).key(), story_at(7, 9, 0).key())
  expect window.meets(story_at(0, 0, 0).key(), story_at(7, 10, 0).key())
  expect window.meets(story_at(0, 19, 0).key(), none)
  expect not window.meets(story_at(0, 20, 0).key(), none)
}
