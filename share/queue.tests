fn second(count: Int) -> Moment { Moment.from_seconds(1_000 + count) }

fn queue_of(people: List<Text>, since: Int) -> Queue { Queue { people, began_at: second(since) } }

test "a turn is over at exactly its length, and the next begins then" {
  queue = queue_of(["ann", "bo", "cy"], 0)
  expect queue.at(second(30) - 1us, 30) == queue
  expect queue.at(second(30), 30) == queue_of(["bo", "cy"], 30)
  expect queue.at(second(70), 30) == queue_of(["cy"], 60)
  expect queue.at(second(each(90, 1_000_000_000)), 30) == Queue {}
}

test "a clock that's set back takes nobody's turn" {
  queue = queue_of(["ann", "bo"], 0)
  expect queue.at(second(each(-1, -500)), 30) == queue
}

test "people join at the back, and the first has the turn from then" {
  queue = Queue {}.joined_by("ann", second(4)).joined_by("bo", second(5))
  expect queue == queue_of(["ann", "bo"], 4)
}

test "only its holder's leaving begins a new turn" {
  queue = queue_of(["ann", "bo", "cy"], 0)
  expect queue.left_by("ann", second(10)) == queue_of(["bo", "cy"], 10)
  expect queue.left_by("bo", second(10)) == queue_of(["ann", "cy"], 0)
  expect queue.left_by("di", second(10)) == queue
}

test "the seconds left are rounded up" {
  (gone_by, left) = each((0s, 30), (999ms, 30), (5s, 25), (29_999ms, 1))
  expect queue_of(["ann"], 0).seconds_left(second(0) + gone_by, 30) == left
}
