fn burst(id: Identity, heard_at: Duration?, opens: Duration) -> Request {
  Request { id, heard_at, opens, closes: opens + 70ms }
}

test "bursts that only touch are taken in order of time" {
  expect choose([burst(1, 1s, 5070ms), burst(2, 4s, 5000ms)], none) == 1
  expect choose([], none) is none
}

test "the balloon unheard for longest wins a conflict, even if its burst starts later" {
  expect choose([burst(1, 4s, 5000ms), burst(2, 3s, 5069ms)], none) == 1
}

test "a tie goes to the lower identity" {
  expect choose([burst(9, 4s, 5000ms), burst(2, 4s, 5010ms), burst(5, 4s, 5020ms)], none) == 1
}

test "a claim only takes the receiver from balloons that were heard more recently" {
  bursts = [burst(1, 4s, 5000ms), burst(2, 2s, 5500ms)]
  search = Request { id: 3, heard_at: 3s, opens: 4500ms, closes: 6500ms }
  expect choose(bursts, search) == 1
  expect choose(bursts, Request { ..search, heard_at: none }) is none
}

test "some burst is always chosen" (first: Request, others: List<Request>) {
  expect choose(others + [first], none) is not none
}
