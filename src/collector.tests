test "a return frees what its call allocated, and nothing older" {
  var collector = Collector()
  outer = collector.allocate()
  collector.enter_call()
  inner = collector.allocate()
  expect collector.freed_at(inner) is none

  _ = collector.leave_call(none, 4)
  expect collector.freed_at(inner) == 4 and collector.freed_at(outer) is none
}

test "a merged group takes the older frame, whichever way the write points" {
  var collector = Collector()
  collector.enter_call()
  older = collector.allocate()
  collector.enter_call()
  newer = collector.allocate()
  (first, second) = each((older, newer), (newer, older))
  expect collector.merge(first, second)
  expect not collector.merge(second, first)

  _ = collector.leave_call(none, 7)
  expect collector.freed_at(newer) is none

  _ = collector.leave_call(none, 8)
  expect collector.freed_at(newer) == 8 and collector.freed_at(older) == 8
}

test "returning an object ties its whole group to the caller" {
  var collector = Collector()
  collector.enter_call()
  collector.enter_call()
  answer = collector.allocate()
  linked = collector.allocate()
  apart = collector.allocate()
  _ = collector.merge(linked, answer)
  expect collector.leave_call(answer, 7)
  _ = collector.leave_call(none, 8)
  expect collector.freed_at(apart) == 7
  expect collector.freed_at(answer) == 8 and collector.freed_at(linked) == 8
}

test "a group that's passed to the caller early moves just once" {
  var collector = Collector()
  collector.enter_call()
  collector.enter_call()
  answer = collector.allocate()
  expect collector.pass_to_caller(answer) and not collector.pass_to_caller(answer)
  _ = collector.leave_call(none, 4)
  _ = collector.leave_call(none, 5)
  expect collector.freed_at(answer) == 5
}

test "returning an older call's object doesn't bring its end forward" {
  var collector = Collector()
  oldest = collector.allocate()
  collector.enter_call()
  collector.enter_call()
  expect not collector.leave_call(oldest, 4)
  _ = collector.leave_call(none, 5)
  expect collector.freed_at(oldest) is none
}

test "a later call at the same depth doesn't bring a freed group back" {
  var collector = Collector()
  collector.enter_call()
  object = collector.allocate()
  _ = collector.leave_call(none, 3)
  collector.enter_call()
  expect collector.freed_at(object) == 3
}
