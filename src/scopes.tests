test "a call sees only its own variables, and its caller's come back afterward" {
  var scopes = Scopes()
  expect scopes.set(0, name: 3, object: 7) is none
  expect scopes.find(1, name: 3) is none

  expect scopes.set(1, name: 3, object: 8) is none
  expect scopes.set(1, name: 3, object: 9) == 8
  expect scopes.pop(1)?.object == 9
  expect scopes.pop(1) is none

  expect scopes.find(0, name: 3) is some(at) and scopes.variables[at].object == 7
  expect scopes.find(0, name: each(2, 4)) is none
}
