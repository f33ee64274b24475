import ./journal { Store }
import ./testing/histories { expect_same_history, freeing_steps }
import ./testing/random_traces { random_run }
import ./trace

// Runs statements that are separated by semicolons.
fn run_all(statements: Str, keeps_journal: Bool = false) -> Machine {
  var machine = Machine(keeps_journal), names = trace.Names()
  for index, line in statements.split(';').list() {
    if trace.parse(line, edit names) is some(statement) { machine.run(statement, index + 1) }
  }

  machine
}

fn finished(statements: Str) -> History { run_all(statements).finish() }

fn death_steps_in(statements: Str) -> List<Int> {
  finished(statements).lifetimes[1..].map(life => life.died)
}

test "a write contaminates in both directions, and clearing it doesn't undo that" {
  expect freeing_steps(finished("call f; a = new 1; call g a; b = new 1; return; return")) == [6, 5]
  write = each("a.x = b", "b.x = a")
  expect freeing_steps(finished("call f; a = new 1; call g a; b = new 1; {write}; return; return"))
    == [7, 7]
  expect freeing_steps(finished("a = new 1; call g a; b = new 1; a.x = b; a.x = null; return"))
    == [0, 0]
}

test "a returned object goes to the caller, even if the caller ignores it" {
  call = each("call g", "a = call g")
  expect freeing_steps(finished("call f; {call}; b = new 1; return b; return")) == [5]
  expect freeing_steps(finished("call f; a = call g; b = new 1; return b; return a")) == [0]
}

test "what's linked to `global` is never freed" {
  expect freeing_steps(finished("call f; a = new 1; b = new 1; global.x = a; return")) == [0, 5]
}

test "a field gives back what was written, and is null until then" {
  expect freeing_steps(
    finished("a = new 1; a.x = a; call f a; b = a.x; c = new 1; b.y = c; return")
  ) == [0, 0]
  expect run_all("a = new 1; b = a.x; b.y = a") fails :null_holder(_)
  expect run_all("a = new 1; a.x = a; a.x = null; b = a.x; c = b.x") fails :null_holder(_)
}

test "arguments are all read before any parameter is set" {
  expect run_all("a = new 1; b = null; call f a=b b=a; b.x = b").heap.now == 4
  expect run_all("a = new 1; b = null; call f a=b b=a; a.x = a") fails :null_holder(_)
}

test "a bare return sets the destination to null" {
  expect run_all("a = new 1; a = call f; return; a.x = a") fails :null_holder(_)
}

test "mistakes" {
  expect run_all(
    each("a = b", "a = new 1; call f; b = a", "call f; a = new 1; return; b = a")
  ) fails :unknown_variable(_)
  expect run_all("a = new 1; call f a a") fails :repeated_parameter(_)
  expect run_all(each("return", "call f; return; return")) fails :return_outside_call
  expect run_all("a = new 9223372036854775807; a = new 1") fails :too_many_bytes
}

test "an object dies when its last path from a variable goes" {
  expect death_steps_in("a = new 1; a = new 1; a = a") == [2, 4]
  expect death_steps_in("a = new 1; b = new 1; a.x = b; b.x = a; b = null; a = null") == [6, 6]
  expect death_steps_in("a = new 1; b = new 1; a.x = b; b = null; a.x = null; a = null") == [6, 5]
  expect death_steps_in("call f; a = new 1; return a; b = call f; a = new 1; return a") == [3, 7]
}

test "only a write that merges is a link, and the same write in the same function is one site" {
  body = "b = new 1; a.x = b; a.y = b; return"
  history = finished("a = new 1; call f a; {body}; call g a; {body}; call f a; {body}")
  expect history.links.map(link => (link.line, link.site)) == [(4, 0), (9, 1), (14, 0)]
}

test "every object dies and is freed when the model says" (seed: u64, length: u8) {
  expect_same_history(random_run(seed, length))
}

test "a journal has every write, whether or not it merged, and is only kept if it's asked for" {
  statements = "call f; a = new 1; b = a; a.x = global; a.x = global; a.y = null; return b"
  var plain = run_all(statements), keeping = run_all(statements, keeps_journal: true)
  expect plain.take_journal() is none

  journal = keeping.take_journal() else panic("it was asked for")
  [site] = journal.sites.keys() else panic("the two writes of `global` share a site")
  expect journal.events == [
    :call,
    :allocate,
    :store(Store { holder: 1, target: 0, line: 4, journal_site: 0 }),
    :store(Store { holder: 1, target: 0, line: 5, journal_site: 0 }),
    :clear(1, site.write.field + 1),
    :leave(1, 7),
  ]
  expect keeping.finish() == plain.finish()
}
