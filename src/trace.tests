const a: Name = 10
const b: Name = 11
const f: Name = 12

// Parses a line, with the names a, b and f numbered as above.
fn parsed(line: [u8]) -> Statement? {
  var names = Names()
  while names.numbers.size < a { _ = names.number("unused {names.numbers.size}") }
  for word in ["a", "b", "f"] { _ = names.number(word) }
  parse(line, edit names)
}

test "each kind of statement" {
  expect parsed("a = new 64") == :allocate(a, 64)
  expect parsed("a = b") == :assign(a, b)
  expect parsed("a = null") == :assign(a, none)
  expect parsed("a = b.f") == :load(a, b, f)
  expect parsed("a.f = b") == :store(Write { holder: a, field: f, value: b })
  expect parsed("a.f = null") == :store(Write { holder: a, field: f, value: none })
  expect parsed("call f") == :call(f, [], none)
  expect parsed("b = call f a") == :call(f, [Argument { parameter: a, value: a }], b)
  expect parsed("call f a=b b=null")
    == :call(f, [Argument { parameter: a, value: b }, Argument { parameter: b, value: none }], none)
  expect parsed("return") == :leave(none)
  expect parsed("return null") == :leave(none)
  expect parsed("return a") == :leave(a)
}

test "blanks and comments are skipped" {
  expect parsed(each("", " \t ", "# a = new 1", "  # é")) is none
  expect parsed(each("a=b.f", "\t a  =  b . f  ", "a = b.f# why")) == :load(a, b, f)
  expect parsed("return # a") == :leave(none)
}

test "a keyword can name a field or a function, and can begin a variable's name" {
  expect parsed(each("a.new = b", "a.0 = b", "call new", "newest = caller")) is not none
}

test "a size is any Int that isn't negative" {
  expect parsed("a = new 0") == :allocate(a, 0)
  expect parsed("a = new 9223372036854775807") == :allocate(a, Int.max_value())
  expect parsed("a = new " + each("", "-1", "8k", "9223372036854775808")) fails :bad_size
}

test "`global` is read and written through, but never set" {
  expect parsed("global.f = a") == :store(Write { holder: global, field: f, value: a })
  expect parsed("a = global.f") == :load(a, global, f)
  expect parsed(each("global = a", "global = new 8", "call f global")) fails :sets_global
}

test "mistakes" {
  expect parsed(
    each("= a", "a =", "null = a", "a.f = new 8", "call f a=", "call f a, b", "é = a")
  ) fails :no_variable
  expect parsed(each("a. = b", "a = b.")) fails :no_field
  expect parsed(each("call", "a = call")) fails :no_function
  expect parsed(each("a", "a b", "a.f.f = b")) fails :no_equals
  expect parsed(each("a = new 1.5", "a = null.f", "a.f = b.f", "return a b")) fails :extra_text
}

test "a write is spelled one way, however it was typed" {
  var names = Names()
  some(:store(write)) = parse(" tree . left=leaf # note", edit names) else panic("it's a write")
  expect names.write_text(write) == "tree.left = leaf"
}

test "no line makes the parser panic" (line: List<u8>) {
  _ = parsed(line) catch _ {}
}
