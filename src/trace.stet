// Reads the lines of a trace. README.md describes the statements.

// A variable's, a field's or a function's name. They're numbered from 0 in order of first use.
pub type Name = Size

// A variable, or none for `null`.
pub type Operand = Name?

// The one variable that every call sees. Its object's fields are the program's global variables.
pub const global: Name = 0

pub type Amount = Int where it >= 0  // in bytes

pub data Write { holder: Name, field: Name, value: Operand }
pub data Argument { parameter: Name, value: Operand }

pub type Statement =
  | allocate(variable: Name, bytes: Amount)
  | assign(variable: Name, value: Operand)
  | load(variable: Name, holder: Name, field: Name)
  | store(Write)
  | call(function: Name, arguments: List<Argument>, destination: Name?)
  | leave(value: Operand)

pub table SyntaxError | message: Str {
  no_variable         | "expected a variable"
  no_field            | "expected a field after the dot"
  no_function         | "expected a function after `call`"
  no_equals           | "expected `=`"
  bad_size            | "expected a size in bytes, from 0 to 9223372036854775807"
  sets_global         | "`global` can't be set or be a parameter, but its fields can be written"
  extra_text          | "expected the end of the line"
  carriage_return     | "expected a line feed after the carriage return"
}

pub type Names { numbers: Map<List<u8>, ()> }

pub fn Names.new() -> Names {
  var names = Names { numbers: Map() }
  _ = names.number("global")
  names
}

fn Names.number(edit self, word: [u8]) -> Name { @numbers.position_or_insert(word, ()) }

pub fn Names.text(self, name: Name) -> Text { @numbers.key_at(name).utf8_lossy() }

// Spells a write as a trace would.
pub fn Names.write_text(self, write: Write) -> Text {
  value = if write.value is some(name) { @text(name) } else { "null" }
  "{@text(write.holder)}.{@text(write.field)} = {value}"
}

const blank = ascii_set(" \t")
const name_bytes = ascii_set_where(c => c is 'a'..='z' | 'A'..='Z' | '0'..='9' | '_')

// What's left of a line. It never starts with a blank.
type Scanner { rest: [u8] }

fn Scanner.skip(edit self, count: Size) { @rest = @rest[@rest.skip(count, blank)..] }

fn Scanner.is_done(self) -> Bool { @rest.is_empty() or @rest[0] == '#' }

fn Scanner.eat(edit self, symbol: u8) -> Bool {
  if @rest.first() != symbol { return false }
  @skip(1)
  true
}

// The word is empty if something else comes next.
fn Scanner.word(edit self) -> [u8] {
  word = @rest[..@rest.skip(0, name_bytes)]
  @skip(word.size)
  word
}

// Returns none for a line that's blank or only a comment.
pub fn parse(line: [u8], edit names: Names) -> Statement? {
  // An editor may show this as a line break, so a comment mustn't run on past it.
  if line.has('\r') { fail SyntaxError.carriage_return }

  var scanner = Scanner { rest: line }
  scanner.skip(0)
  if scanner.is_done() { return none }

  statement = parse_statement(edit scanner, edit names)
  if not scanner.is_done() { fail SyntaxError.extra_text }

  statement
}

fn parse_statement(edit scanner: Scanner, edit names: Names) -> Statement {
  first = scanner.word()
  if first == "call" { return parse_call(edit scanner, edit names, none) }
  if first == "return" {
    return :leave(if scanner.is_done() { none } else { operand(scanner.word(), edit names) })
  }

  target = variable(first, edit names)
  written_field = parse_field(edit scanner, edit names)
  if not scanner.eat('=') { fail SyntaxError.no_equals }

  source = scanner.word()
  if written_field is some(field) {
    return :store(Write { holder: target, field, value: operand(source, edit names) })
  }

  if target == global { fail SyntaxError.sets_global }
  if source == "call" { return parse_call(edit scanner, edit names, target) }
  if source == "new" {
    bytes = scanner.word().parse_digits(10) else fail SyntaxError.bad_size
    return :allocate(target, bytes)
  }

  holder = operand(source, edit names) else return :assign(target, none)
  field = parse_field(edit scanner, edit names) else return :assign(target, holder)
  :load(target, holder, field)
}

// Returns none if a dot doesn't come next.
fn parse_field(edit scanner: Scanner, edit names: Names) -> Name? {
  if not scanner.eat('.') { return none }
  word = scanner.word()
  if word.is_empty() { fail SyntaxError.no_field }

  names.number(word)
}

fn parse_call(edit scanner: Scanner, edit names: Names, destination: Name?) -> Statement {
  word = scanner.word()
  if word.is_empty() { fail SyntaxError.no_function }

  function = names.number(word)
  var arguments = List<Argument>()
  while not scanner.is_done() {
    parameter = variable(scanner.word(), edit names)
    if parameter == global { fail SyntaxError.sets_global }
    value = if scanner.eat('=') { operand(scanner.word(), edit names) } else { some(parameter) }
    arguments.push(Argument { parameter, value })
  }

  :call(function, arguments, destination)
}

fn variable(word: [u8], edit names: Names) -> Name {
  is_keyword = word == "call" or word == "return" or word == "new" or word == "null"
  if word.is_empty() or is_keyword { fail SyntaxError.no_variable }

  names.number(word)
}

fn operand(word: [u8], edit names: Names) -> Operand {
  if word == "null" { none } else { variable(word, edit names) }
}
