// The variables of every running call, on one stack. A lookup takes constant time, however deep the
// calls are and however many variables they have.
import ./collector { Call, Object }
import ./trace { Name }

pub data Variable {
  name: Name,
  call: Call,
  object: Object?,
  shadows: Size?,  // the position of an older call's variable of the same name
}

pub type Scopes {
  pub readonly variables: List<Variable> = [],
  newest: List<Size?> = [],  // by name, the position of the newest variable that has it
}
  claim every older, variable in @variables {
    every newer in older..@variables.size { variable.call <= @variables[newer].call }
  }

pub fn Scopes.new() -> Scopes {
  claim result.variables.is_empty()

  Scopes {}
}

// Returns the position of the innermost call's variable, if it has one of that name.
pub fn Scopes.find(self, innermost: Call, name: Name) -> Size? {
  claim if result is some(at) { at < @variables.size and @variables[at].call == innermost }

  position = try try @newest.get(name)
  if @variables[position].call == innermost { position } else { none }
}

// Sets or adds a variable of the innermost call, and returns what it held.
pub fn Scopes.set(edit self, innermost: Call, name: Name, object: Object?) -> Object? {
  proved require every variable in @variables { variable.call <= innermost }
  claim @variables.size >= old @variables.size
  claim every at, variable in @variables {
    (variable.call == innermost and variable.object == object)
      or (at < old @variables.size and variable == (old @variables)[at])
  }

  if @find(innermost, name) is some(position) {
    return replace(edit @variables[position].object, object)
  }

  @newest.grow_to(name + 1, none)
  shadows = replace(edit @newest[name], @variables.size)
  @variables.push(Variable { name, call: innermost, object, shadows })
  none
}

// Removes one of the innermost call's variables. Returns none once it has no more.
pub fn Scopes.pop(edit self, innermost: Call) -> Variable? {
  proved require every variable in @variables { variable.call <= innermost }
  claim if result is some(variable) {
    old @variables == @variables + [variable]
  } else {
    @variables == old @variables and every variable in @variables { variable.call < innermost }
  }

  if @variables.last()?.call != innermost { return none }
  variable = try @variables.pop()
  @newest[variable.name] = variable.shadows
  variable
}
