// The variables of every running call, on one stack. A lookup takes constant time, however deep the
// calls are and however many variables they have.
import ./collector { Call, Object }
import ./trace { Name }

pub data Variable {
  name: Name,
  call: Call,
  object: Object?,
  shadows: Size?,  // the position of an older call's variable of the same name
}

pub spec data Binding { object: Object? }

pub type Scopes {
  pub readonly variables: List<Variable> = [],
  newest: List<Size?> = [],  // by name, the position of the newest variable that has it
}
  claim every older, variable in @variables {
    every newer in older..@variables.size { variable.call <= @variables[newer].call }
  }

  // A call has one variable of each name at most, and `newest` and `shadows` skip none.
  claim every name, newest in @newest { is_last_named(@variables, name, newest, @variables.size) }
  claim every at, variable in @variables {
    variable.name < @newest.size and is_last_named(@variables, variable.name, variable.shadows, at)
  }

  claim every newer, variable in @variables {
    every older in 0..newer {
      @variables[older].name != variable.name or @variables[older].call < variable.call
    }
  }

// Says whether `position` is that of the last variable before `end` that has the name, if any has.
spec fn is_last_named(variables: [Variable], name: Int, position: Size?, end: Int) -> Bool {
  is_named = if position is some(at) {
    at < end and at < variables.size and variables[at].name == name
  } else {
    true
  }

  is_named and every at, variable in variables {
    if at < end and variable.name == name { position is some(last) and at <= last }
  }
}

pub fn Scopes.new() -> Scopes {
  claim result.variables.is_empty()

  Scopes {}
}

pub spec fn Scopes.position(self, call: Int, name: Int) -> Int? {
  @variables.find_where(variable => variable.call == call and variable.name == name)
}

// What a call's variable holds, or none if the call hasn't set it.
pub spec fn Scopes.binding(self, call: Int, name: Int) -> Binding? {
  opaque

  Binding { object: @variables[try @position(call, name)].object }
}

// Returns the position of the innermost call's variable, if it has one of that name.
pub fn Scopes.find(self, innermost: Call, name: Name) -> Size? {
  proved require every variable in @variables { variable.call <= innermost }
  claim result == @position(innermost, name)
  claim every at, variable in @variables {
    (result == at) == (variable.call == innermost and variable.name == name)
  }

  position = try try @newest.get(name)
  if @variables[position].call == innermost { position } else { none }
}

// Sets or adds a variable of the innermost call, and returns what it held.
pub fn Scopes.set(edit self, innermost: Call, name: Name, object: Object?) -> Object? {
  proved require every variable in @variables { variable.call <= innermost }
  spec before = old @variables
  spec found = old @position(innermost, name)
  spec changed = found else before.size
  claim @variables.size == max(before.size, changed + 1)
  claim result == if found is some(at) { before[at].object } else { none }
  claim every at, variable in @variables {
    if at == changed {
      variable.call == innermost and variable.name == name and variable.object == object
    } else {
      variable == before[at]
    }
  }

  claim every call: Call {
    every other: Name {
      @binding(call, other)
        == if call == innermost and other == name {
          Binding { object }
        } else {
          (old self).binding(call, other)
        }
    }
  }

  if @find(innermost, name) is some(position) {
    return replace(edit @variables[position].object, object)
  }

  @newest.grow_to(name + 1, none)
  shadows = replace(edit @newest[name], @variables.size)
  @variables.push(Variable { name, call: innermost, object, shadows })
  none
}

// Removes one of the innermost call's variables. Returns none once it has no more.
pub fn Scopes.pop(edit self, innermost: Call) -> Variable? {
  proved require every variable in @variables { variable.call <= innermost }
  claim if result is some(variable) {
    old @variables == @variables + [variable]
  } else {
    @variables == old @variables and every variable in @variables { variable.call < innermost }
  }

  claim every call in 0..innermost {
    every name: Name { @binding(call, name) == (old self).binding(call, name) }
  }

  if @variables.last()?.call != innermost { return none }
  variable = try @variables.pop()
  @newest[variable.name] = variable.shadows
  variable
}
