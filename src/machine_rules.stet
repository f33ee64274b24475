// What each statement means, for the claims on `Machine.run`. None of this is compiled, and it has
// to stay apart from the code that it judges.
part of machine

spec fn Machine.sizes(self) -> [Amount] { @allocations.map(allocation => allocation.bytes) }

// Says whether the operand is `null`, `global`, or a variable that the current call has set.
spec fn Machine.knows(self, operand: Operand) -> Bool {
  name = operand else return true
  name == global or @heap.scopes.position(@collector.current, name) is not none
}

spec fn Machine.value_of(self, operand: Operand) -> Object? {
  name = try operand
  if name == global { return global_object }
  @heap.scopes.variables[try @heap.scopes.position(@collector.current, name)].object
}

// What each statement does to the variables.
spec fn Machine.binding_after(self, statement: Statement, call: Call, name: Name) -> Binding? {
  is_current = call == @collector.current
  match statement {
    :allocate(variable, _) if is_current and name == variable => Binding {
      object: @collector.object_count(),
    }
    :assign(variable, value) if is_current and name == variable => Binding {
      object: @value_of(value),
    }
    :load(variable, holder, field) if is_current and name == variable => Binding {
      object: @heap.fields.get((try @value_of(holder), field)),
    }
    :call(_, arguments, _) if call == @collector.call_count() => @argument_for(arguments, name)
    :leave(_) if is_current => none
    :leave(value) if call == @collector.caller() and @stack.last()?.destination == name => Binding {
      object: @value_of(value),
    }
    else => @heap.scopes.binding(call, name)
  }
}

spec fn Machine.argument_for(self, arguments: [Argument], name: Name) -> Binding? {
  argument = try arguments.first_where(argument => argument.parameter == name)
  Binding { object: @value_of(argument.value) }
}

spec fn Machine.field_after(self, statement: Statement, holder: Object, field: Name) -> Object? {
  if statement is :store(write) and holder == @value_of(write.holder) and field == write.field {
    @value_of(write.value)
  } else {
    @heap.fields.get((holder, field))
  }
}

// An own call starts as the allocator. It passes to the caller only with the returned object, and
// only if the returning call was its own call or had its group.
spec fn Machine.own_call_after(self, statement: Statement, object: Object) -> Call {
  current = @collector.current
  own_call = @allocations.get(object)?.own_call else return current
  is_returned = statement is :leave(value) and @value_of(value) == object
  if is_returned and (own_call == current or @collector.tie(object) == current) {
    @collector.caller()
  } else {
    own_call
  }
}

spec fn Machine.stack_after(self, statement: Statement) -> [Frame] {
  match statement {
    :call(function, _, destination) => @stack + [Frame { function, destination }]
    :leave(_) => @stack[..max(@stack.size - 1, 0)]
    else => @stack
  }
}

spec fn Machine.is_mistake(self, statement: Statement) -> Bool {
  match statement {
    :allocate(_, bytes) => @sizes().sum() + bytes > Int.max_value()
    :assign(_, value) => not @knows(value)
    :load(_, holder, _) => @value_of(holder) is none
    :store(write) => @value_of(write.holder) is none or not @knows(write.value)
    :call(_, arguments, _) => @is_mistaken_call(arguments)
    :leave(value) => @collector.current == top_level or not @knows(value)
  }
}

spec fn Machine.is_mistaken_call(self, arguments: [Argument]) -> Bool {
  repeats_parameter(arguments) or any argument in arguments { not @knows(argument.value) }
}

spec fn repeats_parameter(arguments: [Argument]) -> Bool {
  any later, argument in arguments {
    any earlier in 0..later { arguments[earlier].parameter == argument.parameter }
  }
}

spec fn Machine.merges(self, write: Write) -> Bool {
  @value_of(write.holder) is some(holder)
    and @value_of(write.value) is some(target)
    and @collector.group(holder) != @collector.group(target)
}

spec fn is_after_write(now: Collector, before: Machine, write: Write) -> Bool {
  if before.value_of(write.holder) is some(holder)
      and before.value_of(write.value) is some(target) {
    is_after_merge(now, before.collector, holder, target)
  } else {
    is_unchanged(now, before.collector)
  }
}
