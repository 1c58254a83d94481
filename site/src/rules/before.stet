// Which of a style's operations are done before the line, and which are left for it.
import ./factory { Factory }
import ./operation { Operation, operations_for }
import ./precedence { prerequisites }
import ./style { Style }

// A tick isn't enough, since work can't be done ahead of something that it waits for.
pub spec fn is_done_before(operation: Operation, style: Style, factory: Factory) -> Bool {
  decreases Int(operation)

  style.has(operation.detail)
    and factory.ticked.has(operation)
    and every earlier in prerequisites(operation) {
      not style.has(earlier.detail) or is_done_before(earlier, style, factory)
    }
}

pub spec fn is_line_work(operation: Operation, style: Style, factory: Factory) -> Bool {
  style.has(operation.detail) and not is_done_before(operation, style, factory)
}

// The listed order has each operation after all that it waits for, so one pass is enough.
pub fn work_before(style: Style, factory: Factory) -> List<Operation> {
  claim every operation: Operation {
    result.count(it => it == operation)
      == if is_done_before(operation, style, factory) { 1 } else { 0 }
  }

  var done = List<Operation>()
  for at, operation in Operation.all {
    invariant every other: Operation {
      done.count(it => it == other)
        == if Int(other) < at and is_done_before(other, style, factory) { 1 } else { 0 }
    }

    prove every earlier in prerequisites(operation) { Int(earlier) < at }
    prove every earlier in prerequisites(operation) {
      done.has(earlier) == is_done_before(earlier, style, factory)
    }

    if factory.ticked.has(operation)
        and style.has(operation.detail)
        and awaited_on_line(operation, style, done).is_empty() {
      done.push(operation)
    }
  }

  done
}

// What this operation waits for in this style, other than the work that's done before the line.
pub fn awaited_on_line(operation: Operation, style: Style, before: [Operation]) -> List<Operation> {
  prerequisites(operation).filter(it => style.has(it.detail) and not before.has(it))
}

pub fn line_work(style: Style, factory: Factory) -> List<Operation> {
  before = work_before(style, factory)
  operations_for(style).filter(it => not before.has(it))
}
