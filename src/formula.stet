// Arithmetic formulas on whole numbers, and the values that they produce.
import scan
import ./tokens { read_name, read_number }

// A calculation that goes wrong gives an error value, which flows downstream like any other.
pub type Value = number(Int) | divided_by_zero | overflow

pub fn Value.text(self) -> Text {
  match self {
    :number(number) => "{number}"
    :divided_by_zero => "#DIV/0"
    :overflow => "#OVERFLOW"
  }
}

table Operator | symbol: Str | precedence: Int {
  add          | "+"         | 1
  subtract     | "-"         | 1
  multiply     | "*"         | 2
  divide       | "/"         | 2
}

// If both sides are errors, the result is the left one.
fn Operator.apply(self, left: Value, right: Value) -> Value {
  claim result == exact_result(self, left, right)

  :number(a) = left else return left
  :number(b) = right else return right
  if self is :divide and b == 0 { return :divided_by_zero }
  answer = match self {
    :add => a.checked_add(b)
    :subtract => a.checked_sub(b)
    :multiply => a.checked_mul(b)
    :divide => a.checked_div(b)
  }

  if answer is some(number) { :number(number) } else { :overflow }
}

type Step = literal(Int) | input(Size) | negate | apply(Operator)

// The steps are in postfix order, so that neither reading nor evaluating a formula recurses,
// however deeply it nests.
pub type Formula {
  pub readonly inputs: List<Text>,  // The names that it mentions, each once, in order.
  steps: List<Step>,
}
  claim every later in 0..@inputs.size {
    every earlier in 0..later { @inputs[earlier] != @inputs[later] }
  }

// `values` has a value for each of the formula's inputs.
pub fn Formula.evaluate(self, values: [Value]) -> Value {
  claim result == @value_for(values)

  var stack = List<Value>()
  for done, step in @steps {
    invariant stack == stack_after(@steps[..done], values)

    value: Value = match step {
      :literal(number) => :number(number)
      :input(index) => values[index]
      :negate => Operator.subtract.apply(:number(0), pop_operand(edit stack))
      :apply(operator) => {
        right = pop_operand(edit stack)
        operator.apply(pop_operand(edit stack), right)
      }
    }

    stack.push(value)
  }

  pop_operand(edit stack)
}

fn pop_operand(edit stack: List<Value>) -> Value {
  stack.pop() else panic("the parser puts each operator after its operands")
}

// What a formula means, for claims. A step that lacks an operand can't come from the parser, and
// `evaluate` panics at one, so what it's given here doesn't matter.
pub spec fn Formula.value_for(self, values: [Value]) -> Value {
  opaque
  from_top(stack_after(@steps, values), 0)
}

spec fn stack_after(steps: [Step], values: [Value]) -> [Value] {
  step = steps.last() else return []
  stack = stack_after(steps[..steps.size - 1], values)
  match step {
    :literal(number) => stack + [Value.number(number)]
    :input(index) => stack + [values.get(index) else :overflow]
    :negate =>
      stack[..max(stack.size - 1, 0)] + [exact_result(:subtract, :number(0), from_top(stack, 0))]
    :apply(operator) => stack[..max(stack.size - 2, 0)]
      + [exact_result(operator, from_top(stack, 1), from_top(stack, 0))]
  }
}

spec fn from_top(stack: [Value], depth: Int) -> Value {
  stack.get(stack.size - 1 - depth) else :overflow
}

// The arithmetic here has no limit, so a result is either exact or an error.
spec fn exact_result(operator: Operator, left: Value, right: Value) -> Value {
  :number(a) = left else return left
  :number(b) = right else return right
  match operator {
    :add => within_64_bits(a + b)
    :subtract => within_64_bits(a - b)
    :multiply => within_64_bits(a * b)
    :divide => if b == 0 { :divided_by_zero } else { within_64_bits(a / b) }
  }
}

spec fn within_64_bits(number: Int) -> Value {
  if Int.min_value() <= number <= Int.max_value() { :number(number) } else { :overflow }
}

// What the parser has read, but can't add to the steps until it has seen what follows.
type Pending = parenthesis | negate | operator(Operator)

type Parser { inputs: Map<Text, Size> = Map(), steps: List<Step> = [], pending: List<Pending> = [] }

// Reads a formula by the shunting-yard algorithm, and stops at the first thing that can't continue
// it.
pub fn read_formula(edit input: scan.Scanner) -> Formula {
  var parser = Parser {}
  loop {
    parser.read_operand(edit input)
    while input.eat_token(")") {
      parser.flush(0)
      if parser.pending.pop() is none {
        fail input.error_at(input.offset() - 1, "this ) has no matching (")
      }
    }

    operator = read_operator(edit input) else break
    parser.flush(operator.precedence)
    parser.pending.push(:operator(operator))
  }

  parser.flush(0)
  if not parser.pending.is_empty() { fail input.error("expected )") }
  Formula { inputs: parser.inputs.keys(), steps: parser.steps }
}

fn read_operator(edit input: scan.Scanner) -> Operator? {
  for operator in Operator.all {
    if input.eat_token(operator.symbol) { return operator }
  }

  none
}

// Reads a number or a name, with any opening parentheses and minus signs before it.
fn Parser.read_operand(edit self, edit input: scan.Scanner) {
  loop {
    _ = input.skip_to_token()
    if input.rest.trim_prefix("-").get(0) is some(first) and first.is_digit() {
      return @steps.push(:literal(read_number(edit input)))
    } else if input.eat("(") {
      @pending.push(:parenthesis)
    } else if input.eat("-") {
      @pending.push(:negate)
    } else {
      name = read_name(edit input) else fail input.error("expected a number, a name or (")
      return @steps.push(:input(@inputs.get_or_insert(name, @inputs.size)))
    }
  }
}

// Adds the pending operators that bind at least this tightly, as far back as an open parenthesis.
fn Parser.flush(edit self, precedence: Int) {
  while @pending.last() is some(pending) {
    match pending {
      :negate => @steps.push(:negate)
      :operator(operator) if operator.precedence >= precedence => @steps.push(:apply(operator))
      :operator(_) | :parenthesis => return
    }

    _ = @pending.pop()
  }
}
