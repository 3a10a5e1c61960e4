// Arithmetic formulas on whole numbers, and the values that they produce.
import scan
import ./tokens { read_name, read_number }

// A calculation that goes wrong gives an error value, which flows downstream like any other.
pub type Value = number(Int) | divided_by_zero | overflow

pub fn Value.text(self) -> Text {
  match self {
    :number(number) => "{number}"
    :divided_by_zero => "#DIV/0"
    :overflow => "#OVERFLOW"
  }
}

table Operator | symbol: Str | precedence: Int {
  add          | "+"         | 1
  subtract     | "-"         | 1
  multiply     | "*"         | 2
  divide       | "/"         | 2
}

// If both sides are errors, the result is the left one.
fn Operator.apply(self, left: Value, right: Value) -> Value {
  :number(a) = left else return left
  :number(b) = right else return right
  if self is :divide and b == 0 { return :divided_by_zero }
  answer = match self {
    :add => a.checked_add(b)
    :subtract => a.checked_sub(b)
    :multiply => a.checked_mul(b)
    :divide => a.checked_div(b)
  }

  if answer is some(number) { :number(number) } else { :overflow }
}

type Step = literal(Int) | input(Size) | negate | apply(Operator)

// The steps are in postfix order, so that neither reading nor evaluating a formula recurses,
// however deeply it nests.
pub type Formula {
  pub readonly inputs: List<Text>,  // The names that it mentions, each once, in order.
  steps: List<Step>,
}
  claim every later in 0..@inputs.size {
    every earlier in 0..later { @inputs[earlier] != @inputs[later] }
  }

// `values` has a value for each of the formula's inputs.
pub fn Formula.evaluate(self, values: [Value]) -> Value {
  var stack = List<Value>()
  for step in @steps {
    value: Value = match step {
      :literal(number) => :number(number)
      :input(index) => values[index]
      :negate => Operator.subtract.apply(:number(0), pop_operand(edit stack))
      :apply(operator) => {
        right = pop_operand(edit stack)
        operator.apply(pop_operand(edit stack), right)
      }
    }

    stack.push(value)
  }

  pop_operand(edit stack)
}

fn pop_operand(edit stack: List<Value>) -> Value {
  stack.pop() else panic("the parser puts each operator after its operands")
}

// What the parser has read, but can't add to the steps until it has seen what follows.
type Pending = parenthesis | negate | operator(Operator)

type Parser { inputs: Map<Text, Size> = Map(), steps: List<Step> = [], pending: List<Pending> = [] }

// Reads a formula by the shunting-yard algorithm, and stops at the first thing that can't continue
// it.
pub fn read_formula(edit input: scan.Scanner) -> Formula {
  var parser = Parser {}
  loop {
    parser.read_operand(edit input)
    while input.eat_token(")") {
      parser.flush(0)
      if parser.pending.pop() is none {
        fail input.error_at(input.offset() - 1, "this ) has no matching (")
      }
    }

    operator = read_operator(edit input) else break
    parser.flush(operator.precedence)
    parser.pending.push(:operator(operator))
  }

  parser.flush(0)
  if not parser.pending.is_empty() { fail input.error("expected )") }
  Formula { inputs: parser.inputs.keys(), steps: parser.steps }
}

fn read_operator(edit input: scan.Scanner) -> Operator? {
  for operator in Operator.all {
    if input.eat_token(operator.symbol) { return operator }
  }

  none
}

// Reads a number or a name, with any opening parentheses and minus signs before it.
fn Parser.read_operand(edit self, edit input: scan.Scanner) {
  loop {
    _ = input.skip_to_token()
    if input.rest.trim_prefix("-").get(0) is some(first) and first.is_digit() {
      return @steps.push(:literal(read_number(edit input)))
    } else if input.eat("(") {
      @pending.push(:parenthesis)
    } else if input.eat("-") {
      @pending.push(:negate)
    } else {
      name = read_name(edit input) else fail input.error("expected a number, a name or (")
      return @steps.push(:input(@inputs.get_or_insert(name, @inputs.size)))
    }
  }
}

// Adds the pending operators that bind at least this tightly, as far back as an open parenthesis.
fn Parser.flush(edit self, precedence: Int) {
  while @pending.last() is some(pending) {
    match pending {
      :negate => @steps.push(:negate)
      :operator(operator) if operator.precedence >= precedence => @steps.push(:apply(operator))
      :operator(_) | :parenthesis => return
    }

    _ = @pending.pop()
  }
}

// Reads a text that holds just a formula.
pub fn parse(text: Str) -> Formula {
  var input = scan.new(text)
  formula = read_formula(edit input)
  input.expect_end()
  formula
}
