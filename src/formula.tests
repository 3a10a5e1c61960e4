// Reads a text that holds just a formula.
pub fn formula_of(text: Str) -> Formula {
  var input = scan.new(text)
  formula = read_formula(edit input)
  input.expect_end()
  formula
}

fn calculate(text: Str) -> Text {
  formula = formula_of(text) catch e { return "column {e.column}: {e.message}" }
  formula.evaluate([]).text()
}

test calculate {
  "1 + 2 * 3"                 => "7"
  "(1 + 2) * 3"               => "9"
  "10 - 3 - 2"                => "5"
  "100 / 10 / 5"              => "2"
  "7 / 2"                     => "3"
  "-7 / 2"                    => "-3"
  "5-3"                       => "2"
  "2 * -(3 + 4) - -1"         => "-13"
  "-9223372036854775808"      => "-9223372036854775808"
  "1 / 0"                     => "#DIV/0"
  "0 * (1 / 0)"               => "#DIV/0"
  "9223372036854775807 + 1"   => "#OVERFLOW"
  "-9223372036854775808 / -1" => "#OVERFLOW"
  "--9223372036854775808"     => "#OVERFLOW"
  ""                          => "column 1: expected a number, a name or ("
  "1 +"                       => "column 4: expected a number, a name or ("
  "(1 + 2"                    => "column 7: expected )"
  "1 + 2)"                    => "column 6: this ) has no matching ("
  "1.5"                       => "column 1: expected a whole number"
  "9223372036854775808"       => "column 1: the number doesn't fit in 64 bits"
}

test "a name that's mentioned twice is one input" {
  formula = formula_of("b * a_1 - b")
  expect formula.inputs == ["b", "a_1"]
  expect formula.evaluate([:number(3), :number(5)]) == :number(12)
  expect formula.evaluate([:overflow, :divided_by_zero]) == :overflow
}

test "a formula can nest to any depth" {
  expect calculate("(1 + ".repeat(100_000) + "1" + ")".repeat(100_000)) == "100001"
}

type Term { is_subtracted: Bool, first: i8, second: i8 }

test "a sum of products matches plain arithmetic" (terms: List<Term>) {
  var text = "0", total = 0
  for term in terms {
    product = Int(term.first) * Int(term.second)
    text.add(" {if term.is_subtracted { "-" } else { "+" }} {term.first} * {term.second}")
    total += if term.is_subtracted { -product } else { product }
  }

  expect calculate(text) == "{total}"
}

type Operand = number(i8) | a | b | largest
type Piece = push(Operand) | negate | combine(Operator)

// A formula with as few parentheses as it can have, how tightly it binds, and what it comes to.
type Written { text: Text, binding: Int, value: Int? }

fn Written.inside(self, binding: Int) -> Text {
  if @binding < binding { "({@text})" } else { @text }
}

fn Written.combined(self, operator: Operator, right: Written) -> Written {
  (symbol, binding) = match operator {
    :add => ("+", 1)
    :subtract => ("-", 1)
    :multiply => ("*", 2)
    :divide => ("/", 2)
  }

  value = match (@value, right.value, operator) {
    (some(x), some(y), :add) => x.checked_add(y)
    (some(x), some(y), :subtract) => x.checked_sub(y)
    (some(x), some(y), :multiply) => x.checked_mul(y)
    (some(x), some(y), :divide) => x.checked_div(y)
    else => none
  }

  Written { text: "{@inside(binding)}{symbol}{right.inside(binding + 1)}", binding, value }
}

fn written(operand: Operand) -> Written {
  (text, value) = match operand {
    :number(number) => ("{number}", Int(number))
    :a => ("a", 7)
    :b => ("b", -3)
    :largest => ("{Int.max_value()}", Int.max_value())
  }

  Written { text, binding: 3, value }
}

test "any mix of operators, signs and parentheses is read as it was meant" (pieces: List<Piece>) {
  var earlier = List<Written>(), last = written(:a)
  for piece in pieces {
    match piece {
      :push(operand) => earlier.push(replace(edit last, written(operand)))
      :negate => last = Written {
        text: "-{last.inside(3)}",
        binding: 3,
        value: if last.value is some(number) { 0.checked_sub(number) } else { none },
      }
      :combine(operator) => last = (earlier.pop() else written(:b)).combined(operator, last)
    }

    formula = formula_of(last.text)
    value =
      formula.evaluate(formula.inputs.map(name => Value.number(if name == "a" { 7 } else { -3 })))
    expect if last.value is some(number) {
      value == :number(number)
    } else {
      value is not :number(_)
    }
  }
}
