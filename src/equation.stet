// The three kinds of table row, and what it means for one to be true.
import ./number { Number, floating, same_value_is_same_places, value }
import ./reciprocal { is_regular }

// A row's numbers are its inputs, and then its answer.
pub table Kind | input_count: Size {
  product      | 2
  square       | 1
  reciprocal   | 1
}

pub spec fn is_true(kind: Kind, numbers: [Number]) -> Bool {
  if numbers.size != kind.input_count + 1 { return false }
  first = value(numbers[0].places)
  second = value(numbers[1].places)
  match kind {
    :product => floating(first * second) == value(numbers[2].places)
    :square => floating(first * first) == second
    :reciprocal => floating(first * second) == 1
  }
}

// A row that's whole and true.
pub type Equation { pub readonly kind: Kind, pub readonly numbers: List<Number> }
  claim is_true(@kind, @numbers)

pub Equation is Equal

// Returns none if the numbers don't make a true row.
pub fn Equation.of(kind: Kind, take numbers: List<Number>) -> Equation? {
  require numbers.size == kind.input_count + 1
  claim (result is not none) == is_true(kind, old numbers)
  claim if result is some(found) { found.kind == kind and found.numbers == old numbers }

  product = numbers[0].times(numbers[if kind is :square { 0 } else { 1 }])
  answer = numbers[kind.input_count]
  proof if value(product.places) == value(answer.places) {
    same_value_is_same_places(product.places, answer.places)
  }

  holds = if kind is :reciprocal { product.is_one() } else { product == answer }
  if holds { Equation { kind, numbers } } else { none }
}

// Calculates a row's answer. Returns none for the reciprocal of an irregular number.
pub fn Equation.work_out(kind: Kind, inputs: [Number]) -> Equation? {
  require inputs.size == kind.input_count
  claim (result is none) == (kind is :reciprocal and not is_regular(inputs[0]))
  claim if result is some(found) {
    found.kind == kind and found.numbers[..inputs.size] == inputs
  }

  answer = match kind {
    :product => inputs[0].times(inputs[1])
    :square => inputs[0].times(inputs[0])
    :reciprocal => try reciprocal.of(inputs[0]).number()
  }

  var numbers = copy inputs
  numbers.push(answer)
  Equation { kind, numbers }
}

// The number just before the `=`.
pub fn Equation.running_number(self) -> read Number { @numbers[@kind.input_count - 1] }

// No row of reciprocals is accepted, or restored, with a prime factor above 5 on either side.
pub proof fn true_reciprocals_are_regular(numbers: [Number]) {
  require is_true(:reciprocal, numbers)
  claim is_regular(numbers[0]) and is_regular(numbers[1])

  reciprocal.only_regular_has_one(value(numbers[0].places), value(numbers[1].places))
  reciprocal.only_regular_has_one(value(numbers[1].places), value(numbers[0].places))
}

pub spec fn Equation.inputs(self) -> [Number] { @numbers[..@kind.input_count] }

pub proof fn inputs_decide_answer(a: Equation, b: Equation) {
  require a.kind == b.kind, a.inputs() == b.inputs()
  claim a == b

  last = a.kind.input_count
  if a.kind is :reciprocal {
    either_side_decides_reciprocals(a, b, 0)
  } else {
    same_value_is_same_places(a.numbers[last].places, b.numbers[last].places)
  }
}

pub proof fn either_side_decides_reciprocals(a: Equation, b: Equation, side: Size) {
  require a.kind is :reciprocal,
    b.kind is :reciprocal,
    side <= 1,
    a.numbers[side] == b.numbers[side]
  claim a == b

  reciprocal.has_only_one(a.numbers[side], a.numbers[1 - side], b.numbers[1 - side])
}
