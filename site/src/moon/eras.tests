type Step = split(EraAge) | move(EraAge, to: EraAge) | remove(EraAge) | set(EraAge, Forces)

// The model has a cell for each age, and marks the ages at which an era starts.
data Cell { forces: Forces, is_start: Bool }

fn starts_of(model: [Cell]) -> List<Int> {
  List.filled_by(24, i => i + 1).filter(age => model[age - 1].is_start)
}

// The first and last ages of the era that an age is in.
fn span_of(model: [Cell], age: Int) -> (Int, Int) {
  var first = age, last = age
  while not model[first - 1].is_start { first -= 1 }
  while last < 24 and not model[last].is_start { last += 1 }
  (first, last)
}

fn paint(edit model: List<Cell>, first: Int, last: Int, forces: Forces) {
  for age in first..=last { model[age - 1] = Cell { forces, is_start: age == first } }
}

fn take_step(eras: Eras, edit model: List<Cell>, step: Step) -> Eras {
  match step {
    :split(age) => {
      is_allowed = starts_of(model).size < 6 and not model[age - 1].is_start
      expect eras.can_split_at(age) == is_allowed
      if not is_allowed { return eras }
      model[age - 1].is_start = true
      eras.split_at(age)
    }
    :move(age, to) => {
      (first, last) = span_of(model, age)
      if first == 1 { return eras }
      earlier = span_of(model, first - 1).0
      expect eras.start_limits(eras.index_at(age)) == (earlier + 1, last)
      if not (earlier < to <= last) { return eras }
      paint(edit model, earlier, to - 1, model[earlier - 1].forces)
      paint(edit model, to, last, model[last - 1].forces)
      eras.with_start(eras.index_at(age), to)
    }
    :remove(age) => {
      (first, last) = span_of(model, age)
      if first == 1 { return eras }
      paint(edit model, span_of(model, first - 1).0, last, model[first - 2].forces)
      eras.without(eras.index_at(age))
    }
    :set(age, forces) => {
      (first, last) = span_of(model, age)
      paint(edit model, first, last, forces)
      eras.with_forces(eras.index_at(age), forces)
    }
  }
}

test "eras agree with a plain list of ages" (first: Forces, cuts: List<EraAge>, steps: List<Step>) {
  var eras = Eras(first)
  var model = List.filled_by(24, i => Cell { forces: first, is_start: i == 0 })
  for step in cuts.map(age => Step.split(age)) + steps {
    eras = take_step(eras, edit model, step)
    expect eras.all.map(era => Int(era.start)) == starts_of(model)
    expect eras.recipe(7).ages[..] == model.map(cell => cell.forces)[..]
    for age in 1..=24 {
      expect eras.last_age_of(eras.index_at(age)) == span_of(model, age).1
    }
  }
}

test "six eras with the same forces stay apart, grow the same moon, and leave no room for more" {
  eras = Eras(Forces {}).split_at(24).split_at(3).split_at(2).split_at(5).split_at(4)
  expect eras.all.map(era => era.start) == [1, 2, 3, 4, 5, 24]
  expect eras.recipe(6) == Recipe {}
  expect not eras.can_split_at(13) and eras.without(1).can_split_at(13)
}
