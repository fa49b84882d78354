type Step = insert(u8, Int) | set(u8, Int) | add(u8, Int) | count(u8, i32) | remove(u8)

fn Values.list(self) -> List<Int> {
  var list = List<Int>()
  @each((_, value) => list.push(value))
  list
}

test "values agree with a list of Ints" (start: List<i32>, steps: List<Step>) {
  var values = Values.narrow(start), model = start.map(item => Int(item))
  for step in steps {
    if model.is_empty() { return }
    match step {
      :insert(place, value) => {
        values.insert(place % (model.size + 1), value)
        model.insert(place % (model.size + 1), value)
      }
      :set(place, value) => {
        values.set(place % model.size, value)
        model[place % model.size] = value
      }
      :add(place, amount) => expect_sum(edit values, edit model, place % model.size, amount)
      :count(place, amount) => expect_sum(edit values, edit model, place % model.size, amount)
      :remove(place) => {
        values.remove(place % model.size)
        _ = model.remove(place % model.size)
      }
    }

    expect values.list() == model and values.size() == model.size
    expect values.part(model.size / 3, model.size / 2).list()
      == model[model.size / 3..model.size / 2]
  }
}

fn expect_sum(edit values: Values, edit model: List<Int>, at: Size, amount: Int) {
  expect values.add(at, amount) == model[at]
  model[at] = model[at].checked_add(amount) else model[at]
}

const edges: List<Int> = [
  0,
  1,
  -1,
  (1 << 31) - 1,
  1 << 31,
  -(1 << 31),
  -(1 << 31) - 1,
  1 << 32,
  Int.max_value(),
  Int.min_value(),
]

test "a sum is exact on both sides of each width's limits" {
  var values = Values.new(), model: List<Int> = [7, each(edges), -7]
  for at, value in model { values.insert(at, value) }
  expect_sum(edit values, edit model, 1, each(edges))
  expect values.list() == model
}
