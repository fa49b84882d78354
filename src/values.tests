type Step = start(Int) | set(u8, Int) | add(u8, Int) | count(u8, i32) | reverse_all

fn Values.first(self, count: Size) -> List<Int> { List.filled_by(count, at => @at(at)) }

test "values agree with a list of Ints" (start: List<i32>, steps: List<Step>) {
  var values = Values.new(), model = List<Int>()
  for step in start.map(value => Step.start(value)) + [Step.start(0)] + steps {
    match step {
      :start(value) => {
        values.start(model.size, value)
        model.push(value)
      }
      :set(place, value) => {
        values.set(place % model.size, value)
        model[place % model.size] = value
      }
      :add(place, amount) => expect_sum(edit values, edit model, place % model.size, amount)
      :count(place, amount) => expect_sum(edit values, edit model, place % model.size, amount)
      :reverse_all => {
        places = List.filled_by(min(model.size, 256), at => u8(at)).reversed()
        (values, model) = (values.gather(places), places.map(place => model[place]))
      }
    }

    expect values.first(model.size) == model
  }
}

fn expect_sum(edit values: Values, edit model: List<Int>, at: Size, amount: Int) {
  expect values.add(at, amount) == model[at]
  model[at] = model[at].checked_add(amount) else model[at]
}

const edges: List<Int> = [
  0,
  1,
  -1,
  (1 << 31) - 1,
  1 << 31,
  -(1 << 31),
  -(1 << 31) - 1,
  1 << 32,
  Int.max_value(),
  Int.min_value(),
]

test "a sum is exact on both sides of each width's limits" {
  var values = Values.new(), model: List<Int> = [7, each(edges), -7]
  for at, value in model { values.start(at, value) }
  expect_sum(edit values, edit model, 1, each(edges))
  expect values.first(3) == model
}
