const most = Int.max_value()

test "a key has one number, however many steps name it" {
  var batch = Batch.new()
  batch.add("heron", 1)
  batch.merge("tern", "heron")
  batch.get("tern")
  batch.check("", none)
  expect keys_of(batch).keys() == ["heron", "tern", ""]
}

test "each step sees what the earlier ones did" {
  var batch = Batch.new()
  batch.add("heron", 1)
  batch.put("heron", 7)
  batch.merge("heron", "tern")
  batch.check("heron", none)
  batch.get("tern")
  batch.remove("tern")
  batch.add("heron", 0)
  expect run(batch, [5, 2])
    == :succeeded(Effect { answers: [6, 6, 9, none, 9, 9, 0], values: [0, none] })
}

test "a merge of a missing key, or of a key into itself, changes nothing" {
  value: Int? = each(none, some(0), some(most))
  var batch = Batch.new()
  batch.merge("heron", "heron")
  batch.merge("tern", "heron")
  expect run(batch, [value, none])
    == :succeeded(Effect { answers: [value, value], values: [value, none] })
}

test "a sum has to fit at both ends" {
  (limit, amount) = each((most, 1), (Int.min_value(), -1))
  var batch = Batch.new()
  batch.get("big")
  batch.get("small")
  if each(false, true) { batch.add("big", amount) } else { batch.merge("small", "big") }
  expect run(batch, [limit, amount]) == :failed(BatchFailure { position: 2, reason: :overflow })
  expect run(batch, [limit - amount, amount]) is :succeeded(effect) and effect.answers[2] == limit
}

test "a check tells a missing key from one at 0" {
  (named, found) = each((none, some(0)), (some(0), none))
  var batch = Batch.new()
  batch.check("ibis", named)
  expect run(batch, [found]) == :failed(BatchFailure { position: 0, reason: :wrong_check(found) })
  expect run(batch, [named]) == :succeeded(Effect { answers: [named], values: [named] })
}

test "a failure says where and why" {
  expect "{BatchFailure { position: 2, reason: :overflow }}"
    == "the sum at step 2 doesn't fit in an Int"
  expect "{BatchFailure { position: 0, reason: :wrong_check(5) }}" == "the check at step 0 found 5"
  expect "{BatchFailure { position: 1, reason: :wrong_check(none) }}"
    == "the check at step 1 found that its key is missing"
}

test "a batch's width counts its keys, or else its steps" {
  var batch = Batch.new()
  for key in ["a", "b", "c"] { batch.get(key) }
  expect width_of(batch) == 3
  for _ in 0..3200 { batch.get("a") }
  expect width_of(batch) == 100
}
