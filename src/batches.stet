// A batch, and what its steps do to the values of their keys. Nothing here touches a map.

import ./sections { Request, value_after }

// Working out this many steps takes about as long as reading and writing one key.
const steps_per_key = 32

// A step names a key by its number in the batch. A merge's own key is the one that's added to.
data Step { key: Size, action: Action }

type Action = request(Request) | check(Int?) | merge_from(Size)

// A list of steps that take effect together or not at all. It belongs to no map, and applying it
// doesn't change it.
pub type Batch { keys: Set<Text> = Set(), steps: List<Step> = [] }
  claim every step in @steps { step.is_within(@keys.size) }

spec fn Step.is_within(self, keys: Int) -> Bool {
  @key < keys and (@action is not :merge_from(source) or source < keys)
}

// The step that failed a batch, counted from 0, and why.
pub data BatchFailure { position: Size, reason: FailureReason }

// A `wrong_check` has the value that was found, or none if the key was missing.
pub type FailureReason = overflow | wrong_check(Int?)

BatchFailure is Shown {
  fn text(self) -> Text {
    match @reason {
      :overflow => "the sum at step {@position} doesn't fit in an Int"
      :wrong_check(some(found)) => "the check at step {@position} found {found}"
      :wrong_check(none) => "the check at step {@position} found that its key is missing"
    }
  }
}

// Returns a batch with no steps.
pub fn Batch.new() -> Batch {
  claim result.steps.is_empty()

  Batch {}
}

// Adds a step that answers with the key's value, or none.
pub fn Batch.get(edit self, key: Str) {
  claim @adds_to(old self, key, :request(:get))

  @push(key, :request(:get))
}

// Adds a step that sets the key's value, and answers with the one that it replaces.
pub fn Batch.put(edit self, key: Str, value: Int) {
  claim @adds_to(old self, key, :request(:put(value)))

  @push(key, :request(:put(value)))
}

// Adds a step that adds to the key's value, and answers with the sum. A new key starts from 0.
pub fn Batch.add(edit self, key: Str, amount: Int) {
  claim @adds_to(old self, key, :request(:add(amount)))

  @push(key, :request(:add(amount)))
}

// Adds a step that removes the key, and answers with the value that it had.
pub fn Batch.remove(edit self, key: Str) {
  claim @adds_to(old self, key, :request(:remove))

  @push(key, :request(:remove))
}

// Adds a step that fails the batch unless the key has `value`, or is missing if that's none. It
// answers with the same.
pub fn Batch.check(edit self, key: Str, value: Int?) {
  claim @adds_to(old self, key, :check(value))

  @push(key, :check(value))
}

// Adds a step that removes `source` and adds its value to `target`, and answers with the value of
// `target` afterwards. It changes nothing if `source` is missing, or is `target`.
pub fn Batch.merge(edit self, source: Str, target: Str) {
  claim @keys.position(source) is some(number) and @adds_to(old self, target, :merge_from(number))

  @push(target, :merge_from(@number(source)))
}

// Whether this is `was` with one more step, and its earlier steps still name the same keys.
spec fn Batch.adds_to(self, was: Batch, key: Str, action: Action) -> Bool {
  @keys.position(key) is some(number)
    and @steps == was.steps + [Step { key: number, action }]
    and @keys.size >= was.keys.size
    and every at in 0..was.keys.size { @keys.key_at(at) == was.keys.key_at(at) }
}

fn Batch.push(edit self, key: Str, action: Action) {
  proved require action is not :merge_from(source) or source < @keys.size

  number = @number(key)
  @steps.push(Step { key: number, action })
}

// Returns the key's number, which is the next one if the key is new to the batch.
fn Batch.number(edit self, key: Str) -> Size {
  if @keys.add(key) { return @keys.size - 1 }
  @keys.position(key) else panic("a key that wasn't added is there already")
}

// Returns each key that the batch names, once. A key's position there is its number.
pub fn keys_of(batch: Batch) -> read Set<Text> { batch.keys }

// About how long the batch holds its locks, counted in keys. A key takes about as long to read and
// write as a range read takes to copy a block.
pub fn width_of(batch: Batch) -> Size { max(batch.keys.size, batch.steps.size / steps_per_key) }

// What comes of a batch. One that succeeds leaves its keys with `values`.
pub type Verdict = succeeded(Effect) | failed(BatchFailure)

pub data Effect { answers: List<Int?>, values: List<Int?> }

// The sum that an add or a merge would make, even if it doesn't fit in an Int.
spec fn Step.sum(self, values: [Int?]) -> Int? {
  match @action {
    :request(:add(amount)) => (value_in(values, @key) else 0) + amount
    :merge_from(source) if source != @key and value_in(values, source) is some(amount) =>
      (value_in(values, @key) else 0) + amount
    else => none
  }
}

spec fn value_in(values: [Int?], key: Int) -> Int? { values.get(key) else none }

spec fn Step.overflows(self, values: [Int?]) -> Bool {
  @sum(values) is some(sum) and not (Int.min_value() <= sum <= Int.max_value())
}

spec fn Step.is_wrong_check(self, values: [Int?]) -> Bool {
  @action is :check(expected) and value_in(values, @key) != expected
}

spec fn Step.is_failed_by(self, values: [Int?], reason: FailureReason) -> Bool {
  match reason {
    :overflow => @overflows(values)
    :wrong_check(found) => @is_wrong_check(values) and found == value_in(values, @key)
  }
}

spec fn Step.passes(self, values: [Int?]) -> Bool {
  not @overflows(values) and not @is_wrong_check(values)
}

spec fn Step.passes_with(self, values: [Int?], answer: Int?) -> Bool {
  @passes(values) and answer == (@sum(values) else value_in(values, @key))
}

// The value that a step which passes leaves `key` with.
spec fn Step.leaves(self, values: [Int?], key: Int) -> Int? {
  match @action {
    :request(request) if key == @key => value_after(request, value_in(values, key))
    :merge_from(_) if key == @key => @sum(values) else value_in(values, key)
    :merge_from(source) if key == source => none
    else => value_in(values, key)
  }
}

// The values once the first `count` steps have passed.
spec fn Batch.values_at(self, start: [Int?], count: Int) -> [Int?] {
  claim result.size == start.size

  step = @steps.get(count - 1) else return start
  before = @values_at(start, count - 1)
  range_list(0, start.size).map(key => step.leaves(before, key))
}

// Whether this is what should come of the batch, if its keys have the values in `start`.
pub spec fn Verdict.is_due(self, batch: Batch, start: [Int?]) -> Bool {
  match self {
    :succeeded(effect) => effect.values == batch.values_at(start, batch.steps.size)
      and effect.answers.size == batch.steps.size
      and every at, step in batch.steps {
        step.passes_with(batch.values_at(start, at), effect.answers[at])
      }
    :failed(failure) => batch.steps.get(failure.position) is some(step)
      and step.is_failed_by(batch.values_at(start, failure.position), failure.reason)
      and every at in 0..failure.position { batch.steps[at].passes(batch.values_at(start, at)) }
  }
}

// Works out what the batch does if its keys have the values in `start`.
pub fn run(batch: Batch, start: [Int?]) -> Verdict {
  require start.size == batch.keys.size
  claim never panics
  claim result.is_due(batch, start)

  var values = copy start, answers = List<Int?>()
  answers.reserve(batch.steps.size)
  for position, step in batch.steps {
    invariant values == batch.values_at(start, position) and answers.size == position
    invariant every at in 0..position {
      batch.steps[at].passes_with(batch.values_at(start, at), answers[at])
    }

    answers.push(step.carry_out(edit values) catch reason {
      return :failed(BatchFailure { position, reason })
    })
  }

  :succeeded(Effect { answers, values })
}

// Returns the step's answer.
inline fn Step.carry_out(self, edit values: [Int?]) -> Int? fails FailureReason {
  proved require @is_within(values.size)
  claim if succeeds {
    @passes_with(old values, result)
      and every key, value in values { value == @leaves(old values, key) }
  }

  claim if fails FailureReason(reason) { @is_failed_by(old values, reason) }

  // A merge neither loses a count nor makes one up.
  claim if succeeds and @action is :merge_from(_) { total(values) == total(old values) }

  previous = values[@key]
  match @action {
    :request(:get) => previous
    :request(:put(value)) => replace(edit values[@key], value)
    :request(:add(amount)) => add_to(edit values[@key], amount)
    :request(:remove) => values[@key].take()
    :check(expected) => if previous == expected { previous } else { fail :wrong_check(previous) }
    :merge_from(source) => {
      if source == @key { return previous }
      amount = values[source].take() else return previous
      add_to(edit values[@key], amount)
    }
  }
}

spec fn total(values: [Int?]) -> Int { values.sum(value => value else 0) }

inline fn add_to(edit value: Int?, amount: Int) -> Int fails FailureReason {
  sum = (value else 0).checked_add(amount) else fail :overflow
  value = sum
  sum
}
