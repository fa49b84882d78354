// A batch, and what its steps do to the values of their keys. Nothing here touches a map.

import ./entries { Request }

// A step names a key by its number in the batch. A merge's own key is the one that's added to.
data Step { key: Size, action: Action }

type Action = request(Request) | check(Int?) | merge_from(Size)

// A list of steps that take effect together or not at all. It belongs to no map, and applying it
// doesn't change it.
pub type Batch { keys: Set<Text> = Set(), steps: List<Step> = [] }
  claim every step in @steps { step.is_within(@keys.size) }

spec fn Step.is_within(self, keys: Int) -> Bool {
  @key < keys and (@action is not :merge_from(source) or source < keys)
}

// The step that failed a batch, counted from 0, and why.
pub data BatchFailure { position: Size, reason: FailureReason }

// A `wrong_check` has the value that was found, or none if the key was missing.
pub type FailureReason = overflow | wrong_check(Int?)

BatchFailure is Shown {
  fn text(self) -> Text {
    match @reason {
      :overflow => "the sum at step {@position} doesn't fit in an Int"
      :wrong_check(some(found)) => "the check at step {@position} found {found}"
      :wrong_check(none) => "the check at step {@position} found that its key is missing"
    }
  }
}

// Returns a batch with no steps.
pub fn Batch.new() -> Batch {
  claim result.steps.is_empty()

  Batch {}
}

// Adds a step that answers with the key's value, or none.
pub fn Batch.get(edit self, key: Str) {
  claim @adds_to(old self, key, :request(:get))

  @push(key, :request(:get))
}

// Adds a step that sets the key's value, and answers with the one that it replaces.
pub fn Batch.put(edit self, key: Str, value: Int) {
  claim @adds_to(old self, key, :request(:put(value)))

  @push(key, :request(:put(value)))
}

// Adds a step that adds to the key's value, and answers with the sum. A new key starts from 0.
pub fn Batch.add(edit self, key: Str, amount: Int) {
  claim @adds_to(old self, key, :request(:add(amount)))

  @push(key, :request(:add(amount)))
}

// Adds a step that removes the key, and answers with the value that it had.
pub fn Batch.remove(edit self, key: Str) {
  claim @adds_to(old self, key, :request(:remove))

  @push(key, :request(:remove))
}

// Adds a step that fails the batch unless the key has `value`, or is missing if that's none. It
// answers with the same.
pub fn Batch.check(edit self, key: Str, value: Int?) {
  claim @adds_to(old self, key, :check(value))

  @push(key, :check(value))
}

// Adds a step that removes `source` and adds its value to `target`, and answers with the value of
// `target` afterwards. It changes nothing if `source` is missing, or is `target`.
pub fn Batch.merge(edit self, source: Str, target: Str) {
  claim @keys.position(source) is some(number) and @adds_to(old self, target, :merge_from(number))

  @push(target, :merge_from(@number(source)))
}

// Whether this is `was` with one more step, and its earlier steps still name the same keys.
spec fn Batch.adds_to(self, was: Batch, key: Str, action: Action) -> Bool {
  @keys.position(key) is some(number)
    and @steps == was.steps + [Step { key: number, action }]
    and @keys.size >= was.keys.size
    and every at in 0..was.keys.size { @keys.key_at(at) == was.keys.key_at(at) }
}

fn Batch.push(edit self, key: Str, action: Action) {
  proved require action is not :merge_from(source) or source < @keys.size

  number = @number(key)
  @steps.push(Step { key: number, action })
}

// Returns the key's number, which is the next one if the key is new to the batch.
fn Batch.number(edit self, key: Str) -> Size {
  if @keys.add(key) { return @keys.size - 1 }
  @keys.position(key) else panic("a key that wasn't added is there already")
}

// Returns each key that the batch names, once. A key's position there is its number.
pub fn keys_of(batch: Batch) -> read Set<Text> { batch.keys }

// What comes of a batch. One that succeeds leaves its keys with `values`.
pub type Verdict = succeeded(Effect) | failed(BatchFailure)

pub data Effect { answers: List<Int?>, values: List<Int?> }

// Works out what the batch does if its keys have the values in `start`.
pub fn run(batch: Batch, start: [Int?]) -> Verdict {
  require start.size == batch.keys.size

  var values = copy start, answers = List<Int?>()
  answers.reserve(batch.steps.size)
  for position, step in batch.steps {
    answers.push(step.carry_out(edit values) catch reason {
      return :failed(BatchFailure { position, reason })
    })
  }

  :succeeded(Effect { answers, values })
}

// Returns the step's answer.
inline fn Step.carry_out(self, edit values: [Int?]) -> Int? fails FailureReason {
  previous = values[@key]
  match @action {
    :request(:get) => previous
    :request(:put(value)) => replace(edit values[@key], value)
    :request(:add(amount)) => add_to(edit values[@key], amount)
    :request(:remove) => values[@key].take()
    :check(expected) => if previous == expected { previous } else { fail :wrong_check(previous) }
    :merge_from(source) => {
      if source == @key { return previous }
      amount = values[source].take() else return previous
      add_to(edit values[@key], amount)
    }
  }
}

inline fn add_to(edit value: Int?, amount: Int) -> Int fails FailureReason {
  sum = (value else 0).checked_add(amount) else fail :overflow
  value = sum
  sum
}
