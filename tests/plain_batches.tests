// A plain version of a batch, which takes its steps on a copy of all of the values.

import splitmap { Batch, BatchFailure, Handle }

// A key is a letter, and `values` has one item for each.
pub const letters = ["a", "b", "c", "d"]

pub type Letter = Int where 0 <= it < 4

// A check of any Int would almost never pass.
pub type Small = Int where 0 <= it <= 2

pub type BatchStep =
  | get(Letter)
  | put(Letter, Int)
  | add(Letter, Int)
  | remove(Letter)
  | check(Letter, Small?)
  | merge(Letter, Letter)

pub type Ending = answered(List<Int?>) | failed(BatchFailure)

pub fn apply_steps(edit words: Handle, steps: [BatchStep]) -> Ending {
  var batch = Batch.new()
  for step in steps {
    match step {
      :get(at) => batch.get(letters[at])
      :put(at, value) => batch.put(letters[at], value)
      :add(at, amount) => batch.add(letters[at], amount)
      :remove(at) => batch.remove(letters[at])
      :check(at, value) => batch.check(letters[at], value)
      :merge(source, target) => batch.merge(letters[source], letters[target])
    }
  }

  :answered(words.apply(batch) catch failure { return :failed(failure) })
}

pub fn apply_plainly(edit values: List<Int?>, steps: [BatchStep]) -> Ending {
  var draft = copy values, answers = List<Int?>()
  for position, step in steps {
    overflow: Ending = :failed(BatchFailure { position, reason: :overflow })
    match step {
      :get(at) => answers.push(draft[at])
      :put(at, value) => {
        answers.push(draft[at])
        draft[at] = value
      }
      :add(at, amount) => {
        draft[at] = Int.of(i128(draft[at] else 0) + amount) else return overflow
        answers.push(draft[at])
      }
      :remove(at) => {
        answers.push(draft[at])
        draft[at] = none
      }
      :check(at, value) => {
        if draft[at] != value {
          return :failed(BatchFailure { position, reason: :wrong_check(draft[at]) })
        }

        answers.push(draft[at])
      }
      :merge(source, target) => {
        if source != target and draft[source] is some(moved) {
          draft[target] = Int.of(i128(draft[target] else 0) + moved) else return overflow
          draft[source] = none
        }

        answers.push(draft[target])
      }
    }
  }

  values = draft
  :answered(answers)
}
