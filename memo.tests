fn home() -> State { State { at: 1, known: [:unseen] } }

fn at_worst(worst: Int) -> Decision {
  Decision { choice: :finish, value: Value { expected: Nat.from_u64(1), worst } }
}

fn Memo.worst_within(self, budget: Int?) -> Int? {
  :found(decision) = @recall(home(), budget) else return none
  decision.value.worst
}

test "a decision serves the budgets from its worst case up to the one that it was made for" {
  var memo = Memo()
  expect memo.recall(home(), 60) is :needs_search(first) and first is none

  memo.remember(home(), none, at_worst(70))
  memo.remember(home(), 40, at_worst(30))
  memo.remember(home(), 60, at_worst(50))
  expect memo.worst_within(none) == 70
  expect memo.worst_within(each(70, 1000)) == 70
  expect memo.worst_within(each(50, 60)) == 50
  expect memo.worst_within(each(30, 40)) == 30

  unserved = each(29, 41, 49, 61, 69)
  expect memo.recall(home(), unserved) is :needs_search(next) and next == unserved
}

// The search relies on this, since it writes out a tree only after it has priced all of it.
test "what's recalled for a budget never changes" (searches: List<(u8, u8)>) {
  var memo = Memo(), answers = Map<Int, Int>()
  memo.remember(home(), none, at_worst(200))
  for (budget, worst) in searches {
    if memo.worst_within(Int(budget)) is none {
      memo.remember(home(), Int(budget), at_worst(min(worst, budget)))
    }

    answer = memo.worst_within(Int(budget)) else panic("a budget that's searched has a decision")
    _ = answers.get_or_insert(Int(budget), answer)
    for earlier, first_answer in answers { expect memo.worst_within(earlier) == first_answer }
  }
}
