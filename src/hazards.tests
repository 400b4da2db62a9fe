fn march(day: Int) -> Date { Date.of(2027, 3, day) else panic("not a day of March") }
fn days(first: Int, last: Int) -> Days { Days { first_day: march(first), last_day: march(last) } }

fn declared(id: Int, day: Int, contains: List<Allergen>) -> Declaration {
  Declaration { id, effective_from: march(day), contains, may_contain: [] }
}

test "an ingredient is undeclared until its first declaration's day" {
  expect brings(Timeline.of([]), days(5, 5), :undeclared)
  expect brings(Timeline.of([declared(1, 6, [])]), days(5, 5), :undeclared)
  expect brings(Timeline.of([declared(1, 6, [])]), days(5, 6), :undeclared)
  expect not brings(Timeline.of([declared(1, 6, [])]), days(6, 6), :undeclared)
}

test "a batch goes by the declaration for its day, in whichever order they were recorded" {
  timeline = Timeline.of([declared(1, 10, [:soya]), declared(2, 1, [:milk])])
  expect brings(timeline, days(9, 9), :contains(:milk))
  expect not brings(timeline, days(9, 9), :contains(:soya))
  expect brings(timeline, days(10, 10), :contains(:soya))
  expect not brings(timeline, days(10, 10), :contains(:milk))
}

test "a batch that's made overnight gets both days' declarations" {
  timeline = Timeline.of([declared(1, 1, [:milk]), declared(2, 10, [:soya])])
  expect brings(timeline, days(9, 10), :contains(each(:milk, :soya)))
}

test "a second declaration for the same day corrects the first" {
  timeline = Timeline.of([declared(2, 1, [:soya]), declared(1, 1, [:milk])])
  expect brings(timeline, days(1, 2), :contains(:soya))
  expect not brings(timeline, days(1, 2), :contains(:milk))
}

test "a trace isn't an ingredient" {
  timeline = Timeline.of([Declaration { ..declared(1, 1, []), may_contain: [:sesame] }])
  expect brings(timeline, days(1, 1), :may_contain(:sesame))
  expect not brings(timeline, days(1, 1), :contains(:sesame))
}

expect concerning([:milk, :milk]) == [:contains(:milk), :may_contain(:milk), :undeclared]
