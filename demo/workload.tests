test "only the habits that are meant to run over do so" {
  habit = each(Habit.all)
  var rng = random.new(1)
  works = List.filled_by(500, _ => habit.work(200, edit rng))
  expect works.all(work => work <= 200) == habit.stays_in_budget()
}
