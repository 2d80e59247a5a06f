test "the new version leaves far fewer waiting" {
  outcomes = run(winter.invent(each(1, 2, 3), 24))
  older = outcomes.sum(outcome => outcome.left_waiting_by(:older))
  newer = outcomes.sum(outcome => outcome.left_waiting_by(:newer))
  expect outcomes.size == 22 and newer * 2 < older
}
