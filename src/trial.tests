fn Trial.count_all(edit self, turns: [Turn]) -> List<Progress> {
  turns.map(turn => @count_down(turn))
}

test "work that has had to wait lets three more steps go first while its turn is in doubt" {
  var trial = Trial.new()
  expect trial.count_all([:not_yet, :in_doubt, :in_doubt, :in_doubt]).all(it => it is :running)
  expect trial.count_down(:in_doubt) is :over
}

test "work that has never had to wait isn't held up" {
  var trial = Trial.new()
  expect trial.count_down(each(:in_doubt, :come)) is :over
}

test "a later doubt gets the rest of the trial, unless that has been ended" {
  var trial = Trial.new()
  expect trial.count_all([:not_yet, :come]) == [:running, :over]
  is_ended = each(true, false)
  if is_ended { trial.end() }
  expect (trial.count_down(:in_doubt) is :over) == is_ended
}
