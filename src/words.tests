import ./history { History }
import ./samples { two_fords }

test "an ending names the holdout, with what it needed and saw" {
  expect ending(:too_few(Holdout { id: 11, saw: 6, needed: 8 }))
    .ends_with("#12 came nearest to following, but it needed to see 8 and saw 6.")
  expect ending(:too_late(Holdout { id: 11, saw: 8, needed: 6 }))
    .contains("#12 needed to see 6 and saw 8")
  expect ending(:carried(1993, Holdout { id: 11, saw: 8, needed: 6 }))
    == "It carried 1,993 across. The hardest to persuade was #12, which needed to see 6 and saw 8."
  expect ending(:nobody_left(Holdout { id: 11, saw: 8, needed: 6 }))
    .ends_with("persuade was #12, which needed to see 6 and saw 8.")
}

test "an ending with no holdout still says what happened" {
  expect ending(:still_going).contains("still in the water")
  expect ending(:flood).contains("when the flood came")
  expect ending(:unseen).contains("out of sight")
}

test "one sweep is singular among the branches" {
  var history = History.new(two_fords(0, 50, seed: 3))
  history.seek(1000)
  expect branch_summary(history.branch(), Story.new(history.branch()).summary_of_largest())
    .starts_with("50 across and 1 sweep out of jams by")
}
