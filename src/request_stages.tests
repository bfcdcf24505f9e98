fn reason_after(events: [Event]) -> Remark? {
  var request = Request { year: 2027 }
  for event in events { request = after(request, event) }
  request.declined
}

const withdrew = "Withdrew its promise"

test "an answer declines a request only if that had been granted" {
  expect reason_after([:other_answer]) is none and reason_after([:renaming]) is none
  expect reason_after([:withdrawal]) == withdrew
  expect reason_after([:renaming, :other_answer]) == withdrew
}

test "an undo takes back the latest answer's refusal, and no other" {
  expect reason_after([:withdrawal, :undo, :other_answer]) is none
  expect reason_after([:renaming, :other_answer, :undo]) is none
  expect reason_after([:renaming, :other_answer, :undo, :other_answer]) == withdrew
  expect reason_after([:withdrawal, :other_answer, :undo]) == withdrew
  expect reason_after([:refusal("No room"), :withdrawal, :undo]) == "No room"
}

test "each stage is read back as it was saved" {
  stage = each(Stage.all)
  saved = Request {
    year: 2027,
    declined: if stage.is_declined { "No room" } else { none },
    was_granted: stage.was_granted,
    just_withdrawn: stage.just_withdrawn,
  }

  expect stage_of(saved) == stage
}
