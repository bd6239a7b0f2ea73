import ./samples { alps, alps_id }

// Whether a survey that began at this tick is kept from a discard and from a release, of a fragment
// that was last restored at tick 100.
fn blocked_for_survey_at(started: Tick) -> (Bool, Bool) {
  var restores = Restores()
  id = alps_id(1, 0)
  for now in [10, 100] { restores.note(id, now) }
  expect not restores.blocks(:send_home(id), started)
  expect not restores.blocks(:release(alps_id(1, 1)), started)
  (restores.blocks(:discard(id, alps(2)), started), restores.blocks(:release(id), started))
}

test blocked_for_survey_at {
  70  => (true, true)
  100 => (true, true)
  101 => (false, true)
  139 => (false, true)
  140 => (false, false)
}
