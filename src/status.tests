import ./samples { european, pump, pump_with_mark_banned_in, saying }

fn european_status(released: Requirements, latest: Requirements, code: CountryCode) -> Status {
  current = Current { released, latest }
  Judge(current).status(european(), code)
}

test "a new ban holds stock at once, and lifting one frees nothing until it's released" {
  banned = pump_with_mark_banned_in("CH")

  expect european_status(pump(), banned, "DE") == :usable
  expect european_status(pump(), banned, "CH") == :on_hold
  expect european_status(banned, banned, "CH") == :unusable
  expect european_status(banned, pump(), "CH") == :unusable
}

test "the released and the latest requirements each ban their own wording" {
  var banned = pump(), reworded = pump()
  banned.statements["other"] = saying("latex in fr", [], ["DE"])
  reworded.statements["other"] = saying("something else", [], ["DE"])

  expect european_status(reworded, reworded, "DE") == :usable
  expect european_status(reworded, banned, "DE") == :on_hold
  expect european_status(banned, reworded, "DE") == :unusable
}
