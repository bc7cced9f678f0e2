// test/upgrade_wording_bans.stet tries the whole upgrade, on data that the earlier program saved.
import ../samples { european, pump, saying }

fn in_stock() -> List<Batch> { [Batch { id: "old", leaflet: european(), copies: 1 }] }

test "bans that agree with their names change nothing" {
  expect ruled_out(in_stock(), pump()).is_empty() and not may_change_plan(in_stock(), pump())
}

test "stock is only ruled out where it suited the country by name" {
  var requirements = pump()
  requirements.statements["other"] = saying("latex in fr", [], ["DE", "US"])
  lost = ruled_out(in_stock(), requirements)
  expect lost.keys() == ["DE"] and lost["DE"].keys() == ["old"]
}

test "the plan may change if a statement has forbidden words, or if only the stock does" {
  var requirements = pump()
  requirements.statements["other"] = saying("latex in fr", [], ["DE"])
  expect may_change_plan([], requirements)

  requirements.statements["latex"].translations["fr"].text = "nouveau"
  expect may_change_plan(in_stock(), requirements) and not may_change_plan([], requirements)
}
