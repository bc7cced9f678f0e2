import ./samples { european, printed }

fn texts(sheet: Sheet) -> List<Text> { sheet.blocks.map(block => copy block.text) }

test "languages and then names come in byte order, however the leaflet has them" {
  leaflet = Leaflet { ..printed(["2-use", "10-ce"], ["pta", "pt-br", "pt"]), capacity: 100 }
  expect texts(lay_out("L", leaflet)) == [
    "10-ce in pt",
    "2-use in pt",
    "10-ce in pt-br",
    "2-use in pt-br",
    "10-ce in pta",
    "2-use in pta",
    "REF L",
  ]
}

test "the mark may take the paper's last line, but never overflows it" {
  words: List<Text> = ["ce-mark in de", "latex in de", "ce-mark in fr", "latex in fr"]
  roomy = lay_out("L", Leaflet { ..european(), capacity: 41 })
  expect texts(roomy) == words + ["REF L"] and roomy.lines == 41

  full = lay_out("L", Leaflet { ..european(), capacity: 40 })
  expect texts(full) == words and full.lines == 40
}
