// A leaflet as the printer sets it: language by language, with its id at the foot.
import json { Json }
import ./leaflet { Leaflet }
import ./requirements { Language, Lines, Name, Translation }

// Only the mark has no language.
pub data Block { language: Language?, text: Text, lines: Lines }

pub data Sheet is Json { leaflet_id: Text, paper: Name, blocks: List<Block>, lines: Int }

// This is given nothing that can change after a release, so a leaflet's sheet never does.
pub fn lay_out(id: Str, leaflet: Leaflet) -> Sheet uses nothing {
  var blocks = passages_of(leaflet).map(passage => passage.block())

  // A plan keeps no line free for the mark, and nothing may overflow the paper.
  if leaflet.lines() < leaflet.capacity {
    blocks.push(Block { language: none, text: "REF {id}", lines: 1 })
  }

  lines = blocks.sum(block => Int(block.lines))
  Sheet { leaflet_id: id, paper: leaflet.paper, blocks, lines }
}

// One statement in one language.
data Passage { language: Language, name: Name, translation: Translation }

fn Passage.block(self) -> Block {
  Block { language: @language, text: @translation.text, lines: @translation.lines }
}

fn passages_of(leaflet: Leaflet) -> List<Passage> {
  var passages = List<Passage>()
  for name, translations in leaflet.statements {
    for language, translation in translations {
      passages.push(Passage { language, name, translation })
    }
  }

  passages.sorted_by(passage => (passage.language[..], passage.name[..]))
}
