// A leaflet as the printer sets it: language by language, with its id at the foot.
import json { Json }
import ./leaflet { Leaflet, total_lines }
import ./requirements { Language, Lines, Name, Translation }

// Only the mark has no language.
pub data Block { language: Language?, text: Text, lines: Lines }

pub data Sheet is Json { leaflet_id: Text, paper: Name, blocks: List<Block>, lines: Int }

// This is given nothing that can change after a release, so a leaflet's sheet never does.
pub fn lay_out(id: Str, leaflet: Leaflet) -> Sheet uses nothing {
  claim result.leaflet_id == id and result.paper == leaflet.paper

  // The blocks are the leaflet's passages, and then the mark unless the paper is full.
  spec passages = passages_of(leaflet)
  claim lists_in_order(passages, leaflet)
  claim result.blocks.size
    == passages.size + (if total_lines(leaflet) < leaflet.capacity { 1 } else { 0 })
  claim every at, block in result.blocks {
    if at < passages.size { shows(block, passages[at]) } else { is_mark(block, id) }
  }

  claim result.lines == result.blocks.sum(block => block.lines)

  // The printer is never given more than the paper holds.
  claim if total_lines(leaflet) <= leaflet.capacity { result.lines <= leaflet.capacity }

  var blocks = passages_of(leaflet).map(passage => passage.block())

  // A plan keeps no line free for the mark, and nothing may overflow the paper.
  if leaflet.lines() < leaflet.capacity {
    blocks.push(Block { language: none, text: "REF {id}", lines: 1 })
  }

  lines = blocks.sum(block => Int(block.lines))
  Sheet { leaflet_id: id, paper: leaflet.paper, blocks, lines }
}

// One statement in one language.
data Passage { language: Language, name: Name, translation: Translation }

fn Passage.block(self) -> Block {
  Block { language: @language, text: @translation.text, lines: @translation.lines }
}

fn passages_of(leaflet: Leaflet) -> List<Passage> {
  claim lists_in_order(result, leaflet)
  claim result.sum(passage => passage.translation.lines) == total_lines(leaflet)

  var passages = passages_by_statement(leaflet)
  spec mixed = passages
  passages.sort_by(passage => (passage.language[..], passage.name[..]))
  proof permutation_distinct(passages, mixed, it => (it.language, it.name))
  passages
}

fn passages_by_statement(leaflet: Leaflet) -> List<Passage> {
  claim has_all(result, leaflet) and has_no_others(result, leaflet)
  claim result.all_distinct(it => (it.language, it.name))
  claim result.sum(passage => passage.translation.lines) == total_lines(leaflet)

  var passages = List<Passage>()
  for name, translations in leaflet.statements {
    invariant has_no_others(passages, leaflet)
    invariant passages.all_distinct(it => (it.language, it.name))
    invariant every it in passages { not _rest.has(it.name) }
    invariant every done, texts in leaflet.statements {
      _rest.has(done) or has_statement(passages, done, texts)
    }

    passages += translations.map((language, translation) => Passage { language, name, translation })
  }

  passages
}

// ## The rules of a sheet

// These are the leaflet's translations, by language and then by name. The order is strict, so none
// comes twice.
spec fn lists_in_order(passages: [Passage], leaflet: Leaflet) -> Bool {
  has_all(passages, leaflet)
    and has_no_others(passages, leaflet)
    and every at in 1..passages.size { comes_before(passages[at - 1], passages[at]) }
}

spec fn has_all(passages: [Passage], leaflet: Leaflet) -> Bool {
  every name, translations in leaflet.statements { has_statement(passages, name, translations) }
}

spec fn has_statement(
  passages: [Passage],
  name: Name,
  translations: Map<Language, Translation>,
) -> Bool {
  every language, _ in translations {
    any it in passages { it.name == name and it.language == language }
  }
}

spec fn has_no_others(passages: [Passage], leaflet: Leaflet) -> Bool {
  every it in passages {
    leaflet.statements.get(it.name)?.get(it.language) == it.translation
  }
}

spec fn comes_before(a: Passage, b: Passage) -> Bool {
  a.language < b.language or (a.language == b.language and a.name < b.name)
}

spec fn shows(block: Block, passage: Passage) -> Bool {
  block.language == passage.language
    and block.text == passage.translation.text
    and block.lines == passage.translation.lines
}

spec fn is_mark(block: Block, id: Str) -> Bool {
  block.language is none and block.text.bytes == "REF ".bytes + id.bytes and block.lines == 1
}
