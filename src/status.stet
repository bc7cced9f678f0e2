// Whether a leaflet may be shipped in a country today. Every status in a reply is decided here.
import ./leaflet { Leaflet, meets }
import ./requirements { CountryCode, Language, Name, Requirements }
import ./rulebook { Rulebook }

// The requirements as they were last released, and as the writers have them now.
pub data Current { released: Requirements, latest: Requirements }

// `not_released` is what a print order says of a country that has no leaflet to judge.
pub type Status = usable | on_hold | unusable | not_released

pub spec fn is_usable(leaflet: Leaflet, current: Current, code: CountryCode) -> Bool {
  meets(leaflet, current.released, code) and meets(leaflet, current.latest, code)
}

// Making one reads every ban, so use the same one for all of a reply's leaflets.
pub type Judge { pub readonly current: read Current, released: Rulebook, latest: Rulebook }
  claim identical(@released.requirements, @current.released)
  claim identical(@latest.requirements, @current.latest)

pub fn Judge.new(current: Current) -> Judge {
  claim identical(result.current, current)

  Judge { current, released: Rulebook(current.released), latest: Rulebook(current.latest) }
}

pub fn Judge.status(self, leaflet: Leaflet, code: CountryCode) -> Status {
  claim (result is :usable) == is_usable(leaflet, @current, code)

  // An edit that no approver has seen can't condemn a leaflet.
  claim (result is :unusable) == not meets(leaflet, @current.released, code)
  claim result is not :not_released

  @reach(leaflet, [code]).status(code)
}

// This is much faster than asking for the status in each of these countries.
pub fn Judge.reach(self, leaflet: Leaflet, codes: [CountryCode]) -> Reach {
  claim every code: CountryCode {
    result.usable_or_held_in.has(code)
      == (codes.has(code) and meets(leaflet, @current.released, code))
  }

  claim every code: CountryCode {
    result.usable_in.has(code) == (codes.has(code) and is_usable(leaflet, @current, code))
  }

  usable_or_held_in = leaflet.served_among(@released, codes)
  Reach { usable_or_held_in, usable_in: leaflet.served_among(@latest, usable_or_held_in) }
}

// Where one leaflet meets the released requirements, and where it meets the latest ones too.
pub data Reach { usable_or_held_in: List<CountryCode>, usable_in: List<CountryCode> }

pub fn Reach.status(self, code: CountryCode) -> Status {
  if @usable_in.has(code) { return :usable }
  if @usable_or_held_in.has(code) { :on_hold } else { :unusable }
}

pub fn Reach.on_hold_in(self) -> List<CountryCode> {
  @usable_or_held_in.filter(code => @status(code) is :on_hold)
}

// ## The harm that must never happen
// These don't mention `meets`, so they would notice a mistake in it.

pub proof fn a_banned_statement_is_never_shipped(
  leaflet: Leaflet,
  judge: Judge,
  code: CountryCode,
  name: Name,
) {
  require judge.current.latest.statements.get(name) is some(statement)
    and statement.forbidden_in.has(code)
  require leaflet.statements.has(name)
  claim judge.status(leaflet, code) is not :usable
}

// A regulator reads the words, and never sees a name.
pub proof fn banned_words_are_never_shipped(
  leaflet: Leaflet,
  judge: Judge,
  code: CountryCode,
  banned_as: (Name, Language),
  printed_as: (Name, Language),
) {
  require leaflet.statements.get(printed_as.0) is some(translations)
    and translations.get(printed_as.1) is some(printed)
    and judge.current.latest.statements.get(banned_as.0) is some(statement)
    and statement.forbidden_in.has(code)
    and statement.translations.get(banned_as.1)?.text == printed.text
  claim judge.status(leaflet, code) is not :usable
}

pub proof fn a_patient_can_read_each_warning(
  leaflet: Leaflet,
  judge: Judge,
  code: CountryCode,
  name: Name,
  language: Language,
) {
  require judge.current.latest.needs_language(code, language)
  require judge.status(leaflet, code) is :usable
  claim if judge.current.latest.statements.get(name) is some(warning)
      and warning.required_in.has(code) {
    leaflet.statements.get(name) is some(translations)
      and translations.get(language) is some(printed)
      and warning.translations.get(language)?.text == printed.text
  }
}
