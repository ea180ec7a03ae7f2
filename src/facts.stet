// Reads an applicant's case, which has a line such as `age = 17` for each fact that's known.
import ./draft { Declaration }
import ./layout { Block }
import ./tokens { Literal, Mistake, Tokens }
import ./value { Kind, Outcome, Value, fits }

// Has an outcome for every declared fact, which is unknown if the case left it out.
pub type Facts = Map<Text, Outcome>

pub fn parse(source: Str, declared: [Declaration]) -> Facts {
  // A fact is of its declared kind, or else is reported as missing.
  claim if succeeds {
    every name, outcome in result {
      any fact in declared { fact.name == name and fits(outcome, fact.kind) }
        and (outcome is :known(_) or outcome == :unknown(:missing_fact(name)))
    }
  }

  claim if succeeds {
    every fact in declared { result.has(fact.name) }
  }

  // No fact gets a default: it's only known if one of the case's lines gives it that value.
  claim if succeeds {
    layout.blocks(source) returns lines and every name, outcome in result {
      outcome is :unknown(_) or any line in lines { gives(line, name, outcome, kinds_of(declared)) }
    }
  }

  kinds = kinds_of(declared)
  var facts = none_given(declared)
  for block in layout.blocks(source) {
    (name, given) = read_fact(block, kinds)
    if facts.get(name) is some(:known(_)) { fail block.heading.mistake("{name} is given twice") }
    facts[name] = :known(given)
  }

  facts
}

pub fn none_given(declared: [Declaration]) -> Facts {
  var facts = Facts()
  for fact in declared { facts[fact.name] = :unknown(:missing_fact(fact.name)) }
  facts
}

spec fn gives(line: Block, name: Text, outcome: Outcome, kinds: Map<Text, Kind>) -> Bool {
  read_fact(line, kinds) returns fact and fact.0 == name and outcome == :known(fact.1)
}

pub fn kinds_of(declared: [Declaration]) -> Map<Text, Kind> {
  Map.of(declared, fact => (copy fact.name, copy fact.kind))
}

fn read_fact(block: Block, kinds: Map<Text, Kind>) -> (Text, Value) {
  clause = block.joined()
  var input = Tokens.new(clause.text, clause.line)
  (name, kind) = read_subject(edit input, kinds)
  given = need_literal(edit input, name, kind)
  input.need_end()
  (name, given.value)
}

// Reads the `age =` that a line begins with.
pub fn read_subject(edit input: Tokens, kinds: Map<Text, Kind>) -> (Text, Kind) {
  name = input.need_name()
  kind = kinds.get(name) else fail input.mistake("the rules have no fact called {name}")
  input.need("=")
  (name, kind)
}

pub fn need_literal(edit input: Tokens, name: Str, kind: Kind) -> Literal {
  given = read_literal(edit input) else fail wrong_kind(input, name, kind)
  if not kind.admits(given.value) { fail wrong_kind(input, name, kind) }
  given
}

pub fn wrong_kind(input: Tokens, name: Str, kind: Kind) -> Mistake {
  input.mistake("{name} has to be {kind.description()}")
}

// A number may have a minus sign.
pub fn read_literal(edit input: Tokens) -> Literal? {
  if not input.eat("-") { return input.eat_literal() }
  unsigned = try input.eat_literal()
  :number(amount) = unsigned.value else return none
  Literal { ..unsigned, value: :number(amount.negated()) }
}
