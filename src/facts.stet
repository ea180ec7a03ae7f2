// Reads an applicant's case, which has a line such as `age = 17` for each fact that's known.
import ./draft { Declaration }
import ./layout
import ./tokens { Tokens }
import ./value { Outcome, Value }

// Has an outcome for every declared fact, which is unknown if the case left it out.
pub type Facts = Map<Text, Outcome>

pub fn parse(source: Str, declared: [Declaration]) -> Facts {
  kinds = Map.of(declared, fact => (copy fact.name, copy fact.kind))
  var facts = Facts()
  for fact in declared { facts[fact.name] = :unknown(:missing_fact(fact.name)) }

  for block in layout.blocks(source) {
    clause = block.joined()
    var input = Tokens.new(clause.text, clause.line)
    name = input.need_name()
    kind = kinds.get(name) else fail input.mistake("the rules have no fact called {name}")
    if facts.get(name) is some(:known(_)) { fail input.mistake("{name} is given twice") }

    input.need("=")
    given = read_value(edit input) else fail input.mistake("{name} has to be {kind.description()}")
    if not kind.admits(given) { fail input.mistake("{name} has to be {kind.description()}") }
    input.need_end()
    facts[name] = :known(given)
  }

  facts
}

fn read_value(edit input: Tokens) -> Value? {
  if not input.eat("-") { return input.eat_literal() }
  some(:number(amount)) = input.eat_literal() else return none
  :number(amount.negated())
}
