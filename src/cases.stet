// Every combination of the trials' values, for the facts that a result uses.
import ./draft { Declaration }
import ./facts { Facts }
import ./rulebook { Rulebook }
import ./trials { Trials }
import ./value { Value }

const max_cases = 1_000_000

pub data Varied { fact: Declaration, values: List<Value> }

// The cases are numbered, and made one at a time.
pub type Cases {
  pub readonly varied: List<Varied>,  // In the order that they're declared.
  pub readonly count: Size,
  blank: Facts,
}

pub type Unusable = left_out(names: List<Text>) | too_many

pub fn Unusable.description(self) -> Text {
  match self {
    :left_out(names) => "the trials have to give {names.join(", ")}"
    :too_many => "too many cases: the most is {max_cases.with_commas()}"
  }
}

pub fn Cases.new(book: Rulebook, target: Size, given: Trials) -> Cases {
  used = facts_used(book, target)
  left_out = used.filter(fact => not given.covers(fact)).map(fact => copy fact.name)
  if not left_out.is_empty() { fail Unusable.left_out(left_out) }

  var varied = List<Varied>(), count: Size = 1
  for fact in used {
    values = given.values(fact, max_cases / count) else fail Unusable.too_many
    count *= values.size
    varied.push(Varied { fact, values })
  }

  Cases { varied, count, blank: facts.none_given(book.facts) }
}

// The facts that the target uses, through any value and in any version.
fn facts_used(book: Rulebook, target: Size) -> List<Declaration> {
  var names = Set<Text>()
  for at in book.needed_for(target) {
    for paragraph in book.definitions[at].paragraphs {
      for version in paragraph.versions { names.extend(version.provision.names()) }
    }
  }

  book.facts.filter(fact => names.has(fact.name))
}

// The case with this number, counting from 0. The first fact changes slowest.
pub fn Cases.at(self, number: Size) -> Facts {
  require number < @count

  var case = copy @blank, rest = number
  for each in reverse @varied {
    case[each.fact.name] = :known(each.values[rest % each.values.size])
    rest /= each.values.size
  }

  case
}
