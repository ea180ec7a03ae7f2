// Reads a rules file as it's written. src/rulebook.stet then checks that its parts fit together.
import time { Date }
import unicode
import ./formula { Formula }
import ./layout { Block, Clause }
import ./tokens { Tokens }
import ./value { Kind }

pub data Declaration { name: Text, kind: Kind, line: Int }

// A provision's first or last day, and the instrument that set it.
pub data Boundary { day: Date, instrument: Text? = none }

pub data Provision {
  label: Text,
  line: Int,
  wording: Text?,
  first: Boundary,
  last: Boundary?,
  overrides: List<Text>,
  condition: Formula?,
  is_last_resort: Bool = false,  // It has the line `otherwise`.
  target: Text,
  formula: Formula,
} where not is_last_resort or (condition is none and overrides.is_empty())

// The facts and values that the provision mentions.
pub fn Provision.names(self) -> List<Text> { @formula.names() + (@condition?.names() else []) }

pub fn Provision.ended_before(self, day: Date) -> Bool { @last is some(last) and last.day < day }

pub fn Provision.uses_today(self) -> Bool {
  @formula.steps.has(:today) or (@condition is some(condition) and condition.steps.has(:today))
}

pub data Draft {
  facts: List<Declaration> = [],
  values: List<Declaration> = [],
  provisions: List<Provision> = [],
}

const clause_keywords: List<Text> = [
  "says", "from", "through", "overrides", "when", "otherwise", "then",
]

pub fn parse(source: Str) -> Draft {
  var draft = Draft {}
  for block in layout.blocks(source) {
    match block.heading.split_keyword().0 {
      "fact" => draft.facts.push(read_declaration(block.joined()))
      "value" => draft.values.push(read_declaration(block.joined()))
      "provision" => draft.provisions.push(read_provision(block))
      else => fail block.heading.mistake("expected `fact`, `value` or `provision` at the margin")
    }
  }

  draft
}

fn after_keyword(clause: Clause) -> Tokens { Tokens.new(clause.split_keyword().1, clause.line) }

fn read_declaration(clause: Clause) -> Declaration {
  var input = after_keyword(clause)
  name = input.need_name()
  input.need(":")
  kind = read_kind(edit input)
  input.need_end()
  Declaration { name, kind, line: clause.line }
}

fn read_kind(edit input: Tokens) -> Kind {
  if input.eat("number") { return :number }
  if input.eat("money") { return :money }
  if input.eat("date") { return :date }
  if input.eat("whole") {
    input.need("number")
    return :whole_number
  }

  if input.eat("yes") {
    input.need("or")
    input.need("no")
    return :yes_or_no
  }

  if not input.eat("one") {
    fail input.expected("`number`, `whole number`, `money`, `date`, `yes or no` or `one of`")
  }

  input.need("of")
  var choices: List<Text> = [read_quoted(edit input)]
  while input.eat(",") { choices.push(read_quoted(edit input)) }
  :one_of(choices)
}

fn read_quoted(edit input: Tokens) -> Text {
  mistake = input.expected("text in quotation marks")
  some(:choice(text)) = input.eat_literal()?.value else fail mistake
  text
}

fn read_provision(block: Block) -> Provision {
  heading = block.heading
  label = read_label(heading.split_keyword().1, heading)
  clauses = by_keyword(block)
  check_otherwise(clauses)
  from = clauses.get("from") else fail heading.mistake("{label} needs a `from` line")
  then = clauses.get("then") else fail heading.mistake("{label} needs a `then` line")
  (target, some(calculation)) =
    then.split_keyword().1.cut('=') else fail then.mistake("expected `then VALUE = FORMULA`")

  first = read_boundary(from)
  last = clauses.get("through").map(clause => read_boundary(clause))
  if last is some(end) and end.day < first.day {
    fail heading.mistake("{label} ends before it begins")
  }

  Provision {
    label,
    line: heading.line,
    wording: clauses.get("says").map(clause => read_wording(clause)),
    first,
    last,
    overrides: clauses.get("overrides").map(clause => read_labels(clause)) else [],
    condition: clauses.get("when")
      .map(clause => formula.parse(clause.split_keyword().1, clause.line)),
    is_last_resort: clauses.has("otherwise"),
    target: target.trim(),
    formula: formula.parse(calculation, then.line),
  }
}

fn check_otherwise(clauses: Map<Text, Clause>) {
  otherwise = clauses.get("otherwise") else return
  if not otherwise.split_keyword().1.is_empty() {
    fail otherwise.mistake("`otherwise` has to be alone on its line")
  }

  for keyword in ["when", "overrides"] {
    if clauses.has(keyword) {
      fail otherwise.mistake("a provision can't have both `otherwise` and `{keyword}`")
    }
  }
}

fn by_keyword(block: Block) -> Map<Text, Clause> {
  var clauses = Map<Text, Clause>()
  for clause in block.clauses {
    keyword: Text = clause.split_keyword().0
    if not clause_keywords.has(keyword) {
      fail clause.mistake("expected one of {clause_keywords.join(", ")}, but found `{keyword}`")
    }

    if clauses.has(keyword) {
      fail clause.mistake("this provision already has a `{keyword}` line")
    }

    clauses[keyword] = clause
  }

  clauses
}

// Labels get pasted from documents, so they mustn't differ by anything that a reader can't see.
fn read_label(text: Str, clause: Clause) -> Text {
  visible = unicode.split_where(text, char => unicode.is_default_ignorable(char)).join("")
  label = unicode.nfc(unicode.words(visible).join(" "))
  if label.is_empty() { fail clause.mistake("expected a label, such as reg 3(1)") }
  if label.has(',') { fail clause.mistake("a label can't have a comma") }
  label
}

fn read_labels(clause: Clause) -> List<Text> {
  clause.split_keyword().1.split(',').map(text => read_label(text, clause))
}

fn read_wording(clause: Clause) -> Text {
  var input = after_keyword(clause)
  wording = read_quoted(edit input)
  input.need_end()
  wording
}

fn read_boundary(clause: Clause) -> Boundary {
  var input = after_keyword(clause)
  mistake = input.expected("a date")
  some(:date(day)) = input.eat_literal()?.value else fail mistake
  instrument = if input.eat("by") { some(read_quoted(edit input)) } else { none }
  input.need_end()
  Boundary { day, instrument }
}
