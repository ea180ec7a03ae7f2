// Groups a file's lines by their indentation. Rules files and case files share this layout.
import ./tokens { Mistake }

// One line, joined with the lines that continue it.
pub data Clause { line: Int, text: Text }

// A line at the margin, and the clauses that are indented below it.
pub data Block { heading: Clause, clauses: List<Clause> = [] }

// The whole block as one clause, for a heading that has no clauses of its own.
pub fn Block.joined(self) -> Clause {
  var whole = copy @heading
  for clause in @clauses { whole.text.add(" {clause.text}") }
  whole
}

// Returns the first word, and the rest.
pub fn Clause.split_keyword(self) -> (Str, Str) {
  (keyword, rest) = @text.cut(' ')
  (keyword, (rest else "").trim())
}

pub fn Clause.mistake(self, message: Str) -> Mistake { Mistake { line: @line, message } }

// A line continues a clause if it's indented further than that clause's first line.
pub fn blocks(source: Str) -> List<Block> {
  var found = List<Block>(), clause_indent = 0
  for index, written in source.trim_prefix("\u{feff}").lines() {
    spaced = written.replace("\t", "    ")
    clause = Clause { line: index + 1, text: spaced.trim() }

    // These could hide part of a line from its reviewer, or reach the terminal in a citation.
    for char in spaced.chars {
      if char.is_unsafe_to_print() { fail clause.mistake("this line has a control character") }
    }

    if clause.text.is_empty() { continue }

    indent = spaced.size - spaced.trim_start().size
    if clause.text.starts_with("#") and not (indent > clause_indent and ends_in_wording(found)) {
      continue
    }

    if indent == 0 {
      found.push(Block { heading: clause })
      continue
    }

    edit block = found.last() else fail clause.mistake("the first line can't be indented")
    if indent > clause_indent and edit block.clauses.last() is some(previous) {
      previous.text.add(" {clause.text}")
    } else {
      block.clauses.push(clause)
      clause_indent = indent
    }
  }

  found
}

// Whether the last clause is a `says` whose quotation is still open.
fn ends_in_wording(found: [Block]) -> Bool {
  clause = found.last()?.clauses.last() else return false
  (keyword, rest) = clause.split_keyword()
  keyword == "says" and rest.strip_prefix("\"") is some(wording) and not wording.has('"')
}
