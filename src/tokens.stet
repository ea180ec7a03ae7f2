// Splits one clause of a rules file or a case file into tokens, for a parser to consume.
import scan
import time { Date }
import ./number
import ./value { Value }

// Something wrong in a file that a person wrote.
pub data Mistake { line: Int, message: Text }

// A value that's written out. `25%` has the same value as `0.25`, but isn't allowed everywhere.
pub data Literal { value: Value, is_percentage: Bool = false }

// `text` is as it was written, so a quoted word is never taken for a keyword.
type Token { text: Text, literal: Literal? = none }

pub type Tokens { pub readonly line: Int, items: List<Token>, at: Size = 0 }

const word_bytes = ascii_set_where(c => c is 'a'..='z' | 'A'..='Z' | '0'..='9' | '_')
const number_bytes = ascii_set("0123456789.")
const symbols: List<Text> = ["<=", ">=", "<", ">", "=", "+", "-", "*", "/", "(", ")", ",", ":"]
const reserved: List<Text> = ["and", "or", "not", "is", "yes", "no", "today"]

pub fn Tokens.new(text: Str, line: Int) -> Tokens {
  var input = scan.new(text), items = List<Token>()
  while input.skip_to_token() is some(first) {
    start = input.offset()
    literal = read_token(edit input, first, line)
    items.push(Token { text: input.text_since(start), literal })
  }

  Tokens { line, items }
}

// Consumes a token, and returns it if it's a literal.
fn read_token(edit input: scan.Scanner, first: u8, line: Int) -> Literal? {
  if first.is_digit() { return read_date_or_number(edit input, line) }
  if first.is_letter() {
    word = input.eat_while(word_bytes)
    if word != "yes" and word != "no" { return none }
    return Literal { value: :truth(word == "yes") }
  }

  if input.eat("\"") {
    quoted: Text = input.eat_until('"')
    if not input.eat("\"") {
      fail Mistake { line, message: "a quotation mark is never closed" }
    }

    return Literal { value: :choice(quoted) }
  }

  for symbol in symbols {
    if input.eat(symbol) { return none }
  }

  found = input.peek() else panic("a token has a first character")
  fail Mistake { line, message: "`{found}` can only be used inside quotation marks" }
}

fn read_date_or_number(edit input: scan.Scanner, line: Int) -> Literal {
  start = input.offset()
  digits = input.eat_while(number_bytes)

  // Anything shaped like 2026-4-1 is meant as a date, so it mustn't be read as a subtraction.
  var ahead = copy input
  if skip_date_part(edit ahead) and skip_date_part(edit ahead) {
    input = ahead
    text = input.text_since(start)
    day = Date.parse(text)
      else fail Mistake { line, message: "{text} isn't a real date in the form YYYY-MM-DD" }
    return Literal { value: :date(day) }
  }

  amount = number.parse(digits) else fail Mistake { line, message: "{digits} isn't a number" }
  if not input.eat("%") { return Literal { value: :number(amount) } }
  share = amount.divided_by(number.whole(100)) else panic("100 isn't zero")
  Literal { value: :number(share), is_percentage: true }
}

fn skip_date_part(edit input: scan.Scanner) -> Bool {
  input.eat("-") and not input.eat_while(number_bytes).is_empty()
}

pub fn Tokens.mistake(self, message: Str) -> Mistake { Mistake { line: @line, message } }

pub fn Tokens.expected(self, what: Str) -> Mistake {
  found = if @items.get(@at) is some(token) { "`{token.text}`" } else { "the end of the line" }
  @mistake("expected {what}, but found {found}")
}

pub fn Tokens.is_next(self, text: Str) -> Bool {
  @items.get(@at) is some(token) and token.text == text
}

// Consumes the next token if it's this keyword or symbol, and returns whether it did.
pub fn Tokens.eat(edit self, text: Str) -> Bool {
  if not @is_next(text) { return false }
  @at += 1
  true
}

pub fn Tokens.need(edit self, text: Str) {
  if not @eat(text) { fail @expected("`{text}`") }
}

pub fn Tokens.need_end(self) {
  if @at < @items.size { fail @expected("the end of the line") }
}

pub fn Tokens.eat_literal(edit self) -> Literal? {
  literal = copy (try (try @items.get(@at)).literal)
  @at += 1
  literal
}

pub fn Tokens.eat_name(edit self) -> Text? {
  name = copy (try @items.get(@at)).text
  if not name[0].is_letter() or reserved.has(name) { return none }
  @at += 1
  name
}

pub fn Tokens.need_name(edit self) -> Text { @eat_name() else fail @expected("a name") }
