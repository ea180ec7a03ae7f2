import ./helpers { complaint_of }

fn postfix(text: Str) -> Text {
  parse(text, 1).steps
    .map(step => match step {
      :literal(literal) | :percentage(literal) => literal.written(:number)
      :name(name) => copy name
      :today => "today"
      :invert => "not"
      :negate => "neg"
      :apply(operator) => "{operator.text}"
    })
    .join(" ")
}

fn complaint(text: Str) -> Text { complaint_of(() => parse(text, 7)) }

test postfix {
  "1 + 2 * 3 - 4"                          => "1 2 3 * + 4 -"
  "8 / 4 / 2"                              => "8 4 / 2 /"
  "-(a+b)*12.5%"                           => "a b + neg 0.125 *"
  "not a < 3 and (b or c)"                 => "a 3 < not b c or and"
  `route is not "and"`                     => `route "and" is not`
  "years_between(2008-02-29, today) >= 18" => "2008-02-29 today years_between 18 >="
  "10-2 is yes"                            => "10 2 - yes is"
}

test complaint {
  ""             => "7: expected a number, a date, a choice or a name, but found the end of the line"
  "a and b or c" => "7: use brackets to mix `and` with `or`"
  "a or b and c" => "7: use brackets to mix `and` with `or`"
  "1 < a < 3"    => "7: expected the end of the line, but found `<`"
  "1,000"        => "7: expected the end of the line, but found `,`"
  "(1"           => "7: expected `)`, but found the end of the line"
  "sqrt(2)"      => "7: there's no function called sqrt"
  "£5"           => "7: `£` can only be used inside quotation marks"
  `"post`        => "7: a quotation mark is never closed"
  "1.2.3"        => "7: 1.2.3 isn't a number"
  "2026-02-30"   => "7: 2026-02-30 isn't a real date in the form YYYY-MM-DD"
  "1-4-2026"     => "7: 1-4-2026 isn't a real date in the form YYYY-MM-DD"
}

expect complaint("(".repeat(5000)) == "7: the brackets are nested too deeply"
expect parse("min(a, b) + 2", 1).names() == ["a", "b"]
