test "clauses are grouped under a heading, and deeper lines continue them" {
  expect blocks("\u{feff}# note\r\none\r\n  a\r\n\t b\r\n\r\n  # note\r\n  c\r\ntwo\r\n     d") == [
    Block {
      heading: Clause { line: 2, text: "one" },
      clauses: [Clause { line: 3, text: "a b" }, Clause { line: 7, text: "c" }],
    },
    Block { heading: Clause { line: 8, text: "two" }, clauses: [Clause { line: 9, text: "d" }] },
  ]
}

expect blocks("one\n  a\n  b")[0].joined() == Clause { line: 1, text: "one a b" }
expect blocks("").is_empty()
expect blocks("\n  a") fails Mistake { line: 2, .. }
expect blocks("a\n# \u{1b}[2J") fails Mistake { line: 2, .. }
