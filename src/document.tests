fn outline(text: Str) -> List<Text> {
  parse(text).map(block => {
    "{block.kind} " + block.sentences.map(sentence => "[{sentence.line} {sentence.text}]").join("")
  })
}

test "a sentence may span lines, and has the line that it starts on" {
  expect outline(
    "Sales rose 4.5% vs. Q2 in the\r\nquarter. \"Costs fell.\" So did\nchurn.\n\nDone."
  )
    == [
      "paragraph [1 Sales rose 4.5% vs. Q2 in the quarter.][2 \"Costs fell.\"][2 So did churn.]",
      "paragraph [5 Done.]",
    ]
}

test "a question or an exclamation ends its sentence" {
  expect outline("Did sales rise? They did! Costs fell.")
    == ["paragraph [1 Did sales rise?][1 They did!][1 Costs fell.]"]
}

test "Markdown's headings and lists start blocks" {
  expect outline("\u{feff}## Retail\nIn short:\n- one\n  more\n2. two\n\n> Quoted.") == [
    "heading(2) [1 Retail]",
    "paragraph [2 In short:]",
    "list_item [3 one more]",
    "list_item [5 two]",
    "paragraph [7 Quoted.]",
  ]
}

test "a number that wraps to the start of a line stays in its sentence" {
  expect outline("Debtor days were\n43. Costs fell.")
    == ["paragraph [1 Debtor days were 43.][2 Costs fell.]"]
  expect outline("Debtor days were\n1.") == ["paragraph [1 Debtor days were 1.]"]
  expect outline("Days fell (Q2:\n45) again.") == ["paragraph [1 Days fell (Q2: 45) again.]"]
  expect outline("- Debtor days were\n  43. Costs fell.")
    == ["list_item [1 Debtor days were 43.][2 Costs fell.]"]
}

test "a numbered list needs no blank line before it, and its items no full stops" {
  expect outline("We saw these three things\n1. one\n   1. two\n   2. three\n2. four") == [
    "paragraph [1 We saw these three things]",
    "list_item [2 one]",
    "list_item [3 two]",
    "list_item [4 three]",
    "list_item [5 four]",
  ]

  expect outline("Sales rose.\n2. two") == ["paragraph [1 Sales rose.]", "list_item [2 two]"]
}

test "a short line of its own is a heading" {
  expect outline("Retail\n------\nSales rose.\n**Online**\nSales fell.\nRetail sales\nrose.") == [
    "heading(2) [1 Retail]",
    "paragraph [3 Sales rose.]",
    "heading(7) [4 **Online**]",
    "paragraph [5 Sales fell.][6 Retail sales rose.]",
  ]
}

type Piece = word | capital | stop | line_break | heading | bullet

test "no word is lost" (pieces: List<Piece>) {
  text = pieces
    .map(piece => match piece {
      :word => "x "
      :capital => "A x "
      :stop => "x. "
      :line_break => "\n"
      :heading => "\n# "
      :bullet => "\n- "
    })
    .join("")

  expect parse(text).sum(block => block.sentences.sum(each => each.text.count("x")))
    == text.count("x")
}
