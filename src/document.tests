fn outline(text: Str) -> List<Text> {
  parse(text).map(block => {
    "{block.kind} " + block.sentences.map(sentence => "[{sentence.line} {sentence.text}]").join("")
  })
}

test "a sentence may span lines, and has the line that it starts on" {
  expect outline(
    "Sales rose 4.5% vs. Q2 in the\r\nquarter. \"Costs fell.\" So did\nchurn.\n\nDone."
  )
    == [
      "paragraph [1 Sales rose 4.5% vs. Q2 in the quarter.][2 \"Costs fell.\"][2 So did churn.]",
      "paragraph [5 Done.]",
    ]
}

test "Markdown's headings and lists start blocks" {
  expect outline("\u{feff}## Retail\nIn short:\n- one\n  more\n2. two\n\n> Quoted.") == [
    "heading(2) [1 Retail]",
    "paragraph [2 In short:]",
    "list_item [3 one more]",
    "list_item [5 two]",
    "paragraph [7 Quoted.]",
  ]
}

test "a short line of its own is a heading" {
  expect outline("Retail\n------\nSales rose.\n**Online**\nSales fell.\nRetail sales\nrose.") == [
    "heading(7) [1 Retail]",
    "paragraph [3 Sales rose.]",
    "heading(7) [4 **Online**]",
    "paragraph [5 Sales fell.][6 Retail sales rose.]",
  ]
}

type Piece = word | capital | stop | line_break | heading | bullet

test "no word is lost" (pieces: List<Piece>) {
  text = pieces
    .map(piece => match piece {
      :word => "x "
      :capital => "A x "
      :stop => "x. "
      :line_break => "\n"
      :heading => "\n# "
      :bullet => "\n- "
    })
    .join("")

  expect parse(text).sum(block => block.sentences.sum(each => each.text.count("x")))
    == text.count("x")
}
