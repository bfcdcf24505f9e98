test "a sheet may have semicolons, decimal commas, blank rows and other columns" {
  expect read("Copies; TITLE ;Shelfmark;Meters\n2; Mind ;B1;5,2\n;;;\n")
    == [(2, Line { title: "Mind", issn: none, meters: 5.2, copies: 2 })]
}
