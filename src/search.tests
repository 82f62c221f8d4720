import extra/data_table { Query }

test "a search has the same words as a data table's would" (typed: Text) {
  for text in [typed, "{typed} É\u{a0}e\u{200b}\t{typed}\u{3000}\u{301}"] {
    expect Search(text, text.size).folded_words
      == (Query { search: spelling.standard(text) }).search_words()
  }
}

test "a note needs only the words that the cover hasn't" {
  cover = Cover { number: "1", subject: "Layout at Kondapur", applicant: "", kind: :layout }
  expect Search("of Kondapur NOC", 100).words_not_on(cover) == ["of", "noc"]
}
