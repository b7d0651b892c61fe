import ./samples { vocabulary_of }

fn seaside() -> Vocabulary {
  vocabulary_of(
    "the:x sea:/ sky:/ river:/x returns:x/ runs:/",
    "the>sea the>sky the>river sea>returns river>runs",
  )
}

test "a word that fits but leads nowhere isn't a choice" {
  vocabulary = seaside()
  form = LineForm("x/x/")
  is_ending = [true; 6]
  plan = Plan(vocabulary, form, is_ending)
  expect plan.choices(none, 0).map(step => vocabulary.words[step.word].text) == ["the"]
  expect plan.choices(0, 1).map(step => vocabulary.words[step.word].text) == ["sea", "river"]
}

test "only the words that lead to an allowed ending are choices" {
  vocabulary = seaside()
  form = LineForm("x/x/")
  is_ending = vocabulary.words.map(word => word.text == "runs")
  plan = Plan(vocabulary, form, is_ending)
  expect plan.choices(0, 1).map(step => vocabulary.words[step.word].text) == ["river"]
}

test "a plan knows whether there's a line at all" {
  expect Plan(seaside(), LineForm("x/x"), [true; 6]).has_line()
  expect not Plan(seaside(), LineForm(each("", "//", "x/x/x")), [true; 6]).has_line()
}
