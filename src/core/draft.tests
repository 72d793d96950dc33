const merge = Plan {
  sources: [Category { id: 1, name: "Luz" }, Category { id: 2, name: "Gás" }],
  targets: [Category { id: 7, name: "Energia" }],
}

const split = Plan {
  sources: [Category { id: 1, name: "Energia" }],
  targets: [Category { id: 7, name: "Energia" }, Category { id: 8, name: "Água" }],
}

fn mapping(key: Str, name: Str, category_id: Int = 1) -> Mapping {
  Mapping { key, name, category_id }
}

fn line(category_id: Int, amount: Euros) -> Line {
  Line { month: YearMonth { year: 2027, month: 3 }, category_id, amount }
}

fn rule(category_id: Int, threshold: Euros, approver: Str) -> Rule {
  Rule { category_id, threshold, approver }
}

fn placed(key: Str, name: Str, category_id: Int) -> Map<Text, Placed> {
  Map.of_pairs([(copy key, Placed { name, category_id })])
}

fn draft_of(plan: Plan, books: Books, answers: Answers, inactive_names: [Text] = []) -> Draft {
  prepare(plan, books, inactive_names, answers)
}

fn topics(draft: Draft) -> List<Topic> { draft.questions().map(question => question.about) }

test "a merge with one approver needs no answers" {
  books = Books {
    codes: [mapping("a", "Luz", 1), mapping("b", "Gás", 2)],
    suppliers: [mapping("s", "Galp", 2)],
    budget: [line(1, 10.5), line(2, 0.51)],
    rules: [rule(1, 500, "Ana"), rule(2, 200, "Ana")],
  }

  expect draft_of(merge, books, Answers {}).repaired() == Books {
    codes: [mapping("a", "Luz", 7), mapping("b", "Gás", 7)],
    suppliers: [mapping("s", "Galp", 7)],
    budget: [line(7, 11.01)],
    rules: [rule(7, 200, "Ana")],
  }
}

test "a merge asks which approver stays, and the answer doesn't bring their threshold" {
  books = Books { rules: [rule(1, 500, "Ana"), rule(2, 200, "Rui")] }
  asked = draft_of(merge, books, Answers { approver: each(none, some("Someone who left")) })
  expect topics(asked) == [:approver] and asked.repairs.approval.threshold == some(200)
  expect draft_of(merge, books, Answers { approver: "Ana" }).repaired()
    == Books { rules: [rule(7, 200, "Ana")] }
}

test "a hotel with nothing in the categories is asked nothing" {
  expect draft_of(each(merge, split), Books {}, Answers {}).repaired() == Books {}
}

test "a split settles a code by its name, unless the old category had that name too" {
  books = Books { codes: [mapping("a", "ÁGUA"), mapping("b", "Energia"), mapping("c", "Outros")] }
  expect draft_of(split, books, Answers {}).repairs.codes.map(code => code.to) == [8, none, none]
}

test "the budget and the suppliers follow the codes only if those all go one way" {
  books = Books {
    codes: [mapping("a", "Água"), mapping("b", "Outros")],
    suppliers: [mapping("s", "EPAL")],
    budget: [line(1, 90)],
  }

  expect topics(draft_of(split, books, Answers {})) == [:code, :supplier, :budget]
  apart = Answers { codes: placed("b", "Outros", 7) }
  expect topics(draft_of(split, books, apart)) == [:supplier, :budget]
  expect topics(draft_of(split, Books { ..books, codes: [] }, apart)) == [:supplier, :budget]

  together = draft_of(split, books, Answers { codes: placed("b", "Outros", 8) })
  expect together.repairs.suppliers[0].to == 8
    and together.repairs.budget.after == some([line(8, 90)])
}

test "an inactive code of another part counts against answered codes too, and settles nothing" {
  books = Books {
    codes: [mapping("a", "Outros")],
    suppliers: [mapping("s", "EPAL")],
    budget: [line(1, 90)],
  }

  inactive_names: List<Text> = ["á\u{ad}gua"]
  elsewhere = Answers { codes: placed("a", "Outros", 7) }
  expect topics(draft_of(split, books, elsewhere, inactive_names)) == [:supplier, :budget]
  unfunded = Books { ..copy books, budget: [line(1, 0)] }
  expect draft_of(split, unfunded, elsewhere, inactive_names).repairs.budget.after
    == some([line(7, 0), line(8, 0)])
  same_part = Answers { codes: placed("a", "Outros", 8) }
  expect topics(draft_of(split, books, same_part, inactive_names)) == []
  expect topics(draft_of(split, Books { ..books, codes: [] }, elsewhere, inactive_names))
    == [:supplier, :budget]
}

test "an answer overrules what was inferred" {
  books = Books {
    codes: [mapping("a", "Água")],
    suppliers: [mapping("s", "EPAL")],
    budget: [line(1, 90)],
  }

  answers = Answers {
    codes: placed("a", "Água", 7),
    suppliers: placed("s", "EPAL", 8),
    shares: [Share { category_id: 7, weight: 1 }, Share { category_id: 8, weight: 2 }],
  }

  expect draft_of(split, books, answers).repaired() == Books {
    codes: [mapping("a", "Água", 7)],
    suppliers: [mapping("s", "EPAL", 8)],
    budget: [line(7, 30), line(8, 60)],
  }
}

test "a split doesn't ask how to share a budget of zero" {
  expect draft_of(split, Books { budget: [line(1, 0)] }, Answers {}).repairs.budget.after
    == some([line(7, 0), line(8, 0)])
}

fn in_month(month: time.Month, category_id: Int, amount: Euros) -> Line {
  Line { month: YearMonth { year: 2027, month }, category_id, amount }
}

// March goes whole to part 7.
const march_alone = Answers {
  month_shares: Map.of_pairs([
    (YearMonth { year: 2027, month: 3 }, [Share { category_id: 7, weight: 1 }]),
  ]),
}

test "a month goes by its own shares, or the general ones, or the codes, or else is zero" {
  books = Books { budget: [in_month(3, 1, 0), in_month(4, 1, 0)] }
  coded = Books { ..books, codes: [mapping("a", "Água")] }
  general = Answers { ..march_alone, shares: [Share { category_id: 7, weight: 1 }] }
  march = in_month(3, 7, 0)
  expect draft_of(split, coded, general).repairs.budget.after == some([march, in_month(4, 7, 0)])
  expect draft_of(split, coded, march_alone).repairs.budget.after
    == some([march, in_month(4, 8, 0)])
  expect draft_of(split, books, march_alone).repairs.budget.after
    == some([march, in_month(4, 7, 0), in_month(4, 8, 0)])
  expect draft_of(split, each(books, coded), march_alone).repairs.budget.basis == :answered
}

test "only the months that nothing settles are asked about, in order" {
  lines = [in_month(9, 1, 5), in_month(3, 1, 5), in_month(4, 1, 0), in_month(1, 1, 5)]
  expect draft_of(split, Books { budget: lines }, march_alone).questions()
    == [Question { about: :budget, months: [lines[3].month, lines[0].month] }]
}

test "a merge, or a month with no line, makes no use of a month's shares" {
  expect draft_of(merge, Books { budget: [line(1, 5)] }, march_alone).repairs.budget.basis
    == :merged
  books = Books { budget: [in_month(4, 1, 0)] }
  expect draft_of(split, books, march_alone) == draft_of(split, books, Answers {})
}
