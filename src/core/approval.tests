fn rule(category_id: Int, threshold: Euros, approver: Str = "Ana") -> Rule {
  Rule { category_id, threshold, approver }
}

test "the lowest threshold wins, wherever it's listed, even if it's zero or tied" {
  expect carry_over([rule(1, 500), rule(2, 499.99), rule(3, 900)], [7], "Rui")
    == [rule(7, 499.99, "Rui")]
  expect carry_over([rule(1, 500), rule(2, 0)], [7], "Ana") == [rule(7, 0)]
  expect carry_over([rule(1, 500), rule(2, 500)], [7], "Ana") == [rule(7, 500)]
}

test "each part of a split gets the rule, if there was one" {
  expect carry_over([rule(1, 500)], [7, 8], "Ana") == [rule(7, 500), rule(8, 500)]
  expect carry_over([], [7, 8], "Ana").is_empty()
}

expect sole_approver([rule(1, 5), rule(2, 9)]) == "Ana"
expect sole_approver([rule(1, 5), rule(2, 5, "Rui")]) is none
expect sole_approver([]) is none
