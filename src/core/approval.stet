// Combining the approval rules of categories that are merged or split.
import json { Json }
import sql { Row }
import ./budget { Euros }

// Spending of the threshold or more in the category needs the approver's consent.
pub data Rule is Json, Row { category_id: Int, threshold: Euros, approver: Text }

pub spec fn needs_approval(rules: [Rule], category_id: Int, spent: Int) -> Bool {
  any rule in rules {
    rule.category_id == category_id and spent >= rule.threshold.units
  }
}

// Returns none if there are no rules, and so nothing needs approval.
pub fn strictest_threshold(rules: [Rule]) -> Euros? {
  claim (result is none) == rules.is_empty()
  claim if result is some(threshold) {
    rules.any(rule => rule.threshold == threshold)
      and rules.all(rule => threshold <= rule.threshold)
  }

  rules.min_by(rule => rule.threshold)?.threshold
}

// Returns the approver whom all of the rules name, if there is one.
pub fn sole_approver(rules: [Rule]) -> Text? {
  first = try rules.first()
  if rules.all(rule => rule.approver == first.approver) { first.approver } else { none }
}

pub fn is_approver(rules: [Rule], name: Str) -> Bool { rules.any(rule => rule.approver == name) }

// Gives each new category one rule, with the strictest threshold of the old ones.
pub fn carry_over(rules: [Rule], new_ids: [Int], approver: Str) -> List<Rule> {
  claim result.map(rule => rule.category_id) == if rules.is_empty() { [] } else { new_ids }
  claim every new in result {
    new.approver == approver
      and rules.any(rule => rule.threshold == new.threshold)
      and rules.all(rule => new.threshold <= rule.threshold)
  }

  threshold = strictest_threshold(rules) else return []
  new_ids.map(category_id => Rule { category_id, threshold, approver })
}

// Whatever needed approval in an old category needs it in each of the new ones.
pub proof fn nothing_escapes(
  rules: [Rule],
  new_ids: [Int],
  approver: Str,
  old_id: Int,
  new_id: Int,
  spent: Int,
) {
  require new_ids.has(new_id), needs_approval(rules, old_id, spent)
  claim needs_approval(carry_over(rules, new_ids, approver), new_id, spent)
}
