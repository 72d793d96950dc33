// What a merge or a split does to one hotel's books, and what it has to ask first.
//
// A draft is worked out afresh from the books and the answers each time that it's needed. So it
// can't fall behind a hotel that goes on editing its books.
import json { Json }
import sql { Row }
import time { YearMonth }
import ../names
import ./approval { Rule }
import ./budget { Euros, Line, MonthShares, Share }

pub data Category is Json, Row { id: Int, name: Text }

// A merge has several sources and one target, and a split has one source and several targets.
pub data Plan { sources: List<Category>, targets: List<Category> } where not targets.is_empty()

pub fn Plan.source_ids(self) -> List<Int> { @sources.map(source => source.id) }
pub fn Plan.target_ids(self) -> List<Int> { @targets.map(target => target.id) }
pub fn Plan.has_target(self, id: Int) -> Bool { @targets.any(target => target.id == id) }

// An active local code or a supplier's default. The key is the code or the supplier's number.
pub data Mapping is Row { key: Text, name: Text, category_id: Int }

// The rows of one hotel's books that a change replaces, or those that it puts in their place.
pub data Books {
  codes: List<Mapping> = [],
  suppliers: List<Mapping> = [],
  budget: List<Line> = [],
  rules: List<Rule> = [],
}

// The part that the hotel chose for a code or a supplier, and the name which that had at the time.
pub data Placed is Row { name: Text, category_id: Int }

// What the hotel's controller has said so far. One that no longer fits the books is ignored.
pub data Answers {
  codes: Map<Text, Placed> = Map(),
  suppliers: Map<Text, Placed> = Map(),
  shares: List<Share> = [],
  month_shares: MonthShares = Map(),
  approver: Text? = none,
}

// How a case was settled.
pub type Basis =
  | unanswered
  | answered
  | merged
  | same_name
  | follows_codes
  | nothing_to_decide
  | same_approver

// In these three, `to` and `after` are none while the case is unanswered, and a reply leaves them
// out.
pub data Move { key: Text, name: Text, from: Int, to: Int?, basis: Basis }
pub data BudgetDraft { before: List<Line>, after: List<Line>?, basis: Basis }

// The threshold is shown even while the approver is unknown, since no answer can change it.
pub data ApprovalDraft { before: List<Rule>, threshold: Euros?, after: List<Rule>?, basis: Basis }

// What the hotel is shown beside its questions.
pub data Repairs {
  codes: List<Move>,
  suppliers: List<Move>,
  budget: BudgetDraft,
  approval: ApprovalDraft,
}

// It's saved when its change is activated, as the record of what was done.
pub Repairs is Json { is_saved = true }

// The months are those that the budget question lists.
pub data Draft { repairs: Repairs, unsettled_months: List<YearMonth> }

// Each mapping is still there, once, and is now in one of the plan's targets.
spec fn is_remapped(plan: Plan, before: [Mapping], after: [Mapping]) -> Bool {
  after.size == before.size and every at in 0..before.size {
    after[at].key == before[at].key
      and any target in plan.targets { target.id == after[at].category_id }
  }
}

spec fn starts_from(before: [Mapping], moves: [Move]) -> Bool {
  moves.size == before.size and every at in 0..before.size {
    moves[at].name == before[at].name and moves[at].from == before[at].category_id
  }
}

spec fn is_part(plan: Plan, id: Int) -> Bool {
  any target in plan.targets { target.id == id }
}

// Returns the part that the hotel chose for this key under this name, if it has chosen one.
spec fn chosen_part(plan: Plan, answers: Map<Text, Placed>, subject: Mapping) -> Int? {
  answer = try answers.get(subject.key)
  if names.key(answer.name) != names.key(subject.name) { return none }
  if is_part(plan, answer.category_id) { answer.category_id } else { none }
}

// Whatever is shown as answered goes where the hotel put something of that key and that name.
spec fn are_own_answers(answers: Map<Text, Placed>, moves: [Move]) -> Bool {
  every move in moves {
    if move.basis == :answered {
      answers.get(move.key) is some(answer)
        and names.key(answer.name) == names.key(move.name)
        and move.to == some(answer.category_id)
    }
  }
}

// The code has this part's name, which no other part has, and no old category had.
spec fn is_named_after(plan: Plan, code: Mapping, part: Category) -> Bool {
  names.key(part.name) == names.key(code.name)
    and every other in plan.targets {
      other.id == part.id or names.key(other.name) != names.key(code.name)
    }
    and every source in plan.sources { names.key(source.name) != names.key(code.name) }
}

// Some other part than this one has the name, and no old category had it.
spec fn names_other_part(plan: Plan, name: Str, id: Int) -> Bool {
  any part in plan.targets { part.id != id and names.key(part.name) == names.key(name) }
    and every source in plan.sources { names.key(source.name) != names.key(name) }
}

// The hotel has active codes in the old category, and every one of them goes to this part. None of
// its inactive ones is a sign that it has spent on another.
spec fn all_point_to(plan: Plan, inactive_names: [Text], codes: [Move], id: Int) -> Bool {
  codes.size > 0
    and every code in codes { code.to == some(id) }
    and every name in inactive_names { not names_other_part(plan, name, id) }
}

// Where a split puts a code. It's none, and so asked about, exactly when the case isn't clear.
spec fn is_right_for_code(plan: Plan, answers: Answers, code: Mapping, to: Int?) -> Bool {
  if chosen_part(plan, answers.codes, code) is some(id) { return to == some(id) }
  match to {
    some(id) => any part in plan.targets { part.id == id and is_named_after(plan, code, part) }
    none => every part in plan.targets { not is_named_after(plan, code, part) }
  }
}

// The same for a supplier, given where the hotel's codes go.
spec fn is_right_for_supplier(
  plan: Plan,
  inactive_names: [Text],
  answers: Answers,
  codes: [Move],
  supplier: Mapping,
  to: Int?,
) -> Bool {
  if chosen_part(plan, answers.suppliers, supplier) is some(id) { return to == some(id) }
  match to {
    some(id) => all_point_to(plan, inactive_names, codes, id)
    none => every part in plan.targets { not all_point_to(plan, inactive_names, codes, part.id) }
  }
}

spec fn are_for_parts(plan: Plan, shares: [Share]) -> Bool {
  shares.size > 0 and every share in shares { is_part(plan, share.category_id) }
}

// Returns the hotel's shares for this month, or else its general ones. It's empty if there are
// none.
spec fn shares_for(plan: Plan, answers: Answers, month: YearMonth) -> [Share] {
  if answers.month_shares.get(month) is some(own) and are_for_parts(plan, own) { return own }
  if are_for_parts(plan, answers.shares) { answers.shares } else { [] }
}

// `inactive_names` are those of the hotel's inactive codes in the plan's sources. A change never
// moves such a code, but its name can make a split unclear.
pub fn prepare(plan: Plan, books: Books, inactive_names: [Text], answers: Answers) -> Draft {
  claim if result.repaired() is some(after) {
    is_remapped(plan, books.codes, after.codes)
      and is_remapped(plan, books.suppliers, after.suppliers)
  }

  // No month's total changes, and none of it stays behind.
  claim if result.repaired() is some(after) {
    every month: YearMonth {
      budget.cents_in(after.budget, month) == budget.cents_in(books.budget, month)
    }
  }

  claim if result.repaired() is some(after) {
    every line in after.budget {
      any target in plan.targets { target.id == line.category_id }
    }
  }

  // No month gets a line unless it had one, whatever shares were given for it.
  claim if result.repaired() is some(after) {
    every line in after.budget { books.budget.any(old_line => old_line.month == line.month) }
  }

  // Each new threshold is the lowest of the old ones, whatever the answers were.
  claim if result.repaired() is some(after) {
    every new in after.rules {
      books.rules.any(rule => rule.threshold == new.threshold)
        and books.rules.all(rule => new.threshold <= rule.threshold)
    }
  }

  // No category escapes approval, and nobody becomes an approver who wasn't one.
  claim if result.repaired() is some(after) and not books.rules.is_empty() {
    every target in plan.targets { after.rules.any(rule => rule.category_id == target.id) }
  }

  claim if result.repaired() is some(after) {
    every new in after.rules { books.rules.any(rule => rule.approver == new.approver) }
  }

  // A merge asks nothing unless the approvers differ.
  claim if plan.targets.size == 1
      and books.rules.all(rule => rule.approver == books.rules[0].approver) {
    result.repaired() is not none
  }

  // A split follows each answer, settles the clear cases, and asks about all the others.
  claim result.repairs.codes.size == books.codes.size and every at in 0..books.codes.size {
    result.repairs.codes[at].key == books.codes[at].key
      and if plan.targets.size > 1 {
        is_right_for_code(plan, answers, books.codes[at], result.repairs.codes[at].to)
      }
  }

  claim result.repairs.suppliers.size == books.suppliers.size
    and every at in 0..books.suppliers.size {
      result.repairs.suppliers[at].key == books.suppliers[at].key
        and if plan.targets.size > 1 {
          is_right_for_supplier(
            plan,
            inactive_names,
            answers,
            result.repairs.codes,
            books.suppliers[at],
            result.repairs.suppliers[at].to,
          )
        }
    }

  // No answer places a code or a supplier other than the one that it was given for.
  claim are_own_answers(answers.codes, result.repairs.codes)
  claim are_own_answers(answers.suppliers, result.repairs.suppliers)

  // A month goes by the hotel's shares for it, and a part that has none gets nothing.
  claim if plan.targets.size > 1 and result.repairs.budget.after is some(lines) {
    every line in lines {
      shares_for(plan, answers, line.month).size == 0
        or shares_for(plan, answers, line.month).any(share => share.category_id == line.category_id)
    }
  }

  claim if plan.targets.size > 1 and result.repairs.budget.after is some(lines) {
    every month: YearMonth {
      if budget.are_distinct(shares_for(plan, answers, month)) {
        budget.is_shared_by(shares_for(plan, answers, month), month, books.budget, lines)
      }
    }
  }

  // With no shares, it follows the codes if they agree. If not, it's asked about unless it's zero.
  claim if plan.targets.size > 1 and result.repairs.budget.after is some(lines) {
    every part in plan.targets {
      if all_point_to(plan, inactive_names, result.repairs.codes, part.id) {
        every line in lines {
          shares_for(plan, answers, line.month).size > 0 or line.category_id == part.id
        }
      }
    }
  }

  claim every month: YearMonth {
    result.unsettled_months.has(month)
      == (plan.targets.size > 1
        and shares_for(plan, answers, month).size == 0
        and every part in plan.targets {
          not all_point_to(plan, inactive_names, result.repairs.codes, part.id)
        }
        and budget.cents_in(books.budget, month) != 0)
  }

  claim (result.repairs.budget.after is not none) == result.unsettled_months.is_empty()

  // Where the approvers differ, only the hotel's choice of one of them settles it.
  claim if books.rules.any(rule => rule.approver != books.rules[0].approver) {
    match result.repairs.approval.after {
      some(rules) => every new in rules { answers.approver == some(new.approver) }
      none => every rule in books.rules { answers.approver != some(rule.approver) }
    }
  }

  // Where they're the same, nobody is asked, in a split either.
  claim if books.rules.all(rule => rule.approver == books.rules[0].approver) {
    result.repairs.approval.after is not none
  }

  // The draft becomes the only record of the old books, so it has them just as they were.
  claim result.repairs.budget.before == books.budget
    and result.repairs.approval.before == books.rules
  claim starts_from(books.codes, result.repairs.codes)
    and starts_from(books.suppliers, result.repairs.suppliers)

  by_name = parts_by_name(plan)
  codes = books.codes.map(code => {
    namesake = by_name.get(names.key(code.name))
    place(plan, code, answers.codes.get(code.key), namesake, :same_name)
  })

  home = home_part(plan, inactive_names, codes)
  suppliers = books.suppliers.map(supplier => {
    place(plan, supplier, answers.suppliers.get(supplier.key), home, :follows_codes)
  })

  prove if plan.targets.size == 1 {
    codes.all(move => move.to is not none) and suppliers.all(move => move.to is not none)
  }

  (budget_draft, unsettled_months) = draft_budget(plan, books.budget, answers, home)
  repairs = Repairs {
    codes,
    suppliers,
    budget: budget_draft,
    approval: draft_approval(plan, books.rules, answers.approver),
  }

  Draft { repairs, unsettled_months }
}

// An answer that was given under the mapping's present name comes before what would be inferred.
fn place(
  plan: Plan,
  mapping: Mapping,
  answer: Placed?,
  inferred: Int?,
  inferred_by: Basis,
) -> Move {
  open = Move {
    key: mapping.key,
    name: mapping.name,
    from: mapping.category_id,
    to: none,
    basis: :unanswered,
  }

  if plan.targets is [only] { return Move { ..open, to: only.id, basis: :merged } }
  if answer is some(placed)
      and names.are_same(placed.name, mapping.name)
      and plan.has_target(placed.category_id) {
    return Move { ..open, to: placed.category_id, basis: :answered }
  }

  if inferred is some(id) { return Move { ..open, to: id, basis: inferred_by } }
  open
}

data PartName { key: Text, id: Int }

// Returns the names that link a code to a part. One that an old category had too tells nothing,
// since a code of that name may cover all of the old category.
fn telling_names(plan: Plan) -> List<PartName> {
  old_names = Set.of(plan.sources.map(source => names.key(source.name)))
  plan.targets
    .map(target => PartName { key: names.key(target.name), id: target.id })
    .filter(part => not old_names.has(part.key))
}

// Returns the part that each telling name picks out, by its key. That leaves out a name that two
// parts have, as they may in a draft that an older build stored.
fn parts_by_name(plan: Plan) -> Map<Text, Int> {
  claim every key, id in result {
    plan.targets.any(target => target.id == id and names.key(target.name) == key)
      and plan.targets.all(target => target.id == id or names.key(target.name) != key)
      and plan.sources.all(source => names.key(source.name) != key)
  }

  claim every target in plan.targets {
    result.has(names.key(target.name))
      or plan.sources.any(source => names.key(source.name) == names.key(target.name))
      or plan.targets.any(
        other => other.id != target.id and names.key(other.name) == names.key(target.name)
      )
  }

  parts = telling_names(plan)
  var by_name = Map<Text, Int>()
  for part in parts {
    has_twin = parts.any(other => other.id != part.id and other.key == part.key)
    if not has_twin { by_name[part.key] = part.id }
  }

  prove every part in parts {
    by_name.has(part.key) or parts.any(other => other.id != part.id and other.key == part.key)
  }

  prove every part in parts {
    plan.targets.any(target => part.id == target.id and part.key == names.key(target.name))
  }

  by_name
}

// Returns the part that suppliers and the budget follow the codes to, if there is one.
fn home_part(plan: Plan, inactive_names: [Text], codes: [Move]) -> Int? {
  claim every id: Int {
    (result == some(id)) == all_point_to(plan, inactive_names, codes, id)
  }

  home = try common_target(codes)
  if inactive_names.is_empty() { return home }

  other_parts =
    Set.of(telling_names(plan).filter(part => part.id != home).map(part => copy part.key))
  if inactive_names.any(name => other_parts.has(names.key(name))) { none } else { home }
}

// Returns the target that all of the codes go to, if there are some and they agree.
fn common_target(codes: [Move]) -> Int? {
  first = try codes.first()
  if codes.all(code => code.to == first.to) { first.to } else { none }
}

// Also returns the months that have to be asked about.
fn draft_budget(
  plan: Plan,
  lines: [Line],
  answers: Answers,
  home: Int?,
) -> (BudgetDraft, List<YearMonth>) {
  claim if plan.targets.size > 1 and result.0.after is some(after) {
    every line in after {
      if shares_for(plan, answers, line.month).size > 0 {
        shares_for(plan, answers, line.month).any(share => share.category_id == line.category_id)
      } else {
        home is none or home == some(line.category_id)
      }
    }
  }

  claim if plan.targets.size > 1 and result.0.after is some(after) {
    every month: YearMonth {
      if budget.are_distinct(shares_for(plan, answers, month)) {
        budget.is_shared_by(shares_for(plan, answers, month), month, lines, after)
      }
    }
  }

  claim every month: YearMonth {
    result.1.has(month)
      == (plan.targets.size > 1
        and shares_for(plan, answers, month).size == 0
        and home is none
        and budget.cents_in(lines, month) != 0)
  }

  claim if plan.targets.size == 1 { result.0.after is not none }

  month_shares = fitting_month_shares(plan, answers.month_shares)
  settled = choose_shares(plan, answers.shares, home)
  if settled is none {
    unsettled = budget.funded_months(lines).filter(month => not month_shares.has(month))
    if not unsettled.is_empty() {
      return (BudgetDraft { before: lines, after: none, basis: :unanswered }, unsettled)
    }
  }

  // If nothing settled them, the months that lack their own are zero, and each part gets zero.
  (shares, general_basis) = settled else (even_shares(plan), Basis.nothing_to_decide)
  basis: Basis = if lines.any(line => month_shares.has(line.month)) {
    :answered
  } else {
    general_basis
  }

  (BudgetDraft { before: lines, after: budget.reallocate(lines, shares, month_shares), basis }, [])
}

// A merge has no use for any.
fn fitting_month_shares(plan: Plan, answer: MonthShares) -> MonthShares {
  claim every month: YearMonth {
    result.get(month)
      == if plan.targets.size > 1 and answer.get(month) is some(own) and are_for_parts(plan, own) {
        some(own)
      } else {
        none
      }
  }

  answer.filter((_, own) => plan.targets.size > 1 and fits(plan, own))
}

fn fits(plan: Plan, answer: [Share]) -> Bool {
  not answer.is_empty() and answer.all(share => plan.has_target(share.category_id))
}

// Returns the shares for the months that lack their own, or none if nothing settles those.
fn choose_shares(plan: Plan, answer: [Share], home: Int?) -> (List<Share>, Basis)? {
  if plan.targets.size == 1 { return (even_shares(plan), :merged) }
  if fits(plan, answer) { return (answer, :answered) }
  if home is some(category_id) { return ([Share { category_id, weight: 1 }], :follows_codes) }
  none
}

fn even_shares(plan: Plan) -> List<Share> {
  plan.targets.map(target => Share { category_id: target.id, weight: 1 })
}

fn draft_approval(plan: Plan, rules: [Rule], answer: Text?) -> ApprovalDraft {
  open = ApprovalDraft {
    before: rules,
    threshold: approval.strictest_threshold(rules),
    after: none,
    basis: :unanswered,
  }

  if rules.is_empty() {
    return ApprovalDraft { ..open, after: some([]), basis: :nothing_to_decide }
  }

  (approver, basis) = choose_approver(rules, answer) else return open
  ApprovalDraft { ..open, after: approval.carry_over(rules, plan.target_ids(), approver), basis }
}

// An answer lapses once the rules no longer name that person, who may have left.
fn choose_approver(rules: [Rule], answer: Text?) -> (Text, Basis)? {
  if approval.sole_approver(rules) is some(name) { return (name, :same_approver) }
  if answer is some(name) and approval.is_approver(rules, name) { return (name, :answered) }
  none
}

// ## Questions

pub type Topic = code | supplier | budget | approver
pub Topic is Row

// The key is that of the code or the supplier that it's about, and the months are the budget's.
pub data Question is Json { about: Topic, key: Text? = none, months: List<YearMonth>? = none }

pub fn Draft.questions(self) -> List<Question> {
  // Each open case is asked about, and nothing else is.
  claim every question: Question {
    result.has(question) == match question.about {
      :code => question.months is none
        and @repairs.codes.any(move => move.to is none and question.key == some(move.key))
      :supplier => question.months is none
        and @repairs.suppliers.any(move => move.to is none and question.key == some(move.key))
      :budget => @repairs.budget.after is none
        and question.key is none
        and question.months == some(@unsettled_months)
      :approver =>
        @repairs.approval.after is none and question.key is none and question.months is none
    }
  }

  claim result.is_empty()
    == (@repairs.codes.all(move => move.to is not none)
      and @repairs.suppliers.all(move => move.to is not none)
      and @repairs.budget.after is not none
      and @repairs.approval.after is not none)

  var questions = unplaced(@repairs.codes, :code) + unplaced(@repairs.suppliers, :supplier)
  if @repairs.budget.after is none {
    questions.push(Question { about: :budget, months: @unsettled_months })
  }

  if @repairs.approval.after is none { questions.push(Question { about: :approver }) }
  questions
}

fn unplaced(moves: [Move], about: Topic) -> List<Question> {
  moves.filter(move => move.to is none).map(move => Question { about, key: move.key })
}

spec fn are_as_shown(moves: [Move], mappings: [Mapping]) -> Bool {
  mappings.size == moves.size and every at in 0..moves.size {
    mappings[at].key == moves[at].key and moves[at].to == some(mappings[at].category_id)
  }
}

// Returns the books as the change leaves them, or none while there are questions.
pub fn Draft.repaired(self) -> Books? {
  claim (result is not none) == @questions().is_empty()

  // They're just what the hotel was shown.
  claim if result is some(after) {
    are_as_shown(@repairs.codes, after.codes)
      and are_as_shown(@repairs.suppliers, after.suppliers)
      and @repairs.budget.after == some(after.budget)
      and @repairs.approval.after == some(after.rules)
  }

  Books {
    codes: try moved(@repairs.codes),
    suppliers: try moved(@repairs.suppliers),
    budget: try @repairs.budget.after,
    rules: try @repairs.approval.after,
  }
}

fn moved(moves: [Move]) -> List<Mapping>? {
  var mappings = List<Mapping>()
  for move in moves {
    mappings.push(Mapping { key: move.key, name: move.name, category_id: try move.to })
  }

  mappings
}
