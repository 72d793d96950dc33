// The rows of one hotel's books that a change replaces. A closed month's lines aren't among them,
// since closing has taken those out of `access.budget_lines`.
import sql { Row }
import server/db { Tx }
import ./access { AtHotel }
import ./budgets { LineRow, MonthTotal }
import ./core/approval { Rule }
import ./core/budget { Euros, Line }
import ./core/draft { Books, Mapping, Plan }

// ## Reading

pub fn load(edit tx: Tx, hotel: AtHotel, plan: Plan) -> Books {
  Books {
    codes: codes(edit tx, hotel, plan),
    suppliers: suppliers(edit tx, hotel, plan),
    budget: budget_lines(edit tx, hotel, plan),
    rules: rules(edit tx, hotel, plan),
  }
}

pub fn codes(edit tx: Tx, hotel: AtHotel, plan: Plan) -> List<Mapping> {
  tx.all<Mapping>("""
    select code as key, name, category_id from {access.codes(hotel)}
    where is_active and category_id = any({plan.source_ids()}) order by code
    """)
}

pub fn inactive_names(edit tx: Tx, hotel: AtHotel, plan: Plan) -> List<Text> {
  tx.all<Text>("""
    select name from {access.codes(hotel)} where not is_active and category_id = any({plan.source_ids()})
    """)
}

pub fn suppliers(edit tx: Tx, hotel: AtHotel, plan: Plan) -> List<Mapping> {
  tx.all<Mapping>("""
    select supplier as key, name, category_id from {access.supplier_defaults(hotel)}
    where category_id = any({plan.source_ids()}) order by supplier
    """)
}

fn budget_lines(edit tx: Tx, hotel: AtHotel, plan: Plan) -> List<Line> {
  tx.all<Line>("""
    select * from {access.budget_lines(hotel)}
    where category_id = any({plan.source_ids()}) order by month, category_id
    """)
}

pub fn rules(edit tx: Tx, hotel: AtHotel, plan: Plan) -> List<Rule> {
  tx.all<Rule>("""
    select * from {access.approval_rules(hotel)}
    where category_id = any({plan.source_ids()}) order by category_id
    """)
}

// ## Writing

// Saves `repaired` in place of what `load` returned in the same transaction.
pub fn replace_sources(edit tx: Tx, hotel: AtHotel, plan: Plan, repaired: Books) {
  for category_id, moved in repaired.codes.group_by(code => code.category_id) {
    tx.must_change("""
      update {access.codes(hotel)} set category_id = {category_id}
      where code = any({moved.map(code => code.key)})
      """)
  }

  for category_id, moved in repaired.suppliers.group_by(supplier => supplier.category_id) {
    tx.must_change("""
      update {access.supplier_defaults(hotel)} set category_id = {category_id}
      where supplier = any({moved.map(supplier => supplier.key)})
      """)
  }

  replace_budget_lines(edit tx, hotel, plan, repaired.budget)
  replace_rules(edit tx, hotel, plan, repaired.rules)
}

fn replace_budget_lines(edit tx: Tx, hotel: AtHotel, plan: Plan, lines: [Line]) {
  before = month_totals(edit tx, hotel, plan)
  rows = access.budget_lines(hotel)
  tx.execute("delete from {rows} where category_id = any({plan.source_ids()})")
  _ = tx.insert_all(rows, lines.map(line => LineRow { hotel_id: hotel.id, line }))

  // The proof stops at `lines`, so this checks what the statements really did.
  if month_totals(edit tx, hotel, plan) != before { panic("a change altered a month's total") }
}

// Adds up only the change's own categories, since it writes to no others.
fn month_totals(edit tx: Tx, hotel: AtHotel, plan: Plan) -> List<MonthTotal> {
  ids = plan.source_ids() + plan.target_ids()
  tx.all<MonthTotal>("""
    select month, sum(amount) as total from {access.budget_lines(hotel)}
    where category_id = any({ids}) group by month order by month
    """)
}

data RuleRow is Row { hotel_id: Int, rule: Rule }

fn replace_rules(edit tx: Tx, hotel: AtHotel, plan: Plan, new_rules: [Rule]) {
  strictest = thresholds(edit tx, hotel, plan).map(rule => rule.threshold).min()
  rows = access.approval_rules(hotel)
  tx.execute("delete from {rows} where category_id = any({plan.source_ids()})")
  _ = tx.insert_all(rows, new_rules.map(rule => RuleRow { hotel_id: hotel.id, rule }))

  // The proof stops at `new_rules`, so this checks what the statements really did.
  due: List<Threshold> = match strictest {
    some(threshold) =>
      plan.target_ids().sorted().map(category_id => Threshold { category_id, threshold })
    none => []
  }

  if thresholds(edit tx, hotel, plan) != due {
    panic("a change didn't keep the strictest threshold")
  }
}

data Threshold is Row { category_id: Int, threshold: Euros }

// This doesn't go through `rules`, so that a rule which that missed is still counted here.
fn thresholds(edit tx: Tx, hotel: AtHotel, plan: Plan) -> List<Threshold> {
  ids = plan.source_ids() + plan.target_ids()
  tx.all<Threshold>("""
    select category_id, threshold from {access.approval_rules(hotel)}
    where category_id = any({ids}) order by category_id
    """)
}
