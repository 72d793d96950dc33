// The rows of one hotel's books that a change replaces.
import server/db { Tx }
import ./access { AtHotel }
import ./core/approval { Rule }
import ./core/budget { Line }
import ./core/draft { Books, Mapping, Plan }

pub fn load(edit tx: Tx, hotel: AtHotel, plan: Plan) -> Books {
  Books {
    codes: codes(edit tx, hotel, plan),
    suppliers: suppliers(edit tx, hotel, plan),
    budget: budget_lines(edit tx, hotel, plan),
    rules: rules(edit tx, hotel, plan),
  }
}

pub fn codes(edit tx: Tx, hotel: AtHotel, plan: Plan) -> List<Mapping> {
  tx.all<Mapping>("""
    select code as key, name, category_id from {access.codes(hotel)}
    where is_active and category_id = any({plan.source_ids()}) order by code
    """)
}

pub fn suppliers(edit tx: Tx, hotel: AtHotel, plan: Plan) -> List<Mapping> {
  tx.all<Mapping>("""
    select supplier as key, name, category_id from {access.supplier_defaults(hotel)}
    where category_id = any({plan.source_ids()}) order by supplier
    """)
}

fn budget_lines(edit tx: Tx, hotel: AtHotel, plan: Plan) -> List<Line> {
  tx.all<Line>("""
    select * from {access.budget_lines(hotel)}
    where category_id = any({plan.source_ids()}) order by month, category_id
    """)
}

pub fn rules(edit tx: Tx, hotel: AtHotel, plan: Plan) -> List<Rule> {
  tx.all<Rule>("""
    select * from {access.approval_rules(hotel)}
    where category_id = any({plan.source_ids()}) order by category_id
    """)
}
