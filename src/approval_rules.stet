// Who approves a hotel's spending in each category, and from what amount.
import json { Json }
import server/db { Page, Tx }
import server/http
import server/verbs { Verbs }
import ./access { AtHotel, Identity }
import ./amounts { Amount }
import ./categories
import ./core/approval { Rule }
import ./names { Name }
import ./paging { Paging }
import ./writes

pub fn add_routes(edit router: http.Router<Identity>) {
  router.query("GET /hotels/:hotel_id/approval-rules", list_rules)
  writes.add(edit router, "PUT /hotels/:hotel_id/approval-rules/:category_id", set_rule)
  writes.add(edit router, "DELETE /hotels/:hotel_id/approval-rules/:category_id", delete_rule)
}

fn list_rules(hotel: AtHotel, edit tx: Tx, paging: Paging) -> Page<Rule> {
  tx.page<Rule>(access.approval_rules(hotel), "category_id", paging.page())
}

data RuleBody is Json { threshold: Amount, approver: Name }

fn set_rule(hotel: AtHotel, edit tx: Tx, category_id: Int, body: RuleBody) {
  categories.check_live(edit tx, category_id)
  tx.execute("""
    insert into {access.approval_rules(hotel)} (hotel_id, category_id, threshold, approver)
    values ({hotel.id}, {category_id}, {body.threshold.euros}, {body.approver})
    on conflict (hotel_id, category_id) do update
    set threshold = excluded.threshold, approver = excluded.approver
    """)
}

fn delete_rule(hotel: AtHotel, edit tx: Tx, category_id: Int) {
  tx.must_change("delete from {access.approval_rules(hotel)} where category_id = {category_id}")
}
