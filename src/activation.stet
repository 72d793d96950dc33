// Activating a change. It's one transaction, so it reaches every hotel at once or none.
import error
import server/db { Tx }
import server/http
import ./access { GroupController, Identity }
import ./books
import ./changes { Change }
import ./drafts
import ./hotels { Hotel }
import ./route_limits
import ./writes

pub fn add_routes(edit router: http.Router<Identity>) {
  writes.add(edit router, "POST /changes/:change_id/activate", activate, route_limits.group_wide)
}

spec fn are_repaired(listed: [Hotel]) -> Bool {
  every hotel in listed {
    any books.replace_sources(_, at, _, _) returned _ { at.id == hotel.id }
  }
}

fn activate(group: GroupController, edit tx: Tx, change_id: Int) -> Change {
  // The books that are saved for a hotel are its own draft of this change, with nothing unanswered.
  claim before books.replace_sources(_, at, replaced, saved) {
    last changes.find_draft(id: change_id) returned found
      and found == replaced
      and last drafts.current(hotel: at, change_id: change_id, plan: replaced) returned shown
      and shown.repaired() == some(saved)
  }

  // No hotel is skipped.
  claim if succeeds { last hotels.all returned listed and are_repaired(listed) }

  plan = changes.find_draft(edit tx, change_id)
  for each_hotel in hotels.all(group, edit tx) {
    hotel = access.at_hotel(group, each_hotel.id)
    drafted = drafts.current(edit tx, hotel, change_id, plan)
    repaired = drafted.repaired()
      else fail error.conflict("Hotel {hotel.id} has unanswered questions.", code: "unanswered")
    books.replace_sources(edit tx, hotel, plan, repaired)
    drafts.record(edit tx, hotel, change_id, drafted.repairs)
  }

  // The old ones go first, since a new one may have the same name.
  categories = access.categories_to_edit(group)
  tx.must_change("update {categories} set status = 'retired' where replaced_by = {change_id}")
  tx.must_change("update {categories} set status = 'live' where made_by = {change_id}")
  tx.must_change("""
    update {access.changes_to_edit(group)} set status = 'active', activated_at = now()
    where id = {change_id}
    """)
  changes.find(edit tx, change_id)
}
