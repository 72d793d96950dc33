// Each hotel's own expense codes, and the group category that each maps to.
import json { Json }
import sql { Row }
import server/db { Page, Tx }
import server/http { WithSlashes }
import server/verbs { Verbs }
import ./access { AtHotel, Identity }
import ./categories
import ./names { Name }
import ./paging { Paging }
import ./writes

pub fn add_routes(edit router: http.Router<Identity>) {
  router.query("GET /hotels/:hotel_id/codes", list_codes)
  writes.add(edit router, "PUT /hotels/:hotel_id/codes/:code*", set_code)
}

data LocalCode is Json, Row { code: Text, name: Text, category_id: Int, is_active: Bool }

fn list_codes(hotel: AtHotel, edit tx: Tx, paging: Paging) -> Page<LocalCode> {
  tx.page<LocalCode>(access.codes(hotel), "code", paging.page())
}

data CodeBody is Json { name: Name, category_id: Int, is_active: Bool = true }

fn set_code(hotel: AtHotel, edit tx: Tx, code: WithSlashes, body: CodeBody) {
  key = names.identifier("code", code.text)

  // An inactive code is history, so it may stay with a category that has been retired.
  if body.is_active or categories.status_of(edit tx, body.category_id) != :retired {
    categories.check_live(edit tx, body.category_id)
  }

  tx.execute("""
    insert into {access.codes(hotel)} (hotel_id, code, name, category_id, is_active)
    values ({hotel.id}, {key}, {body.name}, {body.category_id}, {body.is_active})
    on conflict (hotel_id, code) do update
    set name = excluded.name, category_id = excluded.category_id, is_active = excluded.is_active
    """)
}
