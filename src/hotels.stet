// The group's hotels.
import error
import json { Json }
import sql { Row }
import server/db { Page, Tx }
import server/http { Created, MaybeStaff }
import server/verbs { Verbs }
import ./access { GroupController, Identity }
import ./names { Name }
import ./paging { Paging }
import ./writes

pub fn add_routes(edit router: http.Router<Identity>) {
  router.read("GET /hotels", list_hotels)
  writes.add(edit router, "POST /hotels", add_hotel)
}

pub data Hotel is Json, Row { id: Int, name: Text }

fn list_hotels(user: MaybeStaff<Identity>, paging: Paging) -> Page<Hotel> {
  db.page<Hotel>(access.visible_hotels(user), "id", paging.page())
}

pub fn all(group: GroupController, edit tx: Tx) -> List<Hotel> {
  tx.all<Hotel>("select * from {access.all_hotels(group)} order by id")
}

data NewHotel is Json { name: Name }

fn add_hotel(group: GroupController, edit tx: Tx, new: NewHotel) -> Created<Hotel> {
  Created(
    tx.execute_one<Hotel>("""
      insert into {access.all_hotels(group)} (name, name_key)
      values ({new.name}, {names.key(new.name)})
      on conflict do nothing returning *
      """)
      else fail error.conflict("Another hotel has that name.", code: "name_taken")
  )
}
