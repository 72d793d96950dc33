// The category that a hotel books a supplier's invoices to by default.
import json { Json }
import sql { Row }
import server/db { Page, Tx }
import server/http { WithSlashes }
import server/verbs { Verbs }
import ./access { AtHotel, Identity }
import ./categories
import ./names { Name }
import ./paging { Paging }
import ./writes

pub fn add_routes(edit router: http.Router<Identity>) {
  router.query("GET /hotels/:hotel_id/suppliers", list_defaults)
  writes.add(edit router, "PUT /hotels/:hotel_id/suppliers/:supplier*", set_default)
  writes.add(edit router, "DELETE /hotels/:hotel_id/suppliers/:supplier*", delete_default)
}

data SupplierDefault is Json, Row { supplier: Text, name: Text, category_id: Int }

fn list_defaults(hotel: AtHotel, edit tx: Tx, paging: Paging) -> Page<SupplierDefault> {
  tx.page<SupplierDefault>(access.supplier_defaults(hotel), "supplier", paging.page())
}

data DefaultBody is Json { name: Name, category_id: Int }

fn set_default(hotel: AtHotel, edit tx: Tx, supplier: WithSlashes, body: DefaultBody) {
  key = names.identifier("supplier", supplier.text)
  categories.check_live(edit tx, body.category_id)
  tx.execute("""
    insert into {access.supplier_defaults(hotel)} (hotel_id, supplier, name, category_id)
    values ({hotel.id}, {key}, {body.name}, {body.category_id})
    on conflict (hotel_id, supplier) do update
    set name = excluded.name, category_id = excluded.category_id
    """)
}

fn delete_default(hotel: AtHotel, edit tx: Tx, supplier: WithSlashes) {
  tx.must_change("delete from {access.supplier_defaults(hotel)} where supplier = {supplier.text}")
}
