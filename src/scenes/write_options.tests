// A write is refused if it has an option that its route doesn't know.
import server/test_db
import ../main { with_server }
import ./helpers/client { group, through }
import ./helpers/every_write { Write, group_chores, porto_answers, porto_edits, sender_of, write }
import ./helpers/fixtures { ready_merge, ready_split }

with main

test "a dry run isn't taken for the real thing" {
  plain_body = each("", `{}`)
  with_server(() => {
    (faro, _) = ready_merge()
    before = test_db.read_rows()
    for (method, path) in [("POST", "/changes/1/activate"), ("DELETE", "/changes/1")] {
      expect group().call(method, "{path}?dry_run=true", "").status() == 400
      expect group().call(method, path, `{"dry_run": true}`).status() == 400
    }

    expect group().put("/closed-months?hotel_id=1", through("2026-03")).status() == 400
    expect faro.put("/budget/2027-05/1?dry_run=true", `{"amount":1}`).status() == 400
    expect test_db.read_rows() == before and group().get("/changes/1").text_at("status") == "draft"

    expect group().get("/hotels?x=1").status() == 200
    expect group().post("/changes/1/activate", plain_body).status() == 200
  })
}

// Returns this request with each kind of thing that its route has no use for.
fn Write.with_extras(self) -> List<Write> {
  queries = ["dry_run=true", "hotel_id=2", "limit=1", "x", "x=", "=1", "%00"]
  bodies: List<Text> = if @body == `{}` {
    [`{"dry_run":true}`, `{"":null}`, `{}{}`, "[]", "null", "0", `""`, "dry_run=true", " "]
  } else {
    [`{"dry_run":true,` + @body[1..]]
  }

  queries.map(query => write(@method, "{@path}?{query}", @body))
    + bodies.map(body => write(@method, @path, body))
}

test "no write saves anything if it has a query, or a body that its route doesn't know" {
  writes =
    each(porto_edits(), porto_answers(), group_chores() + [write("POST", "/changes/1/activate")])
  with_server(() => {
    (_, porto) = ready_split()
    writer = sender_of(writes, porto)
    for request in writes {
      before = test_db.read_rows()
      for odd in request.with_extras() { expect odd.send_as(writer) == 400 }
      expect test_db.read_rows() == before

      // Neither a bare ? nor white space is an option.
      expect write(request.method, "{request.path}?", " {request.body.replace("}", " }")}\n")
        .send_as(writer) is 200 | 201 | 204
    }
  })
}
