stet 55 sha384:26ddffcae810c9e652173bd82c143449b901fbec22662ef3d37be99e9c436ea6b13803723d2f2c6d0cbd96cded67af8a

// All that this program may access. If its code needs more, stet check says what to add.
limits src/main.stet
  may listen on ($HOST or 127.0.0.1):($PORT or 8080)
  may connect to $DATABASE_URL

  // One module says which rows a statement can reach. Plain SQL can reach any (stet doc POSTGRES).
  only src/access may use server/tables
  only src/name_keys may use src/access.tables_with_name_keys
  only src/main may use src/name_keys.stet
  only src/closing may use src/access.all_open_lines, src/access.all_closed_lines
  nobody may use db.unchecked

  // Every write takes its turn.
  only src/queue may use src/access.queued_writes, src/access.queued_writes_to_edit
  only src/queue may use src/access.own_queued_write
  nobody may use verbs.Verbs.change
