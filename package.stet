stet 55 sha384:26ddffcae810c9e652173bd82c143449b901fbec22662ef3d37be99e9c436ea6b13803723d2f2c6d0cbd96cded67af8a

// All that this program may access.
limits src/main.stet
  may listen on ($HOST or 127.0.0.1):($PORT or 8080)
  may connect to $DATABASE_URL

  // One file says which rows a statement can reach.
  only src/access may use server/tables
  only src/batches may use src/access.cables_for_intake, src/access.cables_to_add
  only src/rulebook may use src/access.all_officers, src/access.all_rules
  only src/distribution may use src/access.all_cables
  only src/deliveries may use src/access.all_deliveries
  only src/revisions may use src/access.current_deliveries
  only src/queues may use src/access.cleared_envelopes
  only src/lines may use db.skip_caller_check
  nobody may use db.unchecked
