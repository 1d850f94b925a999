stet 55 sha384:26ddffcae810c9e652173bd82c143449b901fbec22662ef3d37be99e9c436ea6b13803723d2f2c6d0cbd96cded67af8a

// All that this program may access.
limits src/main.stet
  may listen on ($HOST or 127.0.0.1):($PORT or 8080)
  may connect to $DATABASE_URL

  // One file says which rows a statement can reach. Plain SQL can reach any.
  only src/access may use server/tables
  nobody may use db.unchecked

  // These go round the callers' types: one takes no turn, one reads keys for a scorer, and one has
  // no caller.
  only src/corrections may use src/access.as_chief
  only src/loading, src/impact may use src/access.Scorer.items_to_mark
  only src/upgrade may use src/access.scripts_to_upgrade

  // These have more than their callers are shown, so each has one module that narrows it down.
  only src/marked_scripts may use src/access.Scorer.published_results
  only src/renaming may use src/access.Chief.former_names

  // Names are compared in one way, and choices in one way.
  only src/spelling may use unicode.nfc

  // A route that took one of the library's callers would write without a turn.
  nobody may use http.SignedIn.admit
  only src/corrections may use http.Staff.admit
