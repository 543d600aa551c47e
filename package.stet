stet 55 sha384:26ddffcae810c9e652173bd82c143449b901fbec22662ef3d37be99e9c436ea6b13803723d2f2c6d0cbd96cded67af8a

// All that this program may access. If its code needs more, stet check says what to add.
limits src/main.stet
  may listen on ($HOST or 127.0.0.1):($PORT or 8080)
  may connect to $DATABASE_URL

  // One file says which rows a statement can reach. Plain SQL can reach any (stet doc POSTGRES).
  only src/access may use server/tables
  nobody may use db.unchecked

  // A log is written only by its driver, under the rules in src/log_rules.stet.
  only src/logbook may use src/access.own_days, src/access.own_past_days, src/access.own_proposals
  only src/proposals/writes may use src/access.proposals_for_staff

  only src/invitations may use password_reset.invite_by_hand
  only src/accounts may use members.allowed_by_app
  only src/proposals/replies may use members_sql.member_names
  only src/access may use tables.any_owner_references
  nobody may use other opt-outs
