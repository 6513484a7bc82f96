stet 55 sha384:26ddffcae810c9e652173bd82c143449b901fbec22662ef3d37be99e9c436ea6b13803723d2f2c6d0cbd96cded67af8a

// All that this program may access.
limits src/main.stet
  may listen on ($HOST or 127.0.0.1):($PORT or 8080)
  may connect to $DATABASE_URL

  // One file says which rows a statement can reach. Plain SQL can reach any.
  only src/access may use server/tables
  only src/steps may use src/access.steps_to_add, src/access.step_counter

  // A decision has no one owner, so its group's key takes this opt-out. So do the statements on
  // the library's tables of accounts, codes and sessions.
  only src/decisions, src/invitations, src/referees, src/sign_outs may use db.unchecked

  // This permission covers every account, even a referee's.
  only src/referees, src/sign_outs may use members.allowed_by_app
