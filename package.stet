stet 55 sha384:26ddffcae810c9e652173bd82c143449b901fbec22662ef3d37be99e9c436ea6b13803723d2f2c6d0cbd96cded67af8a

// All that this program may access.
limits src/main.stet
  may listen on ($HOST or 127.0.0.1):($PORT or 8080)
  may connect to $DATABASE_URL

  // One file says which rows a statement can reach. Plain SQL could reach any.
  only src/access may use server/tables
  only src/fitting may use src/access.studies_to_fit
  nobody may use db.unchecked

  // A list gets its page from the function that refuses unknown parameters.
  only src/lists may use owned.Wanted.page

  // Reaching another group's rows takes an opt-out, and only the job that finds due studies has one.
  only src/fitting may use jobs_sql.Times.when_due_as_owner
  nobody may use other opt-outs
