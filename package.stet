stet 55 sha384:26ddffcae810c9e652173bd82c143449b901fbec22662ef3d37be99e9c436ea6b13803723d2f2c6d0cbd96cded67af8a

// All that this program may access. If its code needs more, stet check says what to add.
limits src/main.stet
  may listen on ($HOST or 127.0.0.1):($PORT or 8080)
  may connect to $DATABASE_URL

  // One file says which rows a statement can reach. Plain SQL can reach any (stet doc POSTGRES).
  only src/access may use server/tables

  // These reach the latest counts at every site.
  only src/alarms, src/thresholds may use src/access.latest_counts, src/alarms.read_latest
  only src/alarms may use src/access.update_latest_counts

  // Changing a site or its traps takes a manager, except to reassess their alarms.
  only src/alarms may use src/flags.save_change

  // These write any site's flags. A claim in src/main.stet narrows them to one function.
  only src/thresholds may use src/access.site_flags, src/access.trap_flags

  // The library's callers are only known to have had a token when their request began.
  only src/access may use http.SignedIn.admit, http.Staff.admit, http.MaybeStaff.admit
  only src/access may use http.IfSignedIn.admit, verbs.HasRole.admit

  // A group's key can name any site, and one file makes those.
  only src/flags may use db.unchecked

  // A list has to refuse a query key that it doesn't take before it can read a page.
  only src/lists may use owned.Wanted.page
