stet 55 sha384:26ddffcae810c9e652173bd82c143449b901fbec22662ef3d37be99e9c436ea6b13803723d2f2c6d0cbd96cded67af8a

// All that this program may access. If its code needs more, stet check says what to add.
limits src/main.stet
  may listen on ($HOST or 127.0.0.1):($PORT or 8080)
  may connect to $DATABASE_URL

  // Two files say which rows a statement can reach: one for the ballots, and one for the rest.
  only src/access, src/ballot_box may use server/tables
  nobody may use db.unchecked

  // No file that sees a ballot may log or print. The library logs as it starts and signs callers in.
  only src/main, src/access may use Log except LogLine

  // Nor may it put a value in an error's message, since that can be logged too.
  only src/main, src/lineup_changes, src/results, src/seasons, src/timing may use LogLine
