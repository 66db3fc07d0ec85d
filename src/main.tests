// This file tests how the server starts. The other tests of the whole server are in scenes/. Each
// runs the real server beside an empty database, on a simulated network and clock.
//
//   helpers         The test club, and all else that the scenes share. Read this one first.
//   members         Adding members, with names, idempotency keys and paging
//   tokens          Signing in, ending a token, and keeping a judge's from the secretary
//   setting_up      New contests
//   lineups         Changing a line-up or its panel
//   withdrawals     Dropping a speaker after a ballot, and putting them back
//   officials       Keeping officials from speaking
//   timing          Recording times, and showing changed ones
//   voting          Casting ballots
//   closing         Closing a contest, its results and their explanations
//   cancelling      Cancelling a contest
//   seasons         Starting a season, its table, its limit and its close
//   ties            Choosing tie-breaks, and settling ties by them
//   standing_down   Standing down, and taking that back
//   secrecy         What the replies and the log give away
//   upgrades        Databases that earlier versions wrote
//   every_route     Searches of all the routes
//
// The rules that need no server are tested beside their modules, as in placing.tests.
import server/db { Schema }
import server/scenarios { becomes_true, start }
import server/test_db
import ./scenes/helpers { stranger }

with scenarios

test "the server won't start without an ADMIN_TOKEN of 16 bytes, and anyone can see that it's up" {
  test_db.run(main, database.Migrations.steps, autostart: false, () => {
    unset = scenarios.run_command("")
    expect unset.exit_code == 2 and unset.stderr.contains("ADMIN_TOKEN: it isn't set")

    short = scenarios.run_command("ADMIN_TOKEN={"a".repeat(15)}")
    expect short.exit_code == 2
    expect short.stderr.contains("ADMIN_TOKEN: it's under 16 bytes, so it could be guessed")

    start(["ADMIN_TOKEN={"a".repeat(16)}"])
    expect becomes_true(10s, () => stranger().get("/healthz").end is :status(200))
  })
}
