import calls { Edit, Seen }
import server/access_test { Customer }
import server/request_search
import server/scenarios { anonymous }
import server/two_worlds
import ../share/survey { ReadingToDecide }
import ./account
import ./crews
import ./decisions
import ./disturbed { Listing }
import ./main { play }
import ./markers
import ./people
import ./readings
import ./surveys
import ./testing/accounts { as_seen, crew_named, invited, joined, renaming, signed_in, surveyor }
import ./testing/mines {
  Mine, correcting, deciding, locking, marker, open_mine, setting_aside, start_survey,
}

with scenarios

// This fails if someone who is in no crew can see or change anything, or a surveyor can use what's
// only for a chief. It finds each export by itself, so it also covers those that are added later.
test "each route keeps users apart" {
  set_time_limit(5m)
  access_test.run(play, set_up_users, [
    :shared("/_calls/account/join"),
    :shared("/_calls/reset/*"),
  ])
}

test "no request breaks a rule or gets a 500" (seed: request_search.Seed) {
  set_time_limit(10m)
  request_search.run(play, seed, set_up_users)
}

// The next three play a scene twice, changing only a secret, and fail if any route then sends an
// outsider something different.
test "only a chief can tell what someone's email address is" {
  set_time_limit(5m)
  two_worlds.run(play, worlds => {
    (mine, stranger) = (open_mine(), invited("mal").0)
    _ = worlds.secretly_either(
      owner: mine.chief,
      outsiders: [mine.bo, copy stranger, anonymous()],
      () => mine.chief.post_call(Server.people.invite("Cy", "cy@example.com", :surveyor, none)),
      () => mine.chief.post_call(Server.people.invite("Cy", "si@example.com", :surveyor, none)),
    )

    _ = mine.bo.post_call(Server.markers.remove(mine.id, Seen.of(marker(mine.bo, mine.id, "A"))))
    for outsider in [mine.bo, stranger] { _ = outsider.post_call(locking(mine.bo, mine.id)) }
  })
}

test "someone who is in no crew can't tell that a reading was reported" {
  set_time_limit(5m)
  two_worlds.run(play, worlds => {
    (mine, stranger) = (open_mine(), invited("mal").0)
    reporting = Server.readings.report(mine.id, mine.form("Day shift", "BM", "A", 1200))
    (locking_empty, correcting_first) = (locking(mine.chief, mine.id), correcting(mine, 1, 80))
    _ = worlds.secretly(
      owner: mine.ann,
      outsiders: [copy stranger, anonymous()],
      () => mine.ann.post_call(reporting),
    )

    measured = marker(mine.chief, mine.id, "A")
    first_reading = Seen.of(ReadingToDecide { number: 1, decision_count: 0 })
    _ = stranger.post_call(reporting)
    _ = stranger.post_call(locking_empty)
    _ = stranger.post_call(Server.markers.remove(mine.id, Seen.of(measured)))
    _ = stranger.post_call(Server.markers.rename(mine.id, measured.id, Edit.of("A", "Z")))
    _ = stranger.post_call(Server.decisions.decide(mine.id, first_reading, :set_aside, "Why not"))
    _ = stranger.post_call(correcting_first)
    at_marker = Seen.of(Listing { marker_id: measured.id, readings: [first_reading.value] })
    _ = stranger.post_call(Server.disturbed.set_aside(mine.id, at_marker, "Why not"))
  })
}

test "someone who is in no crew can't tell what anyone is called" {
  set_time_limit(5m)
  two_worlds.run(play, worlds => {
    (mine, stranger) = (open_mine(), invited("mal").0)
    mine.chief.send(Server.crews.assign(as_seen(mine.chief, "bo"), none))
    (to_cy, to_di) = (renaming(mine.chief, "ann", "Cy"), renaming(mine.chief, "ann", "Di"))
    _ = worlds.secretly_either(
      owner: mine.chief,
      outsiders: [copy stranger, copy mine.bo, anonymous()],
      () => mine.chief.post_call(to_cy),
      () => mine.chief.post_call(to_di),
    )

    _ = stranger.post_call(Server.account.rename(Edit.of("mal", "Cy")))
    for outsider in [mine.bo, stranger] {
      _ = outsider.post_call(locking(mine.ann, mine.id))
      _ = outsider.post_call(to_cy)
    }

    _ = mine.bo.post_call(Server.account.rename(Edit.of("bo", "Cy")))
  })
}

// These list what may be used after `except`, so that a route that's added later is refused too.
const only_once_let_in = """
  /downloads/* /_calls/* except /_calls/account/* /_calls/reset/* /_calls/session /_calls/sign_out
  """

const only_for_chiefs = """
  /_calls/* except /_calls/account/* /_calls/reset/* /_calls/session /_calls/sign_out
  /_calls/surveys/list /_calls/surveys/get /_calls/readings/* /_calls/decisions/decide
  /_calls/disturbed/set_aside
  """

// This is called for each of two users, on one server.
fn set_up_users(name: Str) -> Customer {
  (newcomer, signed_out, chief) = (joined(name), joined("old-{name}"), signed_in("chief"))
  expect signed_out.post("/_calls/sign_out", "").status() == 204
  (leaver, leaver_id) = invited("left-{name}", :chief)
  crew = rows.CrewName.of("Crew {name}") else panic("the name is short")
  (ann, bo) = (surveyor(chief, "ann-{name}", crew), surveyor(chief, "bo-{name}", crew))
  bo_listed = as_seen(chief, "bo-{name}")
  chief.send(Server.people.set_role(bo_listed, :surveyor))
  _ = chief.send(renaming(chief, "ann-{name}", ann.send(Server.account.me()).name))
  chief.send(Server.people.invite("Typo", "typo-{name}@example.com", :surveyor, none))
  id = start_survey(chief, ["BM", "A", "B", "C"])
  use_each_route(Mine { chief: copy chief, ann: copy ann, bo: copy bo, id }, crew)

  Customer {
    people: [copy newcomer],
    staff: [copy chief, copy ann],  // They may see every survey.
    staff_only: [
      "/_calls/people/*", "/_calls/crews/*", "/_calls/surveys/*", "/_calls/markers/*",
      "/_calls/readings/*", "/_calls/decisions/*", "/_calls/distances/*", "/_calls/disturbed/*",
      "/_calls/example/*", "/downloads/*",
    ],
    refused: [
      (signed_out, "/_calls/account/me"),
      (newcomer, only_once_let_in),
      (ann, only_for_chiefs),
    ],
    leavers: [
      (leaver, chief.new_call(Server.people.set_disabled(leaver_id, true))),
      (bo, chief.new_call(Server.crews.assign(bo_listed, none))),
    ],
  }
}

// The tests copy these requests, which they couldn't make up by themselves.
fn use_each_route(mine: Mine, crew: rows.CrewName) {
  Mine { chief, ann, id, .. } = mine
  _ = ann.send(Server.readings.report(id, mine.form(crew, "BM", "A", 1200)))
  mine.set_up(setup => { setup.allowed_error = 9 })
  ann.send(deciding(mine, 1, :set_aside))
  ann.send(deciding(mine, 1, :put_back))
  ann.send(setting_aside(mine, "A"))
  ann.send(deciding(mine, 1, :put_back))
  chief.send(correcting(mine, 1, 80))
  _ = chief.send(Server.markers.rename(id, marker(chief, id, "B").id, Edit.of("B", "Spare")))
  chief.send(Server.markers.remove(id, Seen.of(marker(chief, id, "C"))))
  chief.send(locking(chief, id))
  chief.send(Server.surveys.unlock(id))
  _ = chief.send(Server.crews.rename(crew_named(chief, crew), Edit.of(crew, crew)))
  chief.send(Server.crews.disband(crew_named(chief, "Spare")))
}
