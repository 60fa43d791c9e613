import server/access_test { Customer }
import server/scenarios { anonymous }
import server/two_worlds
import ./account { joined, signed_in }
import ./main { play }
import ./people { invited }
import ./surveys { start_survey }

// This fails if a user can see or change what's another's, or use what's only for staff. It finds
// each export by itself, so keep it when you replace the example. If the app is meant to share
// something, list that here.
test "each route keeps users apart" with scenarios {
  set_time_limit(5m)
  access_test.run(play, set_up_users, [
    :shared("/_calls/account/join"),
    :shared("/_calls/reset/*"),
  ])
}

// The test above lets a `:shared` route send anything. This one plays a scene twice, changing only
// a secret, and fails if any route then sends an outsider something different. Copy it for each
// thing that your app hides, such as a private title or a bid.
test "only a chief can tell what someone's email address is" with scenarios {
  set_time_limit(5m)
  two_worlds.run(play, worlds => {
    (chief, (bo, _)) = (signed_in("chief"), invited("bo"))
    _ = worlds.secretly_either(
      owner: chief,
      outsiders: [bo, anonymous()],
      () => chief.post_call(Server.people.invite("Ann", "ann@example.com", :surveyor, none)),
      () => chief.post_call(Server.people.invite("Ann", "amy@example.com", :surveyor, none)),
    )
  })
}

// This is called for each of two users, on one server.
fn set_up_users(name: Str) -> Customer {
  (user, signed_out, chief) = (joined(name), joined("old-{name}"), signed_in("chief"))
  expect signed_out.post("/_calls/sign_out", "").status() == 204
  (leaver, leaver_id) = invited("left-{name}", :chief)
  _ = start_survey(chief, ["BM", "A"])
  Customer {
    people: [user],
    staff: [copy chief],  // They may see every user's data.
    staff_only: [
      "/_calls/people/*", "/_calls/crews/*", "/_calls/surveys/*", "/_calls/markers/*",
      "/_calls/readings/*", "/downloads/*", "/_calls/example/*", "/_calls/decisions/*",
    ],
    refused: [(signed_out, "/_calls/account/me")],
    leavers: [(leaver, chief.new_call(Server.people.set_disabled(leaver_id, true)))],
  }
}
