import calls { Edit, Seen }
import server/access_test { Customer }
import server/scenarios { Reply, TestClient, anonymous, checkpoint }
import server/two_worlds
import ./account
import ./board
import ./crews { Destination }
import ./errands
import ./farm_clock { When }
import ./farm_zone
import ./people
import ./rain_entry { RainDetails }
import ./rain_history { LatestOnFarm }
import ./rains
import ./reset
import ./sample
import ./state { Name }
import ./testing/actions { add_field, record_rain, report, send_planter, withdraw_latest_report }
import ./testing/scenes { play }
import ./testing/times { local }
import ./testing/users { invited, mailed_code, signed_in }

// This fails if a user can see or change what's another's, or use what's only for staff. It finds
// each export by itself. Everyone works on the same farm, so its routes are listed as shared.
test "each route keeps users apart" with scenarios {
  set_time_limit(5m)
  access_test.run(play, set_up_users, [:shared("/*")])
}

// The test above lets a `:shared` route send anything. This one plays a scene twice, changing only
// a secret, and fails if any route then sends an outsider something different.
test "only managers can tell what a scout's email address is" with scenarios {
  set_time_limit(5m)
  two_worlds.run(play, worlds => {
    (admin, (bo, _)) = (signed_in("admin"), invited("bo"))
    _ = worlds.secretly_either(
      owner: admin,
      outsiders: [bo, anonymous()],
      () => admin.post_call(Server.people.invite("Ann", "ann@example.com", :scout)),
      () => admin.post_call(Server.people.invite("Ann", "amy@example.com", :scout)),
    )

    for outsider in [bo, anonymous()] { try_managing(outsider) }
  })
}

// An address is likeliest to leak where its owner's name is shown, so here she does all that shows
// it.
test "nothing that a manager has done tells a scout her email address" with scenarios {
  set_time_limit(5m)
  two_worlds.run(play, worlds => {
    (admin, (bo, _)) = (signed_in("admin"), invited("bo"))
    _ = worlds.secretly_either(
      owner: admin,
      outsiders: [bo, anonymous()],
      () => work_as_ann(admin, "ann"),
      () => work_as_ann(admin, "amy"),
    )

    expect bo.send(Server.board.today()).cards[0].errand?.scout == "Ann"
    expect bo.post_call(Server.errands.begin(1)).contains("Ann is already on the way")
    expect anonymous().send(Server.account.sign_in("ann@example.com", "a-wrong-guess")) fails _
    for outsider in [bo, anonymous()] { try_managing(outsider) }
  }, except: with_her_password)
}

// Outsiders try every word in the scene, and that includes her password. So the scene itself has
// one of them guess her address without it.
const with_her_password: [Str] = ["POST /_calls/account/sign_in"]

fn work_as_ann(admin: TestClient, mailbox: Str) -> Reply {
  since = checkpoint()
  admin.send(Server.people.invite("Ann", "{mailbox}@example.com", :manager))
  anonymous().send(Server.reset.set_password(mailed_code(mailbox, since), "a-password"))
  ann = signed_in(mailbox)
  field_id = add_field(ann, "Ridge")
  record_rain(ann, "2027-02-10T18:00")
  report(ann, field_id, :wet)
  withdraw_latest_report(ann, field_id)
  report(ann, field_id, :fit)
  ann.send(Server.crews.add("Planter"))
  send_planter(ann, field_id, :fit)
  _ = ann.send(
    Server.crews.end_trip(ann.send(Server.crews.recent_trips())[0].id, :finished, Clock.now())
  )
  send_planter(ann, field_id, :fit)
  ann.post_call(Server.errands.begin(field_id))
}

test "a stranger, or someone who has left, can't tell whether there's a farm" with scenarios {
  set_time_limit(5m)
  two_worlds.run(play, worlds => {
    (admin, (leaver, leaver_id)) = (signed_in("admin"), invited("lee", :manager))
    admin.send(Server.people.set_disabled(leaver_id, true))
    _ = worlds.secretly(owner: admin, outsiders: [leaver, anonymous()], () => {
      _ = add_field(admin, "Ridge")
      record_rain(admin, "2027-02-10T18:00")
      report(admin, 1, :fit)
      admin.post_call(Server.crews.add("Planter"))
    })

    for outsider in [leaver, anonymous()] { try_managing(outsider) }
  })
}

// two_worlds can't make up these calls by itself.
fn try_managing(outsider: TestClient) {
  rain = RainDetails { at: local("2027-02-10T18:00"), hours: none, inches: none }
  field = Seen.of(Destination { field_id: 1, status: :fit })
  expect outsider.send(Server.rains.correct("1", Edit.of(rain, rain))) fails _
  expect outsider.send(Server.rains.opened_by("1", Edit.of(rain, rain))) fails _
  expect outsider.send(Server.rains.opened_by_recording(none, :earlier(rain.at), none, [1])) fails _
  expect outsider.send(Server.crews.send(field, "1", :plant)) fails _
  expect outsider.send(Server.farm_zone.set(Seen.of("America/Chicago"), "Asia/Tokyo")) fails _
  expect outsider.send(Server.sample.load()) fails _
  expect outsider.send(Server.sample.clear()) fails _
}

// List what a lower role may use after `except`, so that a route that's added later is refused too.
const only_for_managers = """
  /_calls/* except /_calls/account/* /_calls/reset/* /_calls/session /_calls/sign_out
  /_calls/reports/* /_calls/errands/*
  /_calls/board/today /_calls/order/standings /_calls/order/field_today
  /_calls/farm_fields/list /_calls/farm_fields/get /_calls/farm_zone/name /_calls/farm_zone/time
  /_calls/rains/list /_calls/rains/latest /_calls/rain_log/get
  /_calls/crews/list /_calls/crews/recent_trips /_calls/sample/is_loaded
  """

const only_when_signed_in = """
  /_calls/* except /_calls/account/join /_calls/account/sign_in /_calls/reset/* /_calls/session
  /_calls/sign_out
  """

const only_for_admins = """
  /_calls/people/* except /_calls/people/list /_calls/people/invite /_calls/people/withdraw
  /_calls/people/set_disabled
  """

// This is called for each of two users, on one server. If the test can't make an export work, it
// prints a line to add here, and a release waits for that.
fn set_up_users(name: Str) -> Customer {
  (user, signed_out, admin) = (invited(name).0, invited("old-{name}").0, signed_in("admin"))
  expect signed_out.post("/_calls/sign_out", "").status() == 204
  ((clerk, _), (leaver, leaver_id)) =
    (invited("clerk-{name}", :manager), invited("left-{name}", :manager))
  admin.send(Server.people.set_disabled(leaver_id, true))
  stopped = local("2027-02-{if name == access_test.names[0] { 10 } else { 20 }}T18:00")
  names: List<Name> = ["Ridge", "Home", "Slough"]
  ids = names.map(it => add_field(admin, Name.of("{name}'s {it}") else panic("too long")))
  known_rain = LatestOnFarm(Clock.now() + 24h)
  for at in [When.earlier(stopped), :just_now(Clock.now() + 24h)] {
    _ = admin.send(Server.rains.opened_by_recording(known_rain, at, 1, ids[1..]))
    _ = admin.send(Server.rains.record(known_rain, at, 1, some(0.5), ids[1..], ids[1..]))
  }

  rain = copy admin.send(Server.rains.list())[0]
  _ = admin.send(Server.rains.opened_by(rain.id, Edit.of(rain.details, rain.details)))

  // The test repeats these calls, and no two rains can stop at the same time.
  typed = admin.send(Server.rains.list()).first_where(it => it.details.at == stopped)
    else panic("it was saved")
  admin.send(Server.rains.delete(typed.id, Seen.of(typed.details)))
  Customer {
    people: [user],
    staff: [copy admin, copy clerk],  // They may see every user's data.
    staff_only: [only_for_managers],
    refused: [
      (signed_out, only_when_signed_in),
      (leaver, only_when_signed_in),
      (clerk, only_for_admins),
    ],
  }
}
