import calls { Seen }
import server/access_test { Customer }
import server/request_search
import server/scenarios { Reply, TestClient, anonymous }
import server/two_worlds
import ./account { joined, signed_in }
import ./desk
import ./elm_street { Street, humps, parking }
import ./letters { Heading }
import ./main { play }
import ./marks
import ./people { id_of, invited }
import ./paragraphs
import ./freezing
import ./restoring
import ./signing
import ./suggestions { Change, card_for }

// This fails if a user can see or change what's another's, or use what's only for staff. It finds
// each export by itself. What's listed here is meant for every neighbor.
test "each route keeps users apart" with scenarios {
  set_time_limit(5m)
  access_test.run(play, set_up_users, [
    :shared("/_calls/account/join"),
    :shared("/_calls/reset/*"),
    :shared("/_calls/letters/list"),
    :shared("/_calls/letters/overview"),
    :shared("/_calls/marks/*"),
    :shared("/_calls/paragraphs/list"),
    :shared("/_calls/paragraphs/propose"),
    :shared("/_calls/paragraphs/reword"),
    :shared("/_calls/published/*"),
    :shared("/_calls/signing/*"),
  ])
}

test "no request panics, or gets as far as breaking a rule" (seed: request_search.Seed)
    with scenarios {
  set_time_limit(10m)
  request_search.run(play, seed, set_up_users)
}

// The first test lets a `:shared` route send anything. This one plays a scene twice, changing only
// a secret, and fails if any route then sends an outsider something different.
test "only staff can tell what a member's email address is" with scenarios {
  set_time_limit(5m)
  two_worlds.run(play, worlds => {
    (admin, (bo, _)) = (signed_in("admin"), invited("bo"))
    _ = worlds.secretly_either(
      owner: admin,
      outsiders: [bo, anonymous()],
      () => admin.post_call(Server.people.invite("Ann", "ann@example.com", :member)),
      () => admin.post_call(Server.people.invite("Ann", "amy@example.com", :member)),
    )
  })
}

test "only the editor can tell which of two neighbors rejects a paragraph" with scenarios {
  set_time_limit(5m)
  two_worlds.run(play, worlds => {
    Street { id, ann, bo, cy, di } = elm_street.proposed()
    ann.send(Server.desk.switch(id, humps, true))
    _ = worlds.secretly_either(
      owner: ann,
      outsiders: [di, signed_in("admin"), anonymous()],
      () => disagree(id, accepts: bo, rejects: cy),
      () => disagree(id, accepts: cy, rejects: bo),
    )

    // The test can't make up a call that brings a paragraph back.
    di.send(Server.paragraphs.set_aside(id, parking))
    di.send(Server.paragraphs.bring_back(id, parking))
  })
}

test "only the editor can tell whose answer a wording awaits" with scenarios {
  set_time_limit(5m)
  two_worlds.run(play, worlds => {
    Street { id, ann, bo, cy, di } = elm_street.proposed()
    one_hump = di.send(Server.paragraphs.reword(id, humps, "Build one hump."))
    ann.send(Server.desk.switch(id, one_hump, true))
    _ = worlds.secretly_either(
      owner: ann,
      outsiders: [di, signed_in("admin"), anonymous()],
      () => disagree(id, accepts: bo, rejects: cy),
      () => disagree(id, accepts: cy, rejects: bo),
    )

    di.send(Server.paragraphs.set_aside(id, parking))
    di.send(Server.paragraphs.bring_back(id, parking))
  })
}

fn disagree(id: Str, accepts: TestClient, rejects: TestClient) -> Reply {
  accepts.send(Server.marks.set(id, humps, :fine))
  rejects.post_call(Server.marks.set(id, humps, :unacceptable))
}

// Otherwise staff could compare what a second account of theirs is sent, before and after.
test "disabling someone who has made marks changes nothing that a neighbor is sent" with scenarios {
  set_time_limit(5m)
  two_worlds.run(
    play,
    worlds => {
      Street { id, di, .. } = elm_street.frozen()
      admin = signed_in("admin")
      disabling = Server.people.set_disabled(id_of(admin, "Bo"), true)
      _ = worlds.secretly(
        owner: admin,
        outsiders: [di, anonymous()],
        () => admin.post_call(disabling),
      )
      di.send(Server.paragraphs.set_aside(id, parking))
      di.send(Server.paragraphs.bring_back(id, parking))
    },
    except: ["POST /_calls/account/sign_in"],
  )  // Bo's own password is meant to stop working.
}

test "a visitor learns nothing of what has been proposed, marked or drafted since the freeze"
    with scenarios {
  set_time_limit(5m)
  two_worlds.run(play, worlds => {
    street = elm_street.drafted()
    Street { id, ann, bo, .. } = street
    street.freeze()
    _ = worlds.secretly(owner: ann, outsiders: [anonymous()], () => {
      trees = bo.send(Server.paragraphs.propose(id, "Trees", "Plant some trees."))
      bo.send(Server.marks.set(id, trees, :essential))
      ann.post_call(Server.desk.switch(id, trees, true))
    })
  })
}

// List what a lower role may use after `except`, so that a route that's added later is refused too.
const only_for_admins = """
  /_calls/people/* except /_calls/people/list /_calls/people/invite /_calls/people/withdraw
  /_calls/people/set_disabled
  """

// This is called for each of two users, on one server. If the test can't make an export work, it
// prints a line to add here, and a release waits for that.
fn set_up_users(name: Str) -> Customer {
  (user, signed_out, admin) = (joined(name), joined("old-{name}"), signed_in("admin"))
  expect signed_out.post("/_calls/sign_out", "").status() == 204
  ((clerk, clerk_id), (leaver, leaver_id)) =
    (invited("clerk-{name}"), invited("left-{name}", :staff))
  admin.send(Server.people.set_role(clerk_id, :staff))
  admin.send(Server.people.invite("Guest of {name}", "guest-{name}@example.com", :member))
  admin.send(Server.people.withdraw(id_of(admin, "guest-{name}")))
  write_letter(user, name)
  Customer {
    people: [user],
    staff: [copy admin, copy clerk],  // They may see every user's data.
    staff_only: ["/_calls/people/*", "/_calls/moderation/set_taken_down"],
    refused: [(signed_out, "/_calls/letters/*"), (clerk, only_for_admins)],
    leavers: [(leaver, admin.new_call(Server.people.set_disabled(leaver_id, true)))],
  }
}

fn write_letter(editor: TestClient, name: Str) {
  id = editor.send(Server.letters.start(Heading {
    title: "{name}'s letter",
    recipient: "the mayor",
  }))

  number = editor.send(Server.paragraphs.propose(id, "By {name}", "{name} wants more trees."))
  editor.send(Server.paragraphs.set_aside(id, number))
  editor.send(Server.paragraphs.bring_back(id, number))
  oaks = editor.send(Server.paragraphs.reword(id, number, "{name} wants more oaks."))
  addition = Change { number, topic: "By {name}", is_addition: true }
  swap = Change { ..addition, number: oaks, replaces: number }
  cut = Change { ..addition, is_addition: false }
  for changes in [[addition], [swap], [cut]] {
    editor.send(Server.suggestions.adopt(id, card_for(changes)))
  }

  editor.send(Server.marks.set(id, number, :essential))
  editor.send(Server.desk.switch(id, number, true))
  preview = editor.send(Server.freezing.preview(id))
  version = editor.send(Server.freezing.freeze(id, Seen.of(preview)))
  editor.send(Server.signing.sign(id, version, name, "{name}'s street"))
  outlook = editor.send(Server.restoring.outlook(id, version))
  editor.send(Server.restoring.restore(id, Seen.of(outlook)))
}
