// Adding and dismissing reporters, and setting their passwords.
import tasks
import server/scenarios { anonymous, as_user, start }
import ../harness/nights {
  crash_and_restart, Newsroom, with_newsroom, with_north_and_west, with_north_confirmed,
  with_server, with_two_races,
}
import ../harness/readings { board, outcome }
import ../harness/requests {
  account_id, add_reporter, dismiss, hire, log_in, new_password, put_precinct, report, send_counts,
  set_password, try_password,
}

test "only the editor adds reporters and precincts" with scenarios {
  with_server(() => {
    eve = log_in("eve")
    ann = hire(eve, "ann")
    expect outcome(add_reporter(eve, "Ann")) == "409 taken"
    expect outcome(add_reporter(ann, "bo")) == "403 forbidden"
    expect outcome(put_precinct(ann, "north", 100)) == "403 forbidden"
  })
}

test "a dismissed reporter is shut out" with scenarios {
  with_server(() => {
    eve = log_in("eve")
    ann = hire(eve, "ann")
    id = eve.get("/reporters").text_at("reporters.0.id")
    expect outcome(dismiss(eve, "nobody")) == "404 not_found"
    expect dismiss(eve, id).status() == 204
    expect outcome(ann.post("/logout", "")) == "401 bad_key"
    expect outcome(anonymous().post("/login", "name=ann&password=ann+password", :form))
      == "403 shut_out"
    expect eve.get("/reporters").json_at("reporters.0.dismissed") == "true"
  })
}

test "a figure that dismissed reporters confirmed keeps their names and its mark" with scenarios {
  with_north_confirmed(1_000, 100, (500, 200), (Newsroom { eve, .. }) => {
    for name in ["ann", "bo"] { expect dismiss(eve, account_id(name)).status() == 204 }
    crash_and_restart()
    expect board(eve) == "500-200, 100 unknown, unbeatable"
    expect eve.get("/precincts/north").json_at("races.mayor")
      == `{"status":"confirmed","counts":{"Ada":500,"Ben":200},`
        + `"reported_by":"ann","confirmed_by":"bo"}`
  })
}

test "a start with a new editor's name adds an editor, who counts as a second person"
    with scenarios {
  with_north_and_west(_ => {
    start(["EDITOR_NAME=fay", "EDITOR_PASSWORD=fay password"])
    (eve, fay) = (log_in("eve"), log_in("fay"))
    expect send_counts(eve, "north", [500, 200]).text_at("statuses.mayor") == "unconfirmed"
    expect send_counts(fay, "north", [500, 200]).text_at("statuses.mayor") == "confirmed"
    for editor in [eve, fay] {
      list = editor.get("/reporters")
      names = List.filled_by(list.int_at("reporters.size"), i => list.text_at("reporters.{i}.name"))
      expect names.sorted() == ["ann", "bo"]
    }
  })
}

test "a new password ends the old one and all of that reporter's sessions" with scenarios {
  with_newsroom((Newsroom { eve, ann, bo }) => {
    sessions = [ann, log_in("ann")]
    expect set_password(eve, account_id("ann")).status() == 204
    if each(false, true) { crash_and_restart() }

    for session in sessions { expect outcome(session.get("/races")) == "401 bad_key" }
    expect outcome(try_password("ann", "ann password")) == "401 bad_password"
    expect try_password("ann", new_password).status() == 200
    for other in [eve, bo] { expect other.get("/races").status() == 200 }
  })
}

test "a reporter with a new password keeps her claim, and can't confirm her own figure"
    with scenarios {
  with_two_races((Newsroom { eve, ann, .. }) => {
    _ = report(ann, "west", 200, 600)
    earlier = eve.get("/precincts/west")
    expect set_password(eve, account_id("ann")).status() == 204

    ann_again = as_user("ann").with_login(try_password("ann", new_password))
    expect send_counts(ann_again, "west", [200, 600]).status() == 200
    west = eve.get("/precincts/west")
    expect west.text_at("claimed.reporter") == "ann" and not west.contains("confirmed_by")
    expect west.body == earlier.body
  })
}

test "only the editor sets a password, only a reporter's, and a refusal changes nothing"
    with scenarios {
  with_newsroom((Newsroom { eve, ann, bo }) => {
    id = account_id("ann")
    for reporter in [ann, bo] {
      expect outcome(set_password(reporter, id)) == "403 forbidden"
    }

    expect outcome(set_password(eve, id, "short")) == "400 bad_password"
    expect outcome(set_password(eve, "nobody")) == "404 not_found"
    expect outcome(set_password(eve, account_id("eve"))) == "404 not_found"

    for client in [ann, eve] { expect client.get("/races").status() == 200 }
    for name in ["ann", "eve"] { expect try_password(name, "{name} password").status() == 200 }
  })
}

test "a dismissed reporter gets no new password" with scenarios {
  with_newsroom((Newsroom { eve, .. }) => {
    id = account_id("bo")
    _ = dismiss(eve, id)
    expect outcome(set_password(eve, id)) == "409 dismissed"
    expect outcome(try_password("bo", "bo password")) == "403 shut_out"
    expect outcome(try_password("bo", new_password)) == "401 bad_password"
  })
}

test "a login that races with a new password doesn't outlast it" with scenarios {
  with_newsroom((Newsroom { eve, .. }) => {
    id = account_id("ann")
    replies = simulate(only: [], () => tasks.map_index(2, i => {
      if i == 0 { set_password(eve, id) } else { try_password("ann", "ann password") }
    }))

    expect replies[0].status() == 204
    if replies[1].status() != 401 {
      expect outcome(as_user("ann").with_login(replies[1]).get("/races")) == "401 bad_key"
    }
  })
}
