// The nights that scenes start from. Each runs the real server on a simulated network, disk and
// clock, with Eve as its editor.
import server/scenarios { kill, start, TestClient }
import ../main
import ./requests {
  claim_precinct, hire, levy, log_in, mayor_as, name_candidates, put_precinct, put_race, release,
  report, send_counts,
}

const editor_settings: List<Text> = ["EDITOR_NAME=eve", "EDITOR_PASSWORD=eve password"]

pub fn with_server(scene: fn()) { scenarios.run(main.main, settings: editor_settings, scene) }

pub fn crash_and_restart() {
  kill()
  start([])
}

pub data Newsroom { eve: TestClient, ann: TestClient, bo: TestClient }

// Starts a night with two reporters, and a race for mayor in three precincts.
pub fn with_newsroom(scene: fn(Newsroom)) {
  with_server(() => {
    eve = log_in("eve")
    _ = put_precinct(eve, "north", 1_000)
    _ = put_precinct(eve, "south", 300)
    _ = put_precinct(eve, "west", 100)
    expect put_race(eve, "mayor", ["north", "south", "west"]).status() == 201
    scene(Newsroom { eve, ann: hire(eve, "ann"), bo: hire(eve, "bo") })
  })
}

// The same, but only North (1,000) and West (100) vote for mayor.
pub fn with_north_and_west(scene: fn(Newsroom)) {
  with_newsroom(room => {
    _ = put_race(room.eve, "mayor", ["north", "west"])
    scene(room)
  })
}

// Starts a night on which North and West vote for mayor. Ann and Bo have confirmed North, and West
// is missing. Each precinct is given by its maximum.
pub fn with_north_confirmed(north: Int, west: Int, votes: (Int, Int), scene: fn(Newsroom)) {
  with_north_and_west(room => {
    _ = put_precinct(room.eve, "north", north)
    _ = put_precinct(room.eve, "west", west)
    for reporter in [room.ann, room.bo] { _ = report(reporter, "north", votes.0, votes.1) }
    scene(room)
  })
}

// Starts a night on which North and West vote for mayor and on a levy, and North is confirmed at
// 500-300 in each.
pub fn with_two_races(scene: fn(Newsroom)) {
  with_north_and_west(room => {
    _ = put_race(room.eve, "levy", ["north", "west"], ["Yes", "No"])
    for reporter in [room.ann, room.bo] {
      _ = report(reporter, "north", 500, 300)
      _ = claim_precinct(reporter, "north")  // Bo's claim has ended, since nothing was missing.
      expect send_counts(reporter, "north", [500, 300], ballot: levy).status() == 200
    }

    scene(room)
  })
}

// Starts a night on which North and West vote for mayor. Ann has claimed North, and has reported
// 500-200 with 150 uncounted.
pub fn with_north_counting(scene: fn(Newsroom)) {
  with_north_and_west(room => {
    _ = claim_precinct(room.ann, "north")
    expect send_counts(room.ann, "north", [500, 200], uncounted: 150).text_at("statuses.mayor")
      == "unconfirmed"
    scene(room)
  })
}

// Goes on from there. The editor confirms Ann's figure, and Bo reports the last batch, at 580-260.
pub fn with_north_banked(scene: fn(Newsroom)) {
  with_north_counting(room => {
    _ = send_counts(room.eve, "north", [500, 200], uncounted: 150)
    expect release(room.ann, "north").status() == 204
    expect report(room.bo, "north", 580, 260) == "unconfirmed"
    scene(room)
  })
}

// Starts a night on which three precincts of 1,200 vote for mayor, and West is missing. Ann holds
// North, which is confirmed at 500-200 with 300 uncounted.
pub fn with_last_batch_due(east_for_ben: Int, scene: fn(Newsroom)) {
  with_newsroom(room => {
    ids: List<Text> = ["north", "east", "west"]
    for id in ids { _ = put_precinct(room.eve, id, 1_200) }
    _ = put_race(room.eve, "mayor", ids)
    for reporter in [room.ann, room.bo] { _ = report(reporter, "east", 100, east_for_ben) }
    _ = claim_precinct(room.ann, "north")
    for client in [room.ann, room.eve] {
      _ = send_counts(client, "north", [500, 200], uncounted: 300)
    }

    scene(room)
  })
}

// Starts a night on which North (2,000) is confirmed at 900-300. In West (500), Ann and Bo agree on
// 150-150 with 900 uncounted, and Bo then reports 160-160 with none.
pub fn with_uncounted_forgotten(scene: fn(Newsroom)) {
  with_north_confirmed(2_000, 500, (900, 300), room => {
    _ = claim_precinct(room.ann, "west")
    _ = send_counts(room.ann, "west", [150, 150], uncounted: 900)
    _ = release(room.ann, "west")
    _ = claim_precinct(room.bo, "west")
    _ = send_counts(room.bo, "west", [150, 150], uncounted: 900)
    expect send_counts(room.bo, "west", [160, 160]).text_at("statuses.mayor") == "unconfirmed"
    scene(room)
  })
}

pub const misspelled = mayor_as(["Adda", "Ben"])

// Starts a night on which North and West vote for mayor, and Ada is entered as Adda. Ann holds
// North, which is confirmed at 500-200 with 150 uncounted.
pub fn with_misspelling(scene: fn(Newsroom)) {
  with_newsroom(room => {
    _ = name_candidates(room.eve, misspelled.names)
    _ = claim_precinct(room.ann, "north")
    for client in [room.ann, room.eve] {
      expect send_counts(client, "north", [500, 200], uncounted: 150, ballot: misspelled).status()
        == 200
    }

    scene(room)
  })
}

// Starts a night on which Ada Lee is marked at 500-200 over Ben Ho.
pub fn with_full_names(scene: fn(Newsroom)) {
  with_north_confirmed(1_000, 100, (500, 200), room => {
    expect name_candidates(room.eve, ["Ada Lee", "Ben Ho"]).status() == 200
    scene(room)
  })
}
