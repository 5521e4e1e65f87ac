// Plays whole nights on both the server and model.tests, and compares them after each step.
import json
import random
import server/scenarios { Reply, TestClient, wait }
import ../harness/nights { crash_and_restart, with_server }
import ../harness/readings { fetch, ShownJobs }
import ../harness/requests {
  claim_precinct, hire, log_in, next_job, put_precinct, put_race, put_wait, release, send_report,
  withdraw,
}
import ../model {
  Action, Contest, Entry, Night, Person, Place, Reason, ShownJob, ShownPrecinct, ShownRace,
}

// The steps of a night, on which the server is compared with model.tests. With so few amounts,
// counts often agree, tie, go over or land on a threshold.
const amounts: List<Int> = [0, 1, 2, 4, 5, 20, 45, 50]
const maximums: List<Int> = [1, 2, 3, 5, 20, 50, 100, 200]
const wait_minutes: List<Int> = [-1, 0, 1, 20, 25, 60, 180, 181]

const spellings: List<Text> = [
  "Ada",
  "Adda",
  " a\u{ad}da",
  "Ben",
  "Ben Ho",
  "Ben\u{a0} Ho",
  "Di",
  "Flo",
]

type Choice = Int where 0 <= it < 8
type Choices = [Choice; 3]

type Step =
  | claim_place(Person, Place)
  | next_job(Person)
  | release(Person, Place)
  | phone_in(Person, Place, Contest, Choices)    // One race, with no claim first.
  | visit(Person, Place, Choices)                // Every race on the ballot.
  | early_visit(Person, Place, Choices, Choice)  // The same, with some ballots uncounted.
  | repeat(Person, Place)
  | next_batch(Person, Place, Choice, Choice)  // Who gets some uncounted ballots, and how many.
  | finish(Place)  // Two reporters send one vote from every other place.
  | set_wait(Person, Place, Choice)
  | withdraw(Contest, Place)
  | maximum(Place, Choice, Bool)  // The Bool is `drop_ballots`, here and below.
  | add_or_drop(Contest, Place, Bool)
  | mend(Contest, Choices)
  | pause
  | crash

fn entry_of(contest: Contest, choices: Choices, uncounted: Int = 0) -> Entry {
  Entry { contest, votes: choices[..contest.candidates().size].map(it => amounts[it]), uncounted }
}

fn claim_and_report(by: Person, place: Place, entries: List<Entry>) -> List<Action> {
  [:claim_place(by, place), :report(by, place, entries)]
}

// Returns a place's latest figures, leaving out any that can't go in one report with the first.
fn latest_entries(night: Night, place: Place) -> List<Entry> {
  entries = Contest.all.filter_map(it => night.latest(it, place))
  entries.filter(it => it.uncounted == entries[0].uncounted)
}

fn with_batch(entry: Entry, candidate: Choice, ballots: Int) -> Entry {
  var next = copy entry
  counted = min(ballots, entry.uncounted)
  next.votes[candidate % entry.votes.size] += counted
  next.uncounted -= counted
  next
}

fn actions_in(step: Step, night: Night) -> List<Action> {
  match step {
    :claim_place(by, place) => [:claim_place(by, place)]
    :next_job(by) => [:next_job(by)]
    :release(by, place) => [:release(by, place)]
    :phone_in(by, place, contest, choices) => [:report(by, place, [entry_of(contest, choices)])]
    :visit(by, place, choices) =>
      claim_and_report(by, place, night.ballot(place).map(it => entry_of(it, choices)))
    :early_visit(by, place, choices, left) => {
      entries = night.ballot(place).map(it => entry_of(it, choices, amounts[left]))
      claim_and_report(by, place, entries)
    }
    :repeat(by, place) => claim_and_report(by, place, latest_entries(night, place))
    :next_batch(by, place, candidate, amount) => {
      entries = latest_entries(night, place).map(it => with_batch(it, candidate, amounts[amount]))
      claim_and_report(by, place, entries)
    }
    :finish(left_out) => Place.all.filter(it => it != left_out).flat_map(place => {
      [Person.ann, :bo].flat_map(by => actions_in(:visit(by, place, [0, 1, 0]), night))
    })
    :set_wait(by, place, choice) => [:set_wait(by, place, wait_minutes[choice])]
    :withdraw(contest, place) => [:withdraw(contest, place)]
    :maximum(place, choice, is_meant) => [:set_maximum(place, maximums[choice], is_meant)]
    :add_or_drop(contest, place, is_meant) => {
      places = night.places[Int(contest)]
      changed = if places.has(place) { places.filter(it => it != place) } else { places + [place] }
      [:set_places(contest, changed, is_meant)]
    }
    :mend(contest, choices) => [
      :set_names(contest, choices[..contest.candidates().size].map(it => copy spellings[it])),
    ]
    :pause | :crash => []
  }
}

// `clients` has one for each Person.
fn send(clients: [TestClient], night: Night, action: Action) -> Reply {
  eve = clients[Int(Person.eve)]
  match action {
    :claim_place(by, place) => claim_precinct(clients[Int(by)], place.name)
    :next_job(by) => next_job(clients[Int(by)])
    :release(by, place) => release(clients[Int(by)], place.name)
    :report(by, place, entries) => {
      counts = Map.of(entries, it => (copy it.contest.name, night.by_name(it)))
      send_report(clients[Int(by)], place.name, counts, entries.first()?.uncounted)
    }
    :set_wait(by, place, minutes) => put_wait(clients[Int(by)], place.name, minutes)
    :withdraw(contest, place) => withdraw(eve, place.name, contest.name)
    :set_maximum(place, maximum, is_meant) => put_precinct(eve, place.name, maximum, is_meant)
    :set_places(contest, places, is_meant) => {
      ids = places.map(it => copy it.name)
      put_race(eve, contest.name, ids, night.names[Int(contest)], is_meant)
    }
    :set_names(contest, names) =>
      put_race(eve, contest.name, night.places[Int(contest)].map(it => copy it.name), names)
  }
}

data ShownRaces is json.Json { races: List<ShownRace> }

fn expect_same_desk(client: TestClient, night: Night) {
  races = Contest.all.map(it => night.race(it))
  expect fetch<ShownRaces>(client, "/races").races
    == races.map(it => ShownRace { ..it, precincts: none })
  for race in races { expect fetch<ShownRace>(client, "/races/{race.id}") == race }
  for place in Place.all {
    expect fetch<ShownPrecinct>(client, "/precincts/{place}") == night.precinct(place)
  }
}

fn expect_same_jobs(client: TestClient, night: Night) {
  (listed, jobs) = (fetch<ShownJobs>(client, "/jobs"), night.jobs())
  expect listed == ShownJobs { total: jobs.size, jobs }

  // A race is never left open with nothing to do, unless it has ended in a tie.
  for race in Contest.all.map(it => night.race(it)) {
    has_job = listed.jobs.any(job => job.needs.any(it => it.race == race.id))
    expect has_job or race.unbeatable or race.unknown_ballots == 0
  }
}

// The model has no time of day, so it says only where a wait shows.
fn expect_same_waits(client: TestClient, night: Night) {
  for (list, places) in [
    ("precincts", copy Place.all[..]),
    ("jobs", night.jobs().map(it => it.precinct)),
  ] {
    reply = client.get("/{list}")
    for i, place in places {
      expect reply.json_at("{list}.{i}").contains("waiting_until") == night.is_waiting(place)
    }
  }
}

// `watch` is shown the model after each step.
fn compare_with_model(steps: [Step], watch: fn(Night)) {
  with_server(() => {
    eve = log_in("eve")
    clients = Person.all.map(it => if it == :eve { eve } else { hire(eve, it.name) })
    var night = Night {}
    for it in Place.all {
      _ = send(clients, night, :set_maximum(it, night.maximums[Int(it)], false))
    }

    for it in Contest.all {
      _ = send(clients, night, :set_places(it, night.places[Int(it)], false))
    }

    for step in steps {
      if step is :pause {
        wait(20m)
        night.elapsed += 20m
      } else if step is :crash {
        crash_and_restart()
      }

      for action in actions_in(step, night) {
        reply = send(clients, night, action)
        if action is :next_job(by) {
          expect json.try_decode<ShownJob>(reply.body) == night.next_job(by)
        }

        status = night.apply(action)
        expect reply.status() == status
      }

      expect_same_desk(eve, night)
      expect_same_jobs(eve, night)
      expect_same_waits(eve, night)
      watch(night)
    }
  })
}

test "the desk and the jobs agree with a plain model" (steps: List<Step>) with scenarios {
  set_time_limit(120s)

  // Chance seldom reaches an unbeatable lead, so each night begins one report short of one.
  compare_with_model([Step.visit(:ann, :north, [6, 0, 0])] + steps, _ => {})
}

fn random_steps(edit rng: random.Rng) -> List<Step> {
  (by, place) = (Person.all[rng.below(4)], Place.all[rng.below(3)])
  contest = Contest.all[rng.below(3)]
  choices: Choices = match rng.below(5) {
    0 => [0, 0, rng.below(2)]
    1 => [7, rng.below(5), 0]  // a landslide
    else => [rng.below(8), rng.below(8), rng.below(8)]
  }

  early_visit: Step = :early_visit(:eve, place, choices, rng.below(8))
  visit: Step = if rng.below(4) == 0 {
    :early_visit(by, place, choices, rng.below(8))
  } else {
    :visit(by, place, choices)
  }

  batch: Step = :next_batch(by, place, rng.below(8), rng.below(8))

  // Without some fresh starts, nearly every figure would be held or disputed.
  afresh = Contest.all.map(it => Step.withdraw(it, place))
    + [:release(:eve, place), :maximum(place, 4 + rng.below(4), true)]

  match rng.below(28) {
    0 => [:claim_place(by, place)]
    1 | 2 => [:next_job(by)]
    3 => [:release(by, place)]
    4 => [:phone_in(by, place, contest, choices)]
    5 => [visit]
    6 | 7 => [:repeat(by, place)]
    8 => [:finish(place)]
    9 => [:withdraw(contest, place)]
    10 => [:maximum(place, rng.below(8), rng.below(2) == 0), :mend(contest, choices)]
    11 => [:add_or_drop(contest, place, rng.below(2) == 0), :mend(contest, choices)]
    12 => [:crash, :pause]
    13 | 14 => [batch]
    15 | 16 => afresh + [early_visit, :release(:eve, place), :repeat(by, place), batch]
    17 | 18 => [:set_wait(by, place, rng.below(8))]
    19 => [:claim_place(by, place), :set_wait(by, place, rng.below(8)), :next_job(by)]
    20 | 21 => {
      shrink: Step = :visit(by, place, [rng.below(4), rng.below(4), 0])
      afresh + [early_visit, :release(:eve, place), :repeat(by, place), shrink]
    }
    22 => {
      small: Step = :early_visit(:eve, place, [1, 2, 1], 4)
      afresh + [small, :release(:eve, place), batch, :visit(by, place, [rng.below(3), 2, 1])]
    }
    23 => [:withdraw(contest, place), :add_or_drop(contest, place, rng.below(2) == 0)]
    24 => Place.all.map(it => Step.release(:eve, it)) + [:finish(:north), :finish(:west)]
    else => afresh + [visit]
  }
}

// Generated nights are short, and nothing says that they reach the rarer cases.
test "a long night with every kind of job agrees with the plain model" with scenarios {
  set_time_limit(120s)
  var rng = random.new(1), steps = List<Step>()
  while steps.size < 900 { steps.append(random_steps(edit rng)) }

  var reasons = Set<Reason>(), called = Set<Contest>(), banked = Set<Place>()
  var unbanked = Set<Place>(), shrunk = Set<Place>()
  compare_with_model(steps, night => {
    for job in night.jobs() { reasons.extend(job.needs.map(it => it.reason)) }
    called.extend(Contest.all.filter(it => night.race(it).unbeatable))
    for place in Place.all {
      for contest in Contest.all {
        agreed = night.last_confirmed(contest, place) else continue
        if night.bank(contest, place) is none { unbanked.add(place) } else { banked.add(place) }
        is_held = night.status(contest, place) == :held
        if agreed.size() > night.maximums[Int(place)] and not is_held { shrunk.add(place) }
      }
    }
  })

  expect reasons == Set.of(Reason.all) and called == Set.of(Contest.all)
  for reached in [banked, unbanked, shrunk] { expect reached == Set.of(Place.all) }
}
