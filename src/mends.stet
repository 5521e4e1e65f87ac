// What makes it safe to change a race that has figures. Counts go by position, so a name can be
// mended. But one that moves would get counts that nobody reported for it, and perhaps a rival's
// mark.
import unicode
import ./figures { Figure, Posting }
import ./state { Candidates, Race, State }

// Two names are the same candidate if they have the same key. That ignores case, invisible
// characters, spaces at either end, and the length and kind of each run of spaces.
pub fn candidate_key(name: Str) -> Text {
  var visible = ""
  for char in name.chars {
    is_invisible = unicode.category(char) == :format or unicode.is_default_ignorable(char)
    if not is_invisible { visible.push_char(char) }
  }

  unicode.name_key(unicode.words(visible).join(" "))
}

pub type Obstacle =
  | loses_counts  // The race or a precinct that has reported would go, or the list changes length.
  | moves_a_name  // A name would move onto different counts.

// Returns the first reason that a race's figures keep it from being replaced, or from being deleted
// if `later` is none.
pub fn obstacle(state: State, race_id: Str, earlier: Race, later: Race?) -> Obstacle? {
  claim (result is none) == every precinct_id: Text {
    if state.figures.row((race_id, precinct_id)) is some(figure) {
      later is some(race) and carries_over(figure, precinct_id, earlier, race)
    }
  }

  reported = state.figures.all().under(race_id).to_list()
  prove every precinct_id: Text {
    if state.figures.row((race_id, precinct_id)) is some(figure) {
      any row in reported { row.0.1 == precinct_id and row.1 == figure }
    }
  }

  prove every row in reported { state.figures.row((race_id, row.0.1)) == row.1 }

  if reported.is_empty() { return none }
  race = later else return :loses_counts
  has_place_for_each_count = race.candidates.size == earlier.candidates.size
    and reported.all((((_, precinct_id), _)) => race.precincts.has(precinct_id))
  if not has_place_for_each_count { return :loses_counts }
  if names_keep_their_counts(reported, earlier.candidates, race.candidates) { return none }
  :moves_a_name
}

fn names_keep_their_counts(
  rows: [((Text, Text), Figure)],
  earlier: Candidates,
  later: Candidates,
) -> Bool {
  claim result == every (_, figure) in rows { misplaces_nobody(figure, earlier, later) }

  new_keys = later.map(name => candidate_key(name))
  for from, name in earlier {
    invariant every (_, figure) in rows {
      every done in 0..from { keeps_own_count(figure, done, earlier, later) }
    }

    key = candidate_key(name)
    for to in 0..new_keys.size {
      invariant every (_, figure) in rows {
        every done in 0..to {
          if candidate_key(later[done]) == key and earlier.get(done) != later[done] {
            are_level(figure, from, done)
          }
        }
      }

      // Older data may have two names with one key. One that stays just as it was hasn't moved.
      if to == from or new_keys[to] != key or earlier.get(to) == later[to] { continue }
      if not rows.all(((_, figure)) => has_same_counts(figure, from, to)) { return false }
    }
  }

  true
}

// Returns whether two candidates are level in a figure, and in each earlier one that it keeps.
fn has_same_counts(figure: Figure, first: Int, second: Int) -> Bool {
  not tells_apart(figure.latest(), first, second)
    and not tells_apart(figure.last_confirmed(), first, second)
    and not tells_apart(figure.taken_over(), first, second)
}

fn tells_apart(posting: Posting?, first: Int, second: Int) -> Bool {
  posting is some(it) and it.counts.get(first) != it.counts.get(second)
}

// The terms that the claims use. They share only `candidate_key` with the code above.

pub spec fn carries_over(figure: Figure, precinct_id: Str, earlier: Race, later: Race) -> Bool {
  later.precincts.has(precinct_id)
    and later.candidates.size == earlier.candidates.size
    and misplaces_nobody(figure, earlier.candidates, later.candidates)
}

spec fn misplaces_nobody(figure: Figure, earlier: Candidates, later: Candidates) -> Bool {
  every from in 0..earlier.size { keeps_own_count(figure, from, earlier, later) }
}

spec fn keeps_own_count(figure: Figure, from: Int, earlier: Candidates, later: Candidates) -> Bool {
  name = earlier.get(from) else return true
  every to in 0..later.size {
    if candidate_key(later[to]) == candidate_key(name) and earlier.get(to) != later[to] {
      are_level(figure, from, to)
    }
  }
}

pub spec fn are_level(figure: Figure, first: Int, second: Int) -> Bool {
  figure.counts.get(first) == figure.counts.get(second)
    and (if figure.saved_last_confirmed is some(it) {
      it.counts.get(first) == it.counts.get(second)
    })
    and if figure.saved_taken_over is some(it) { it.counts.get(first) == it.counts.get(second) }
}
