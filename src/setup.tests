import unicode
import ./figures { Figure }

// Returns how these names are refused, in place of Ada Lee and Ben Ho once they have 5-3.
fn refusal_of(candidates: Candidates) -> Text {
  form = RaceForm { name: "Mayor", candidates: ["Ada Lee", "Ben Ho"], precincts: ["north"] }
  var state = State {}
  state.precincts.put("north", Precinct { name: "North", max_ballots: 100 })
  state.races.put("mayor", form.to_race())
  state.figures.put(("mayor", "north"), Figure { counts: [5, 3], reported_by: "ann" })

  mended = RaceForm { ..form, candidates }
  save_race(edit state, "mayor", mended.to_race(), may_drop_ballots: false) catch e {
    return e.client_code()
  }

  "none"
}

fn expect_to_be_ada(name: Str) {
  expect refusal_of([name, "Ben Ho"]) == "none"
  expect refusal_of(["Cy", name]) == "has_figures"
  expect refusal_of(["Ada Lee", name]) == "repeated"
}

fn chars_where(is_wanted: fn(Char) -> Bool) -> List<Char> {
  var chars = List<Char>()
  for code in 0..0x11_0000 {
    if Char.of(u32(code)) is some(it) and is_wanted(it) { chars.push(it) }
  }

  chars
}

test "no invisible character makes a name someone else's, wherever it is" {
  plain = "Ada Lee"
  for hidden in chars_where(
    it => unicode.category(it) == :format or unicode.is_default_ignorable(it)
  ) {
    for at in 0..=plain.size { expect_to_be_ada("{plain[..at]}{hidden}{plain[at..]}") }
    expect_to_be_ada("{hidden} ada {hidden} lee {hidden}")
  }
}

test "no run of spaces makes a name someone else's, whatever their kind" {
  spaces = chars_where(it => it.is_space() or unicode.category(it) == :space_separator)
  for first in spaces {
    expect_to_be_ada("Ada{first}Lee")
    for second in spaces { expect_to_be_ada("{second}Ada{first}{second}Lee{first}") }
  }
}

test "a name that looks different is someone else's" {
  other = each("AdaLee", "Ada\u{200b}Lee", "Ada-Lee", "Ad a Lee", "Adà Lee")
  expect refusal_of(["Ada Lee", other]) == "none"
}
