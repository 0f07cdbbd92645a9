import server/saved_state
import ./records { Membership }
import ./state { broken_rule, broken_rule_in, sample_state }

const needs_a_reason =
  "a shown name only changes if you rename or rejoin renamed, or the server numbers a match"

// Bo is in the sample's club, and Ed has left it. The edit is made with an admin's rank, which lets
// it set anyone's own name.
fn broken_by(user_id: Str, make_edit: fn(edit State)) -> Text? {
  var before = sample_state()
  before.shown_names.put(("club", "bo"), "Bo")
  before.shown_names.put(("club", "ed"), "Ed")
  before.names.put("ed", "Ed")
  before.parting_names.put(("club", "ed"), "Ed")
  broken_rule_in(before, saved_state.fake_tx(user_id, Moment.epoch(), Role.admin.rank()), make_edit)
}

fn rename_bo(edit db: State, name: Str) {
  db.names.put("bo", name)
  db.shown_names.put(("club", "bo"), name)
}

test "only staff can set someone else's name" {
  expect broken_rule("ann", db => db.names.put("ann", "Ann")) is none
  expect broken_rule("bo", Role.staff.rank(), db => db.names.put("ann", "Ann")) is none
  expect broken_rule("bo", db => db.names.put("ann", "Ann"))
    == "only staff can set someone else's name"
}

test "nobody else can change how you're shown, and nor can you without a new name" {
  expect broken_by("bo", db => rename_bo(edit db, "Bob")) is none
  expect broken_by("bo", db => db.shown_names.put(("club", "bo"), "Bob")) == needs_a_reason
  expect broken_by("ann", db => {
    db.names.put("ann", "Bo")
    rename_bo(edit db, "Bo (2)")
  }) == needs_a_reason

  expect broken_by(each("ann", "ed"), db => db.shown_names.remove(("club", "ed"))) == needs_a_reason

  // Rejoining under the same name isn't a change.
  expect broken_by("ed", db => {
    db.memberships.put(("club", "ed"), Membership { joined_at: Moment.epoch() })
    db.shown_names.put(("club", "ed"), "Ed (2)")
  }) == needs_a_reason
}

test "nobody can change how a club names them while they're out of it" {
  rule = "nobody can change how a club names them while they're out of it"
  expect broken_by("ed", db => db.names.put("ed", "Spoiler")) is none
  expect broken_by("ed", db => {
    db.names.put("ed", "Spoiler")
    db.shown_names.put(("club", "ed"), "Spoiler")
  }) == rule

  expect broken_by("ed", db => db.parting_names.put(("club", "ed"), "Spoiler")) == rule
  expect broken_by("ed", db => db.parting_names.remove(("club", "ed"))) == rule
}

test "no two people in a club are shown under matching names" {
  rule = "no two people in a club are shown under matching names"
  expect broken_by("bo", db => rename_bo(edit db, each("Ed", "e D"))) == rule
  expect broken_by("cy", db => db.shown_names.put(("club", "cy"), "BO")) == rule
  expect broken_by("cy", db => db.shown_names.put(("club", "cy"), "Bo (2)")) is none
  expect broken_by("cy", db => db.shown_names.put(("other", "cy"), "Bo")) is none
}

test "only the server numbers a saved name, and only one that matches another" {
  var before = sample_state()
  for (id, name) in [("ann", "Cy\u{fffc}"), ("bo", "Bo"), ("cy", "Cy")] {
    before.shown_names.put(("club", id), name)
  }

  (user_id, person_id) = (each("", "cy"), each("ann", "bo"))
  broken = broken_rule_in(
    before,
    saved_state.fake_tx(user_id, Moment.epoch()),
    db => db.shown_names.put(("club", person_id), "Cy (2)"),
  )

  if (user_id, person_id) == ("", "ann") {
    expect broken is none
  } else {
    expect broken == needs_a_reason
  }
}
