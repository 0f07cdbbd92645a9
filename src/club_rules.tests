import ./state { broken_rule, Club }

test "only its host can change a club" {
  rule = "only its host can change a club"
  bos = Club { name: "Bo's", host_id: "bo" }
  expect broken_rule("bo", db => db.clubs.put("new", bos)) is none
  expect broken_rule("ann", db => db.clubs.put("club", bos)) is none
  expect broken_rule("ann", db => db.clubs.put("new", bos)) == rule
  expect broken_rule("bo", db => db.clubs.put("club", bos)) == rule
  expect broken_rule("bo", db => db.clubs.remove("club")) == rule
}
