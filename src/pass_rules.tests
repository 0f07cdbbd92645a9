import server/saved_state
import ./records { Pass }
import ./state { broken_rule, broken_rule_in, sample_state }

test "a pass can't be used again or cut short" {
  rule = "a pass can't be used again or cut short"
  var before = sample_state()
  before.passes.insert(("book", "cy"), Pass { used_at: Moment.epoch() })

  // Its reader and the host each try, while it holds and after it has ended.
  now = Moment.epoch() + each(1h, 100h)
  tx = saved_state.fake_tx(each("cy", "ann"), now)
  replacement = each(none, some(Pass { used_at: now }), some(Pass { used_at: now - 72h }))
  broken = broken_rule_in(before, tx, db => match replacement {
    some(pass) => db.passes.put(("book", "cy"), pass)
    none => db.passes.remove(("book", "cy"))
  })

  expect broken == rule
}

test "only you can use your pass, and it starts when you do" {
  rule = "only you can use your pass, and it starts when you do"
  pass = Pass { used_at: Moment.epoch() }
  expect broken_rule("cy", db => db.passes.put(("book", "cy"), pass)) is none
  expect broken_rule(each("ann", "bo", ""), db => db.passes.put(("book", "cy"), pass)) == rule

  misdated = Pass { used_at: each(Moment.epoch() - 1ms, Moment.epoch() + 1ms) }
  expect broken_rule("cy", db => db.passes.put(("book", "cy"), misdated)) == rule
}
