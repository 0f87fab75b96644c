import ./helper { Helper }
import ./samples { put }

const vital = SavedSearch { name: "Kowalska", grave: "a" }
const wish = SavedSearch { name: "Kovalski", grave: "a" }

fn register() -> Register {
  var made = Register.new()
  made.apply(:correct([put("a", "Kowalski")]))
  made.apply(:save_search(vital, true))
  made.apply(:save_search(wish, false))
  made
}

fn audit_under(rules: Str) -> Audit {
  var helper = Helper.new()
  _ = helper.obey(:begin(rules, 0))
  _ = helper.obey(:apply([put("a", "Kowalski")]))
  reply = helper.obey(:audit([vital, wish]))
  :audited(found) = reply.answer else panic("an audit gets its own kind of answer")
  Audit { mark: reply.mark, found }
}

test "an optional search that misses is only reported" {
  audit = audit_under("ska$ -> ski")
  expect judge(register(), audit) == :take_over
  expect misses(register(), audit) == [Miss { search: wish, required: false, surname: "Kowalski" }]
}

test "a required search that misses refuses the helper" {
  audit = audit_under("w -> v")
  expect judge(register(), audit) == :refuse
  expect misses(register(), audit) == [Miss { search: vital, required: true, surname: "Kowalski" }]
}

test "a count or a position that's off by one either way isn't enough" {
  var audit = audit_under("ska$ -> ski")
  off = each(-1, 1)
  if each(true, false) { audit.mark.position += off } else { audit.mark.records += off }
  expect judge(register(), audit) == :outdated
}

test "a search that was saved or made required after the audit still counts" {
  audit = audit_under("ska$ -> ski")
  var later = register()
  later.apply(:save_search(wish, true))
  expect judge(later, audit) == :refuse
  later.apply(:save_search(SavedSearch { name: "Lis", grave: "a" }, true))
  expect judge(later, audit) == :outdated
}
