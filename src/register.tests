import ./samples { put }

test "each edit moves the position, and only new graves add records" {
  var register = Register.new()
  register.apply(:correct([put("a", "Nowak"), put("b", "Lis"), put("a", "Novak"), :remove("b")]))
  expect register.mark() == Mark { position: 4, records: 1 }
  expect register.graves["a"].surname == "Novak"
}

test "a grave can be removed only while it's there" {
  var register = Register.new()
  register.apply(:correct([put("a", "Nowak")]))
  expect register.objection(:correct([:remove("a"), put("b", "Lis"), :remove("b")])) is none
  expect register.objection(:correct([:remove("b"), put("b", "Lis")])) == "there's no grave b"
  expect register.objection(:correct([:remove("a"), :remove("a")])) == "there's no grave a"
}
