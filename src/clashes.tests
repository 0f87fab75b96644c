fn clash_in(text: Str) -> Text? { find(text, csv.decode<Grave>(text, ',')) }

test "rows clash even in a column that isn't loaded" {
  header: Str = each("id,surname,details,born,died", "id,surname,details,,")
  expect clash_in("{header}\na,Lis,,1850,1901\na,Lis,,1850,1902\n") == "a"
  expect clash_in("{header}\na,Lis,,1850,1901\na,Lis,,1850,1901\n") is none
}

test "quoting, line endings and blank rows make no clash" {
  expect clash_in("id,surname,details\na,Lis,x\r\n,,\n\n,,\n\"a\",\"Lis\",\"x\"") is none
}

test "a clash is found after a byte-order mark, and whatever the order of the columns" {
  expect clash_in("\u{feff}id,surname,details\na,Lis,\n\"a\",Wilk,\n") == "a"
  expect clash_in("surname,id,details\nLis,a,\nWilk,a,\n") == "a"
}
