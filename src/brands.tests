// What README.md says of particular letters. packing.tests checks the rule as a whole.

test "a letter with a stroke is its plain letter, and a joined one is two" {
  expect key("Ørsted") == key("Orsted") and key("Łowicz") == key("Lowicz")
  expect key("đ ð ı й") == key("d d i и")
  expect key("æ œ ß") == key("ae oe ss")
  expect key("ᾳ") == key("αι")
}

test "nothing else is spelled out, or put into another alphabet" {
  expect key("Ørsted") != key("Oersted") and key("Þór") != key("Thor")
  expect key("M&M's") != key("M and M's") and key("7UP") != key("Seven Up")
  expect key("明治") != key("Meiji") and key("ɫ") != key("l")
}

test "a mark that spells another sound counts" {
  expect key("ビール") != key("ビル") and key("パン") != key("バン")
  expect key("अमूल") != key("अमल") and key("ปี") != key("ปู")
}
