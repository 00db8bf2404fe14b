import ./helpers

test "a design is read from the bottom up and from left to right, in either case" {
  expect parse("ABC,bca,CaB", :three_beams, 3) == helpers.layout("ABC BCA CAB")
  expect parse("aab,BAB,Abb", :two_beams, 3) == helpers.layout("AAB BAB ABB")
}

test "there's one group for each tread" {
  expect parse("ABA,ABA", :two_beams, 3) fails Flaw.wrong_height(2)
  expect parse("ABA,ABA,ABA,ABA", :two_beams, 3) fails Flaw.wrong_height(4)
}

test "a group is three letters, with just a comma on either side" {
  group = each("", "AB", "AAAB", " ABA", "ABA ", "A B", "ABA ABA", "ABA-ABA", "AB1", "AÉ", "AB\n")
  expect parse("ABA,{group},ABA", :two_beams, 3) fails Flaw.not_three_letters(2)
}

test "an empty group isn't skipped" {
  expect parse(each("", ",ABA,ABA"), :two_beams, 2) fails Flaw.not_three_letters(1)
  expect parse("ABA,ABA,", :two_beams, 2) fails Flaw.not_three_letters(3)
}

test "each letter is one of the frame's beams" {
  expect parse(each("ABA,ABC", "ABA,cab"), :two_beams, 2) fails Flaw.no_such_beam(2)
  expect parse("ABD,ABC", :three_beams, 2) fails Flaw.no_such_beam(1)
}

test "every beam passes under every tread" {
  expect parse(each("ABA,AAA", "ABA,bBb"), :two_beams, 2) fails Flaw.missing_beam(2)
  expect parse(each("ABA,ABC", "CCB,ABC"), :three_beams, 2) fails Flaw.missing_beam(1)
}
