// Repeated rounds of announcements, as a program that imports the package sees them.

import knows { FalseAnnouncement, Situation, Statement }
import ./samples { holds_a, holds_b, two_cards }

const numbers: List<Int> = [11, 12, 21, 22, 23, 33, 34, 44]
const ann_is_unsure: Statement = :not(:knows_value("Ann", "the number"))
const bo_is_unsure: Statement = :not(:knows_value("Bo", "the number"))
const both_are_unsure: Statement = :all([ann_is_unsure, bo_is_unsure])

// Ann sees the first digit, and Bo sees the second.
fn two_digits(actual: Int = 11) -> Situation<Int> {
  var digits = Situation<Int>.new(numbers, actual)
  digits.add_agent("Ann", number => number / 10)
  digits.add_agent("Bo", number => number % 10)
  digits.add_fact("it's 34", number => number == 34)
  digits.add_variable("the number", number => number)
  digits
}

test "a round is repeated until it's old news" {
  var digits = two_digits()
  expect digits.repeat_round([both_are_unsure]) == 4
  expect digits.remaining() == [11, 12, 21, 22]
  expect digits.repeat_round([both_are_unsure]) == 0
  expect digits.remaining() == [11, 12, 21, 22]
}

test "a later statement is judged after the earlier ones have been heard" {
  var digits = two_digits()
  expect digits.repeat_round([ann_is_unsure, bo_is_unsure]) == 2
  expect digits.remaining() == [11, 12, 21, 22]
}

test "a statement that removes nothing doesn't end its round" {
  var digits = two_digits()
  expect digits.repeat_round([bo_is_unsure, ann_is_unsure]) == 3
  expect digits.remaining() == [11, 12, 21, 22]
}

test "the last, idle round isn't counted" {
  var digits = two_digits()
  expect digits.repeat_round([bo_is_unsure]) == 0
  expect digits.repeat_round([]) == 0
  expect digits.remaining() == numbers

  expect digits.repeat_round([ann_is_unsure]) == 1
  expect digits.remaining() == [11, 12, 21, 22, 23, 33, 34]
}

test "a misspelled name is found before anything is said" {
  var digits = two_digits()
  zed_is_unsure: Statement = :not(:knows_value("Zed", "the number"))
  expect digits.repeat_round([ann_is_unsure, zed_is_unsure]) fails :agent("Zed")
  expect digits.repeat_round([:fact("it's 34"), :fact("rain"), zed_is_unsure]) fails :fact("rain")
  expect digits.remaining() == numbers
}

test "what a listener heard stays with it through the rounds" {
  var digits = two_digits()
  digits.tell(["Bo"], [:whether(:fact("it's 34"))])
  expect digits.repeat_round([both_are_unsure]) == 3
  expect digits.remaining() == [11, 12, 21, 22]
}

test "a round that removes only a version is counted" {
  var cards = two_cards()
  cards.show(["Ann", "Bo"], [holds_a, holds_b], 1)
  expect cards.remaining() == ["ab", "ac", "ad", "bc", "bd"]

  expect cards.repeat_round([:any([:knows("Ann", holds_b), :not(holds_b)])]) == 1
  expect cards.remaining() == ["ab", "ac", "ad", "bc", "bd"]
  expect cards.groups_for("Ann") == [["ab", "bc", "bd"], ["ac", "ad"]]
}

test "a statement that's false at its turn, in any round, refuses the whole call" {
  // These would be removed by the first, second, third and fourth statement that's said.
  actual = each(44, 34, 33, 23)
  var digits = two_digits(actual)
  expect digits.repeat_round([ann_is_unsure, bo_is_unsure]) fails FalseAnnouncement {}
  expect digits.remaining() == numbers and digits.actual_world() == actual
}

test "a statement may be false at the start, if it's true by its turn" {
  var digits = two_digits(actual: 34)
  expect digits.repeat_round([:fact("it's 34"), :not(bo_is_unsure)]) == 1
  expect digits.remaining() == [34]
}

test "a round that's false only in the actual version is refused, though its world has another" {
  var cards = two_cards()
  cards.show(["Ann", "Bo"], [holds_a, holds_b], 0)
  expect cards.repeat_round([
    :any([:knows("Ann", holds_b), :not(holds_b)]),
  ]) fails FalseAnnouncement {}
  expect cards.groups_for("Ann") == [["ab", "ac", "ad"], ["ab", "bc", "bd"]]
}
