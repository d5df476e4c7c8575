// Cheryl's birthday. She gives Albert and Bernard ten dates, and then tells Albert only the month
// and Bernard only the day. What can they say, without naming either, so that both know the date?

import knows { Situation, Statement }

data Date { month: Text, day: Int }

Date is Shown {
  fn text(self) -> Text { "{@month} {@day}" }
}

fn days_of(month: Str, days: [Int]) -> List<Date> { days.map(day => Date { month, day }) }

fn print_answer(puzzle: Situation<Date>, question: Statement) {
  answer = puzzle.ask(question)
  Console.print("Is it true that {question}? {if answer.is_true { "Yes" } else { "No" }}.")
  for doubt in answer.doubts { Console.print("  Doubt: {doubt}.") }
}

fn main() {
  dates = days_of("May", [15, 16, 19])
    + days_of("June", [17, 18])
    + days_of("July", [14, 16])
    + days_of("August", [14, 15, 17])

  var puzzle = Situation<Date>.new(dates, Date { month: "July", day: 16 })
  puzzle.add_agent("Albert", date => date.month)
  puzzle.add_agent("Bernard", date => date.day)
  puzzle.add_variable("the date", date => date)

  albert_knows: Statement = :knows_value("Albert", "the date")
  bernard_knows: Statement = :knows_value("Bernard", "the date")
  print_answer(puzzle, albert_knows)
  print_answer(puzzle, :knows("Albert", :not(bernard_knows)))

  offers: List<Statement> = [
    albert_knows,
    bernard_knows,
    :not(albert_knows),
    :not(bernard_knows),
    :knows("Albert", :not(bernard_knows)),
    :knows("Bernard", :not(albert_knows)),
  ]

  goal: Statement = :common_knowledge(["Albert", "Bernard"], :all([albert_knows, bernard_knows]))
  plan = puzzle.plan(offers, goal) else {
    Console.print("Nothing that they can say would help.")
    return
  }

  for step in plan {
    puzzle.announce(offers[step])
    Console.print("Announced: {offers[step]}.")
    Console.print("  That leaves {puzzle.remaining().map(date => "{date}").join(", ")}.")
  }

  print_answer(puzzle, goal)
}
