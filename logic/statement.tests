import random
import scan { Scanner }

const rain: Statement = :fact("it's raining")

fn words(statement: Statement) -> Text { "{statement}" }

test words {
  :not(rain)                                     => "it's false that it's raining"
  :all([rain, :any([rain, :all([])]), :any([])]) => "it's raining and (it's raining or (true)) and (false)"
  :knows("Ann", :not(:knows("Bo", rain)))        => "Ann knows that Bo doesn't know that it's raining"
  :knows_whether("Ann", :any([rain, rain]))      => "Ann knows whether (it's raining or it's raining)"
  :not(:knows_whether("Ann", rain))              => "Ann doesn't know whether it's raining"
  :knows_value("Ann", "the date")                => "Ann knows the date"
  :not(:knows_value("Ann", "the date"))          => "Ann doesn't know the date"
  :common_knowledge(["Ann", "Bo"], rain)         => "it's common knowledge among Ann, Bo that it's raining"
  :not(:common_knowledge([], rain))              => "it isn't common knowledge among nobody that it's raining"
}

test "a printed that or whether doesn't seem to cover the next part" {
  cold: Statement = :fact("it's cold")
  expect words(:all([:not(rain), cold])) == "(it's false that it's raining) and it's cold"
  expect words(:all([:knows("Ann", rain), cold])) == "(Ann knows that it's raining) and it's cold"
  expect words(:any([:knows_whether("Ann", rain), cold]))
    == "(Ann knows whether it's raining) or it's cold"
}

// Reads a statement as a person might, for whom a "that" or a "whether" covers all that it can.
fn read_statement(edit input: Scanner) -> Statement {
  var parts: List<Statement> = [read_part(edit input)]
  while input.eat(" and ") { parts.push(read_part(edit input)) }
  if parts.size > 1 { return :all(parts) }

  while input.eat(" or ") { parts.push(read_part(edit input)) }
  if parts.size > 1 { :any(parts) } else { parts[0] }
}

fn read_part(edit input: Scanner) -> Statement {
  if input.eat("(") {
    inner = read_statement(edit input)
    input.expect_token(")")
    return inner
  }

  if input.eat("it's raining") { return rain }
  if input.eat("it's false that ") { return :not(read_statement(edit input)) }
  if input.eat("Ann knows ") { return read_knowledge(edit input) }
  if input.eat("Ann doesn't know ") { return :not(read_knowledge(edit input)) }

  is_denied = input.eat("it isn't ")
  if not is_denied { input.expect_token("it's ") }
  input.expect_token("common knowledge among Ann, Bo that ")
  common: Statement = :common_knowledge(["Ann", "Bo"], read_statement(edit input))
  if is_denied { :not(common) } else { common }
}

fn read_knowledge(edit input: Scanner) -> Statement {
  if input.eat("that ") { return :knows("Ann", read_statement(edit input)) }
  if input.eat("whether ") { return :knows_whether("Ann", read_statement(edit input)) }
  input.expect_token("the date")
  :knows_value("Ann", "the date")
}

// A list has at least two parts here, since a shorter one prints no "and" or "or".
fn random_statement(edit rng: random.Rng, depth: Int) -> Statement {
  match rng.below(if depth == 0 { 2 } else { 8 }) {
    0 => rain
    1 => :knows_value("Ann", "the date")
    2 => :not(random_statement(edit rng, depth - 1))
    3 => :all(List.filled_by(2 + rng.below(2), _ => random_statement(edit rng, depth - 1)))
    4 => :any(List.filled_by(2 + rng.below(2), _ => random_statement(edit rng, depth - 1)))
    5 => :knows("Ann", random_statement(edit rng, depth - 1))
    6 => :knows_whether("Ann", random_statement(edit rng, depth - 1))
    else => :common_knowledge(["Ann", "Bo"], random_statement(edit rng, depth - 1))
  }
}

test "a printed statement reads back as itself" (seed: u32) {
  var rng = random.new(seed)
  statement = random_statement(edit rng, 4)
  printed = words(statement)
  var input = scan.new(printed)
  expect read_statement(edit input) == statement and input.is_at_end()
}
