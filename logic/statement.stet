// Something that's true or false in each world. It refers to agents, facts and variables by name.
pub type Statement =
  | fact(Text)
  | not(Statement)
  | all(List<Statement>)  // This is true if the list is empty.
  | any(List<Statement>)  // This is false if the list is empty.
  | knows(Text, Statement)
  | knows_whether(Text, Statement)  // The agent knows that it's true, or knows that it's false.
  | knows_value(Text, Text)  // The agent knows which value the variable has.
  | common_knowledge(List<Text>, Statement)  // They all know it, all know that they do, and so on.

// What a telling is about: whether a statement is true, or the value of a variable.
pub type Topic = whether(Statement) | value(Text)

Statement is Shown {
  fn text(self) -> Text {
    match self {
      :fact(name) => name
      :not(inner) => negated_text(inner)
      :all(parts) => if parts.is_empty() { "true" } else { parts.map(part_text).join(" and ") }
      :any(parts) => if parts.is_empty() { "false" } else { parts.map(part_text).join(" or ") }
      :knows(agent, inner) => "{agent} knows that {nested_text(inner)}"
      :knows_whether(agent, inner) => "{agent} knows whether {nested_text(inner)}"
      :knows_value(agent, variable) => "{agent} knows {variable}"
      :common_knowledge(agents, inner) =>
        "it's common knowledge among {agents_text(agents)} that {nested_text(inner)}"
    }
  }
}

fn negated_text(statement: Statement) -> Text {
  match statement {
    :knows(agent, inner) => "{agent} doesn't know that {nested_text(inner)}"
    :knows_whether(agent, inner) => "{agent} doesn't know whether {nested_text(inner)}"
    :knows_value(agent, variable) => "{agent} doesn't know {variable}"
    :common_knowledge(agents, inner) =>
      "it isn't common knowledge among {agents_text(agents)} that {nested_text(inner)}"
    :fact(_) | :not(_) | :all(_) | :any(_) => "it's false that {nested_text(statement)}"
  }
}

// Returns one part of an "and" or an "or". Without parentheses, a "that" or a "whether" in it would
// seem to cover the parts that follow.
fn part_text(part: Statement) -> Text {
  is_simple = part is :fact(_) | :knows_value(_, _) | :not(:knows_value(_, _))
  if is_simple { "{part}" } else { "({part})" }
}

// Returns what follows a "that" or a "whether".
pub fn nested_text(statement: Statement) -> Text {
  if statement is :all(_) | :any(_) { "({statement})" } else { "{statement}" }
}

pub fn agents_text(agents: [Text]) -> Text {
  if agents.is_empty() { "nobody" } else { agents.join(", ") }
}
