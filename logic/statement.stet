// Something that's true or false in each world. It refers to agents, facts and variables by name.
pub type Statement =
  | fact(Text)
  | not(Statement)
  | all(List<Statement>)  // This is true if the list is empty.
  | any(List<Statement>)  // This is false if the list is empty.
  | knows(Text, Statement)
  | knows_whether(Text, Statement)  // The agent knows that it's true, or knows that it's false.
  | knows_value(Text, Text)  // The agent knows which value the variable has.
  | common_knowledge(List<Text>, Statement)  // They all know it, all know that they do, and so on.
