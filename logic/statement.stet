// Something that's true or false in each world. It refers to agents and facts by name.
pub type Statement =
  | fact(Text)
  | not(Statement)
  | all(List<Statement>)  // This is true if the list is empty.
  | any(List<Statement>)  // This is false if the list is empty.
  | knows(Text, Statement)
