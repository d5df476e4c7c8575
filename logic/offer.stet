import ./statement { Statement, Topic, agents_text, nested_text }

// A step that a plan may take.
pub type Offer =
  | announce(Statement)
  | tell(List<Text>, List<Topic>)  // The listeners, and the topics that they get the answers to.

pub fn Offer.listeners(self) -> [Text] {
  match self {
    :announce(_) => []
    :tell(listeners, _) => listeners
  }
}

// Returns an offer to announce each statement.
pub fn announcing(statements: [Statement]) -> List<Offer> {
  claim result.size == statements.size
  claim every at, said in statements { result[at] == :announce(said) }

  statements.map(said => Offer.announce(said))
}

Offer is Shown {
  fn text(self) -> Text {
    match self {
      :announce(said) => "announce that {nested_text(said)}"
      :tell(listeners, topics) => "tell {agents_text(listeners)} {topics_text(topics)}"
    }
  }
}

fn topics_text(topics: [Topic]) -> Text {
  if topics.is_empty() { return "nothing" }
  topics.map(topic => topic_text(topic, is_alone: topics.size == 1)).join(" and ")
}

// Without parentheses, a "whether" would seem to cover the topics that follow.
fn topic_text(topic: Topic, is_alone: Bool) -> Text {
  match topic {
    :whether(statement) if is_alone => "whether {nested_text(statement)}"
    :whether(statement) => "(whether {nested_text(statement)})"
    :value(variable) => "the value of {variable}"
  }
}
