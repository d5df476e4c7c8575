const rain: Statement = :fact("it's raining")

fn words(statement: Statement) -> Text { "{statement}" }

test words {
  :not(rain)                                     => "it's false that it's raining"
  :all([rain, :any([rain, :all([])]), :any([])]) => "it's raining and (it's raining or (true)) and (false)"
  :knows("Ann", :not(:knows("Bo", rain)))        => "Ann knows that Bo doesn't know that it's raining"
  :knows_whether("Ann", :any([rain, rain]))      => "Ann knows whether (it's raining or it's raining)"
  :not(:knows_whether("Ann", rain))              => "Ann doesn't know whether it's raining"
  :knows_value("Ann", "the date")                => "Ann knows the date"
  :not(:knows_value("Ann", "the date"))          => "Ann doesn't know the date"
  :common_knowledge(["Ann", "Bo"], rain)         => "it's common knowledge among Ann, Bo that it's raining"
  :not(:common_knowledge([], rain))              => "it isn't common knowledge among nobody that it's raining"
}

test "a printed that or whether doesn't seem to cover the next part" {
  cold: Statement = :fact("it's cold")
  expect words(:all([:not(rain), cold])) == "(it's false that it's raining) and it's cold"
  expect words(:all([:knows("Ann", rain), cold])) == "(Ann knows that it's raining) and it's cold"
  expect words(:any([:knows_whether("Ann", rain), cold]))
    == "(Ann knows whether it's raining) or it's cold"
}
