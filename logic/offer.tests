const rain: Statement = :fact("it's raining")

fn words(offer: Offer) -> Text { "{offer}" }

test words {
  :announce(rain)                                      => "announce that it's raining"
  :announce(:any([rain, rain]))                        => "announce that (it's raining or it's raining)"
  :tell(["Ann"], [:whether(:knows("Bo", rain))])       => "tell Ann whether Bo knows that it's raining"
  :tell(["Ann"], [:whether(:all([rain, rain]))])       => "tell Ann whether (it's raining and it's raining)"
  :tell(["Ann", "Bo"], [:value("the date")])           => "tell Ann, Bo the value of the date"
  :tell(["Ann"], [:whether(rain), :value("the date")]) => "tell Ann (whether it's raining) and the value of the date"
  :tell([], [])                                        => "tell nobody nothing"
}
