#!/bin/sh
# Releases separate programs that have added this package, and checks what they say. A release
# proves parts of the package again for the program's own types, which no test in here can show.
#
# AGENTS.md lists what has broken it before, under "Keeping importers releasable".
#
# Run it from the project's top. With a WORD, it tries only the programs whose titles contain that.

set -eu

word=${1:-}
package=$PWD
work=$(mktemp -d)
trap 'rm -rf "$work"' EXIT
failures=0

stet new "$work/command" tool empty > /dev/null
stet new "$work/page" web > /dev/null
for project in command page; do
  (cd "$work/$project" && stet add "$package" games/knows > /dev/null)
done

# Takes a title and the right report, and reads a module that has `fn report() -> Text`.
command_reports() {
  { cat; printf '\nfn main() { Console.print(report()) }\n'; } > "$work/command/src/main.stet"
  check command "$1" release_and_run "$2"
}

release_and_run() {
  stet release && said=$(out/main) && echo "It printed: $said" && [ "$said" = "$1" ]
}

# The same, for a page. Its release runs the test that reads the report back.
page_reports() {
  source=$work/page/site/src
  { cat; printf '\nview Page() {\n  <p>{report() catch e { "{e}" }}</p>\n}\n'; } > "$source/app.stet"
  cat > "$source/app.tests" <<END
import test_tabs { css, open_tab }

test "the page shows the report" with test_tabs {
  expect open_tab("/").texts(css("p")) == [\`$2\`]
}
END
  check page "$1" stet release
}

check() {
  project=$1 title="$1: $2"
  shift 2
  case $title in *"$word"*) ;; *) return 0 ;; esac

  if (cd "$work/$project" && "$@") > "$work/log" 2>&1; then
    echo "ok      $title"
  else
    echo "FAILED  $title"
    tail -n 1 "$work/log"
    failures=$((failures + 1))
  fi
}

page_reports "two coins" 'HH HT TH TT; false HT; [1, 0]; ["HH"] HH [["HH", "TH"], ["HT", "TT"]]' <<'END'
import games/knows { Situation, Statement }

fn report() -> Text {
  var coins = Situation<Text>.new(["HH", "HT", "TH", "TT"], actual: "HH")
  coins.add_agent("Ann", world => world[0])
  coins.add_agent("Bo", world => world[1])
  coins.add_fact("there's a head", world => world.has('H'))
  coins.add_variable("both coins", world => world)

  ann_knows: Statement = :knows_value("Ann", "both coins")
  answer = coins.ask(ann_knows)
  offers: List<Statement> = [:not(:knows_value("Bo", "both coins")), :fact("there's a head")]
  plan = coins.plan(offers, goal: ann_knows) else []
  before = "{coins.remaining().join(" ")}; {answer.is_true} {answer.doubts[0].world}; {plan}"

  coins.tell(["Ann"], [:value("both coins")])
  "{before}; {coins.possible_for("Ann")} {coins.actual_world()} {coins.groups_for("Bo")}"
}
END

page_reports "three dates" '["July 16"] true' <<'END'
import games/knows { Situation }

data Date { month: Text, day: Int }

fn report() -> Text {
  birthday = Date { month: "July", day: 16 }
  dates: List<Date> = [Date { month: "May", day: 15 }, Date { month: "May", day: 16 }, birthday]
  var puzzle = Situation<Date>.new(dates, actual: birthday)
  puzzle.add_agent("Ann", date => date.month)
  puzzle.add_agent("Bo", date => date.day)
  puzzle.add_variable("the date", date => date)

  puzzle.announce(:knows_value("Ann", "the date"))
  left = puzzle.remaining().map(date => "{date.month} {date.day}")
  "{left} {puzzle.ask(:knows_value("Bo", "the date")).is_true}"
}
END

command_reports "an agent's groups" '[["HH", "HT"], ["TH", "TT"]] [[1, 3], [2, 4]]' <<'END'
import games/knows { Situation }

fn report() -> Text {
  var coins = Situation<Text>.new(["HH", "HT", "TH", "TT"], actual: "HH")
  coins.add_agent("Ann", world => world[0])
  coins.add_agent("Bo", world => world[1])

  var numbers = Situation<Int>.new([1, 2, 3, 4], actual: 1)
  numbers.add_agent("Ann", number => number % 2 == 1)
  "{coins.groups_for("Ann")} {numbers.groups_for("Ann")}"
}
END

command_reports "an agent's groups after a showing" '[["ab", "ac"], ["ab", "bc"]]' <<'END'
import games/knows { Situation }

fn report() -> Text {
  var hands = Situation<Text>.new(["ab", "ac", "bc"], actual: "ab")
  hands.add_agent("Ann", _ => 0)
  hands.add_agent("Bo", hand => hand)
  hands.add_fact("Bo holds a", hand => hand.has('a'))
  hands.add_fact("Bo holds b", hand => hand.has('b'))
  hands.show(["Ann", "Bo"], [:fact("Bo holds a"), :fact("Bo holds b")], position: 0)
  "{hands.groups_for("Ann")}"
}
END

command_reports "floats" "[1.5, 2.5] [1.5, NaN] the actual world isn't one of the worlds" <<'END'
import games/knows { Situation }

fn remaining_of(prices: [F64], actual: F64) -> Text {
  situation = Situation<F64>.new(prices, actual) catch e { return "{e}" }
  "{situation.remaining()}"
}

fn report() -> Text {
  nan = 0.0 / 0.0
  "{remaining_of([1.5, 2.5], 1.5)} {remaining_of([1.5, nan], 1.5)} {remaining_of([1.5, nan], nan)}"
}
END

command_reports "records with a float" "false vase 1.5; 2 true" <<'END'
import games/knows { Situation, Statement }

data Item { name: Text, price: F64 }

fn report() -> Text {
  vase = Item { name: "vase", price: 2.5 }
  items: List<Item> = [Item { name: "vase", price: 1.5 }, vase, Item { name: "lamp", price: 2.5 }]
  var shop = Situation<Item>.new(items, actual: vase)
  shop.add_agent("Ann", item => item.name)
  shop.add_fact("the price is over 2", item => item.price > 2.0)

  ann_knows: Statement = :knows("Ann", :fact("the price is over 2"))
  answer = shop.ask(ann_knows)
  other = answer.doubts[0].world
  shop.announce(:fact("the price is over 2"))
  after = "{shop.remaining().size} {shop.ask(ann_knows).is_true}"
  "{answer.is_true} {other.name} {other.price}; {after}"
}
END

# Its indexes and its claim are proved from the package's claims.
command_reports "proofs of its own" "HH HH 3 HT true" <<'END'
must only panic explicitly

import games/knows { Situation }

fn first_of_each(coins: Situation<Text>) -> Text {
  answer = coins.ask(:knows("Ann", :fact("two heads")))
  other = if answer.is_true { "" } else { answer.doubts[0].world }
  possible = coins.possible_for("Ann")
  "{coins.remaining()[0]} {possible[0]} {coins.groups_for("Ann")[0].size} {other}"
}

fn is_explained(coins: Situation<Text>) -> Bool {
  claim if succeeds { result }

  answer = coins.ask(:knows("Ann", :fact("two heads")))
  possible = coins.possible_for("Ann")
  answer.is_true
    or answer.doubts.any(doubt => doubt.from == coins.actual_world() and possible.has(doubt.world))
}

fn report() -> Text {
  var coins = Situation<Text>.new(["HH", "HT", "TH", "TT"], actual: "HH")
  coins.add_agent("Ann", world => world.has('H'))
  coins.add_fact("two heads", world => world == "HH")
  "{first_of_each(coins)} {is_explained(coins)}"
}
END

# Takes a type of world, two different worlds and any declarations that they need. The report is the
# same for them all.
every_call_with() {
  report="true [2, 1] 1 [1] [0] 1 1 true"
  cat > "$work/every_call" <<END
import games/knows { Offer, Situation, Statement }

${3:-}

fn report() -> Text {
  worlds: List<$1> = [$2]
  var game = Situation<$1>.new(worlds, actual: worlds[0])
  game.add_agent("Ann", world => world == worlds[0])
  game.add_agent("Bo", _ => 0)
  game.add_fact("first", world => world == worlds[0])
  game.add_variable("place", world => (worlds.find(world) else -1, 0))

  first: Statement = :fact("first")
  doubt = game.ask(:common_knowledge(["Ann", "Bo"], first)).doubts[0]
  var said: List<Text> = ["{doubt.world == worlds[1] and "{doubt}".starts_with("given")}"]
  said.push("{[game.possible_for("Bo").size, game.groups_for("Bo").size]}")
  said.push("{game.possible_for("Ann").size}")

  goal: Statement = :knows_value("Bo", "place")
  offers: List<Offer> = [:tell(["Bo"], [:whether(first)])]
  said.push("{game.plan([:not(first), first], goal) else []}")
  said.push("{game.plan_with_tellings(offers, goal, max_states: 9) else []}")

  game.carry_out(offers[0])
  game.tell(["Ann"], [:value("place")])
  game.show(["Bo"], [first, :all([])], position: 1)
  said.push("{game.repeat_round([first])}")
  game.announce(goal)
  said.push("{game.remaining().size} {game.actual_world() == worlds[0]}")
  said.join(" ")
}
END
  command_reports "every call, with worlds that are $1" "$report" < "$work/every_call"
  page_reports "every call, with worlds that are $1" "$report" < "$work/every_call"
}

every_call_with Int '1, 2'
every_call_with Bool 'true, false'
every_call_with u32 '1, 2'
every_call_with Die '1, 6' 'type Die = Int where 1 <= it <= 6'
every_call_with Text '"HH", "HT"'
every_call_with '(Int, Text)' '(1, "a"), (1, "b")'
every_call_with 'List<Int>' '[], [1]'
every_call_with 'Map<Text, Int>' 'Map(), Map.of_pairs([("a", 1)])'
every_call_with Card 'Card { rank: 1 }, Card { rank: 2 }' 'data Card { rank: Int, suit: Text = "" }'
every_call_with Tree ':leaf, :fork([:leaf])' 'type Tree = leaf | fork(List<Tree>)'

# A value of these types needn't equal itself, as far as a proof knows.
every_call_with F64 '1.5, 2.5'
every_call_with 'List<F32>' '[], [1.5]'
every_call_with 'Map<Text, F64>' 'Map(), Map.of_pairs([("a", 1.5)])'
every_call_with Item 'Item { price: 1.5 }, Item { price: 2.5 }' 'data Item { price: F64, name: Text = "" }'
every_call_with Mobile ':weight(1.5), :bar([])' 'type Mobile = weight(F64) | bar(List<Mobile>)'
every_call_with Hand 'Hand { cards: [1, 2] }, Hand { cards: [3] }' '
type Hand { cards: List<Int> }

Hand is Equal {
  fn equals(self, other: Self) -> Bool { @cards.sorted() == other.cards.sorted() }
}

Hand is Shown {
  fn text(self) -> Text { "{@cards}" }
}'

[ "$failures" = 0 ]
