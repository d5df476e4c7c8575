#!/bin/sh
# Releases separate programs that have added this package, and checks what they say. A release
# proves parts of the package again for the program's own types, which no test in here can show.
#
# Run it from the project's top. With a WORD, it tries only the programs whose titles contain that.

set -eu

word=${1:-}
package=$PWD
work=$(mktemp -d)
trap 'rm -rf "$work"' EXIT
failures=0

stet new "$work/command" tool empty > /dev/null
(cd "$work/command" && stet add "$package" games/knows > /dev/null)

# Takes a title and the right report, and reads a module that has `fn report() -> Text`.
command_reports() {
  { cat; printf '\nfn main() { Console.print(report()) }\n'; } > "$work/command/src/main.stet"
  check command "$1" release_and_run "$2"
}

release_and_run() {
  stet release && said=$(out/main) && echo "It printed: $said" && [ "$said" = "$1" ]
}

check() {
  project=$1 title="$1: $2"
  shift 2
  case $title in *"$word"*) ;; *) return 0 ;; esac

  if (cd "$work/$project" && "$@") > "$work/log" 2>&1; then
    echo "ok      $title"
  else
    echo "FAILED  $title"
    tail -n 1 "$work/log"
    failures=$((failures + 1))
  fi
}

command_reports "an agent's groups" '[["HH", "HT"], ["TH", "TT"]] [[1, 3], [2, 4]]' <<'END'
import games/knows { Situation }

fn report() -> Text {
  var coins = Situation<Text>.new(["HH", "HT", "TH", "TT"], actual: "HH")
  coins.add_agent("Ann", world => world[0])
  coins.add_agent("Bo", world => world[1])

  var numbers = Situation<Int>.new([1, 2, 3, 4], actual: 1)
  numbers.add_agent("Ann", number => number % 2 == 1)
  "{coins.groups_for("Ann")} {numbers.groups_for("Ann")}"
}
END

command_reports "an agent's groups after a showing" '[["ab", "ac"], ["ab", "bc"]]' <<'END'
import games/knows { Situation }

fn report() -> Text {
  var hands = Situation<Text>.new(["ab", "ac", "bc"], actual: "ab")
  hands.add_agent("Ann", _ => 0)
  hands.add_agent("Bo", hand => hand)
  hands.add_fact("Bo holds a", hand => hand.has('a'))
  hands.add_fact("Bo holds b", hand => hand.has('b'))
  hands.show(["Ann", "Bo"], [:fact("Bo holds a"), :fact("Bo holds b")], position: 0)
  "{hands.groups_for("Ann")}"
}
END

[ "$failures" = 0 ]
