#!/bin/sh
# An importer proves again whichever of the package's claims it relies on, and a claim that passes
# here may not pass there. So this proves two programs that have added the package.
set -eu

package=$PWD
work=$(mktemp -d)
trap 'rm -rf "$work"' EXIT

stet new "$work/app" tool empty
cd "$work/app"
stet add "$package" local/errands

# A program with no claims of its own is asked to prove none of the package's.
cat > src/main.stet <<'END'
import local/errands { Town, Trip }

fn main() {
  route = errands.cheapest_route(Town.new(1, [], []), Trip { start: 0, end: 0 })
  Console.print("{route.cost}")
}
END
stet prove -v > "$work/report" || { cat "$work/report"; exit 1; }
if grep 'deps/local.errands/' "$work/report"; then
  echo "a program that only calls the package has to prove those claims"
  exit 1
fi

# A program can rely on what's claimed of the town, the route, its costs and times, a failure and
# the call.
cat > src/main.stet <<'END'
import local/errands { Road, Route, Service, Town, Trip }

must only panic explicitly

fn one_road(take services: List<Service>) -> Town {
  claim never panics
  claim if succeeds { result.node_count == 2 }

  Town.new(2, [Road { from: 0, to: 1, cost: 1 }], services)
}

fn plan(town: Town, trip: Trip) -> Route {
  claim terminates
  claim if succeeds { result.nodes.first() == trip.start and result.nodes.last() == trip.end }
  claim if succeeds { every stop in result.stops { stop.detour >= 0 } }
  claim if succeeds {
    result.cost == result.direct_cost + result.stops.sum(stop => stop.detour + stop.wait + stop.service_cost)
  }

  claim if succeeds and trip.deadline is some(deadline) { result.ends <= deadline }
  claim if succeeds { trip.departure <= result.sets_out and result.cost == result.ends - result.sets_out }
  claim if fails :no_time_for_all(named) { named.size >= 2 }
  claim if fails :unreachable_errands(named) { not named.is_empty() }
  claim if fails :conflicting_errands(named) { named.size >= 2 }

  errands.cheapest_route(town, trip)
}

fn main() { Console.print("{plan(one_road([]), Trip { start: 0, end: 1 }).cost}") }
END
stet release
test "$(out/main)" = 1
