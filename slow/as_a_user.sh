#!/bin/sh
# Adds the package to a new project, as a user would. That should warn of no guards or loops, and
# the user should be able to prove that their calls never panic, as README.md says.
set -e
package=$(cd "$(dirname "$0")/.." && pwd)
project=$(mktemp -d)
trap 'rm -rf "$project"' EXIT
stet new "$project" tool empty
cd "$project"

stet add "$package" local/expiring > added.txt 2>&1
if grep -E 'guard|loop' added.txt; then exit 1; fi

cat > src/main.stet <<'END'
import local/expiring { Amount, CarryOver, Demand }

pub fn at_stake(amount: Amount, known: [Demand], plan: [CarryOver]) -> Int {
  claim never panics

  (outcome, _) = amount.subtract_partly(known, 0)
  (aged, _) = outcome.remaining.advance_to_under(1, plan) catch _ { return 0 }
  aged.remaining.reminder_under(1, 9, known, plan).saved catch _ { 0 }
}

fn main() { Console.print("{at_stake(Amount.empty(), [], [])}") }
END

stet prove src/main.stet
