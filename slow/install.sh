#!/bin/sh
# Adds the package to a new project, as a user would, and runs the README's example there.
# `stet add` can report a guard or a loop as unproved even when `stet prove` passes here.
# That takes over a minute, so the gate leaves this out. Run it from the top of the package.
set -eu

package=$PWD
work=$(mktemp -d)
trap 'rm -rf "$work"' EXIT
cd "$work"
stet new user tool empty
cd user

stet add "$package" local/framepack >../added 2>&1 || { cat ../added; exit 1; }
if grep -iE 'unproved|not proved|may not terminate' ../added; then exit 1; fi

sed -n '/^```stet$/,/^```$/p' "$package/README.md" | grep -v '^```' >src/main.stet
sed -n '/^It prints:$/,/^[^ ]/s/^    //p' "$package/README.md" >../expected
stet run src/main.stet >../printed
diff ../expected ../printed

# A user's proof takes in some of the package's claims, without the proofs that are saved here.
stet prove

# Callers copy the example, so its sender has to be safe to restart. Here it prints each tick that
# it sends, and runs in simulated time.
sed -e 's/^fn main()/fn example()/' -e 's/packer\.tick()/send(edit packer)/' src/main.stet >../example
cat ../example - >src/main.stet <<'END'

fn main() { example() }

fn send(edit packer: Packer) -> List<u8> {
  Console.print("sent {packer.now}")
  copy packer.tick()
}
END

cat >src/main.tests <<'END'
import system { FakeLog, FakeStdout }
import tasks

with Console = FakeStdout.new(), Log = FakeLog.new()

fn expect_ticks_to_rise() {
  ticks = Console.out.utf8_lossy().lines().filter_map(line => line.strip_prefix("sent ")?.to_int())
  expect ticks.size >= 3 and ticks == Set.of(ticks).keys().sorted()
}

test "a clean stop and a quick restart reuse no tick" {
  example()
  example()
  expect_ticks_to_rise()
}

type Millis = Int where 0 <= it <= 4000

test "no tick is reused, whenever it's stopped and started" (lives: [(Millis, Millis); 4]) {
  for (uptime, downtime) in lives {
    _ = tasks.within(Duration.from_ms(uptime), () => example())
    _ = tasks.sleep(Duration.from_ms(downtime))
  }

  example()
  expect_ticks_to_rise()
}
END

stet test
