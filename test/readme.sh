#!/bin/sh
# Checks that the README's example prints what's shown, and reuses no tick when it's restarted.
# `stet add` is too slow for the gate, so the example runs in a subfolder of a copy of the package,
# and only its import differs. slow/install.sh runs it in a user's project.
set -eu

package=$PWD
work=$(mktemp -d)
trap 'rm -rf "$work"' EXIT
mkdir "$work/proofs" "$work/example"
cp ./*.stet "$work"
cp proofs/*.stet "$work/proofs"
cd "$work"

sed -n '/^```stet$/,/^```$/p' "$package/README.md" | grep -v '^```' |
  sed 's|^import local/framepack|import framepack|' >example/main.stet
sed -n '/^It prints:$/,/^[^ ]/s/^    //p' "$package/README.md" >expected
test -s expected
stet run example/main.stet >printed
diff expected printed

# Callers copy the example, so its sender has to be safe to restart. Here it prints each tick that
# it sends, and runs in simulated time.
sed -e 's/^fn main()/fn example()/' -e 's/packer\.tick()/send(edit packer)/' \
  example/main.stet >renamed
cat renamed - >example/main.stet <<'END'

fn main() { example() }

fn send(edit packer: Packer) -> List<u8> {
  Console.print("sent {packer.now}")
  copy packer.tick()
}
END

cat >example/main.tests <<'END'
import system { FakeLog, FakeStdout }
import tasks

with Console = FakeStdout.new(), Log = FakeLog.new()

fn expect_ticks_to_rise() {
  ticks = Console.out.utf8_lossy().lines().filter_map(line => line.strip_prefix("sent ")?.to_int())
  expect ticks.size >= 3 and ticks == Set.of(ticks).keys().sorted()
}

test "a clean stop and a quick restart reuse no tick" {
  example()
  example()
  expect_ticks_to_rise()
}

type Millis = Int where 0 <= it <= 4000

test "no tick is reused, whenever it's stopped and started" (lives: [(Millis, Millis); 4]) {
  for (uptime, downtime) in lives {
    _ = tasks.within(Duration.from_ms(uptime), () => example())
    _ = tasks.sleep(Duration.from_ms(downtime))
  }

  example()
  expect_ticks_to_rise()
}
END

stet test example/main.tests
