import ./performing { record_of }
import ./pitch { Pitch }

fn sweep(from: Pitch, to: Pitch, length: Int) -> PlayerCall {
  steps = length / 20
  record_of(List.filled_by(steps, step => Pitch(from + (to - from) * step / (steps - 1))))
}

test "the toad's level call is matched from 500 to 2999 cents, and from 450 to 1800 ms" {
  expect differences(sweep(500, 500, 460), :toad) == []
  expect differences(sweep(2999, 2999, 1800), :toad) == []
  expect differences(sweep(499, 499, 440), :toad) == [:too_low, :too_short]
  expect differences(sweep(3000, 3000, 1820), :toad) == [:too_high, :too_long]
  expect differences(sweep(1000, 2000, 900), :toad) == [:other_shape]
}

test "a call that resembles two animals' is most like that of the nearer" {
  (lower, higher) = (sweep(5300, 5900, 800), sweep(5600, 6200, 800))
  expect [lower, higher].all(call => resembles(call, :ladderbill) and resembles(call, :bat))
  expect most_alike(lower, Species.all) == :ladderbill
  expect most_alike(higher, Species.all) == :bat
  expect most_alike(higher, []) is none
}

test "the right shape counts for more than the right pitch" {
  expect most_alike(sweep(2000, 1500, 1000), Species.all) == :owl
}
