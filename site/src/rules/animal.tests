// An animal whose last call ended then, and whose rest will end at `ready_at`. Other files' tests
// share this, but it has to be here, since it sets Animal's private fields.
pub fn resting(species: Species, since: Int, ready_at: Int) -> Animal {
  call = Call { species, band: species.home, start: since - species.length, end: since }
  Animal { species, perch: species.home, calls: [call], ready_at, last_heard_at: since }
}

// The owl wakes at 400 ms, lives in band 5 of 3 to 7, calls for 1400 ms and will wait for 5000.
const quiet = Soundscape {}
const din = Soundscape { player: 5 }

fn live_through(edit animal: Animal, from: Int, to: Int, heard: Soundscape) {
  var rng = random.new(1)
  for now in from..=to by 20 { animal.act(now, heard, edit rng) }
}

test "left in peace, the owl wakes, calls at home and rests" {
  var owl = Animal(:owl)
  live_through(edit owl, 0, 380, quiet)
  expect owl.mood(380) == :asleep
  live_through(edit owl, 400, 1780, quiet)
  expect owl.mood(1780) == :calling
  live_through(edit owl, 1800, 4780, quiet)
  expect owl.mood(4780) == :resting
  expect owl.calls == [Call { species: :owl, band: 5, start: 400, end: 1800 }]
  live_through(edit owl, 4800, 6800, quiet)
  expect owl.calls.size == 2
}

test "it waits for an opening, and takes the first" {
  var owl = Animal(:owl)
  live_through(edit owl, 400, 2400, din)
  expect (owl.mood(2400), owl.patience_left(2400)) == (:waiting, 3000)
  live_through(edit owl, 2420, 2420, quiet)
  expect owl.calls == [Call { species: :owl, band: 5, start: 2420, end: 3820, waited: 2020 }]
}

test "when its patience runs out it calls anyway, as far from the noise as it can" {
  var owl = Animal(:owl)
  live_through(edit owl, 400, 7000, din)
  expect owl.calls == [Call { species: :owl, band: 3, start: 5400, end: 6800, waited: 5000 }]
}

test "when it's drowned out it breaks off, moves aside and tries again" {
  var owl = Animal(:owl)
  live_through(edit owl, 0, 600, quiet)
  live_through(edit owl, 620, 840, din)
  expect (owl.mood(840), owl.perch, owl.calls[0].end) == (:drowned_out, 3, 840)
  live_through(edit owl, 860, 2000, Soundscape { player: 4 })
  expect owl.calls[1..] == [Call { species: :owl, band: 7, start: 1740, end: 3140 }]
}

test "it calls on through a brief noise, and through one in the next band" {
  var owl = Animal(:owl)
  live_through(edit owl, 0, 600, quiet)
  live_through(edit owl, 620, 820, din)
  live_through(edit owl, 840, 2000, Soundscape { player: 6 })
  expect not owl.calls[0].was_broken_off()
}

test "a sleeper is woken by a call in its own band, but not by one beside it" {
  var cicada = Animal(:cicada)
  live_through(edit cicada, 0, 1000, Soundscape { player: 14 })
  expect cicada.mood(1000) == :asleep
  live_through(edit cicada, 1020, 1020, Soundscape { player: 15 })
  expect cicada.mood(1020) == :waiting
}

test "its rests vary over the whole of their range" {
  var owl = Animal(:owl)
  live_through(edit owl, 0, 240_000, quiet)
  rests = List.filled_by(owl.calls.size - 1, i => owl.calls[i + 1].start - owl.calls[i].end)
  expect rests.any(rest => rest < 3300) and rests.any(rest => rest > 4700)
}
