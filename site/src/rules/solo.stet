// The times that the player has had the forest to themselves, and the score that those make.
import ./species { Species }
import ./timing { step_length }

pub const shortest_that_counts = 1000

// A score is in milliseconds, rounded down to a tenth of a second.
const tenth = 100

pub fn round_down(milliseconds: Int) -> Int { milliseconds / tenth * tenth }

// Every on-beat call has a solo, which is empty if an animal was already calling.
pub data Solo { start: Int, end: Int, broken_by: Species? = none }

pub fn Solo.length(self) -> Int { @end - @start }

pub fn Solo.counts(self) -> Bool { @length() >= shortest_that_counts }

// The last of `all` may still be going on.
pub type Solos { pub readonly all: List<Solo> = [], pub readonly is_going_on: Bool = false }
  claim if @is_going_on { @all.size > 0 }
  // No moment is counted twice.
  claim every solo in @all { solo.start <= solo.end }
  claim every later in 0..@all.size {
    every earlier in 0..later { @all[earlier].end <= @all[later].start }
  }

pub fn Solos.new() -> Solos { Solos {} }

pub fn Solos.begin(edit self, now: Int) {
  proved require every solo in @all { solo.end <= now }

  @all.push(Solo { start: now, end: now })
  @is_going_on = true
}

pub fn Solos.finish(edit self) { @is_going_on = false }

// Lets one step go by, in which an animal may be calling.
pub fn Solos.step(edit self, caller: Species?) {
  if not @is_going_on { return }
  edit solo = @all[@all.size - 1]
  if caller is none {
    solo.end += step_length
  } else {
    solo.broken_by = caller
    @is_going_on = false
  }
}

pub fn Solos.score(self) -> Int {
  spec total =
    @all.sum(solo => if solo.end - solo.start >= 1000 { solo.end - solo.start } else { 0 })
  claim result % 100 == 0 and result <= total < result + 100

  round_down(@all.sum(solo => if solo.counts() { solo.length() } else { 0 }))
}
