// The player's best score, which is all that this browser keeps.
//
// This doesn't use storage.slot, which would also save a copy of any text that it couldn't read.
import storage
import ./rules/best { Best, parse_score }

const key = "a-gap-in-the-dawn/best"

pub var best = Best { score: saved_score() }

live other_tabs = storage.watch(key, on.outside_change: @best.merge(saved_score()))

fn saved_score() -> Int? { parse_score(try Storage.get(:local, key)) }

// If the browser won't save a new best, it still lasts until the page is closed.
pub fn record(score: Int) {
  @best.merge(saved_score())
  @best.record(score)
  if @best.is_new { _ = Storage.set(:local, key, "{score}") }
}
