import ./answer { Answer }
import ./player_call { PlayerCall }

test "each total counts its own kind of call" {
  calls = [
    Call { species: :bat, band: 13, start: 0, end: 300, waited: 100 },
    Call { species: :bat, band: 11, start: 1000, end: 1500, answer: Answer(0, PlayerCall(0, 0)) },
    Call { species: :bat, band: 11, start: 2000, end: 2480, waited: 250 },
    Call { species: :bat, band: 15, start: 3000, end: 3500 },
    Call { species: :bat, band: 14, start: 4000, end: 4500 },
  ]
  expect Tally(:bat, calls)
    == Tally { species: :bat, calls: 5, moves: 3, drownings: 2, waited: 350, answers: 1 }
}
