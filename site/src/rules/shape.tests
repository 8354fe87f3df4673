import ./pitch { nearest_pitch, pitch_count }

test "each shape is recognized, whether it's drawn small or large" {
  shape = Shape.all[each(0..Shape.all.size)]
  height = each(300.0, 1000.0, 6000.0)
  drawn = List.filled_by(41, i => nearest_pitch(900.0 + height * shape.height_at(F64(i) / 40.0)))
  expect shape_of(drawn) == shape
}

test "a tap or an unsteady hand is level" {
  expect shape_of([]) == :level
  expect shape_of([4000]) == :level
  expect shape_of([4000, 4120, 3900, 4149, 3950]) == :level
  expect shape_of([4000, 4250]) == :rising
}

test "a hook at either end of a sweep is ignored" {
  expect shape_of([2300, 2000, 3000, 4000, 3600]) == :rising
  expect shape_of([2000, 3000, 4000, 3200]) == :arch
}

test "a turn counts once it's a third of the call's span" {
  expect shape_of([1000, 4000, 3001]) == :rising
  expect shape_of([1000, 4000, 3000]) == :arch
  expect shape_of([1000, 4000, 3000, 3999]) == :arch
  expect shape_of([1000, 4000, 3000, 4000]) == :wavering
}

test "lingering anywhere in a call leaves its shape as it was" (steps: List<(Pitch, u8)>) {
  lingering = steps.flat_map(((pitch, extra)) => List.filled(1 + Int(extra), pitch))
  expect shape_of(lingering) == shape_of(steps.map(step => step.0))
}

test "a call that never comes down is rising, however unevenly it climbs" (pitches: List<Pitch>) {
  climb = pitches.sorted()
  height = (climb.last() else 0) - (climb.first() else 0)
  expect shape_of(climb) == if height >= 250 { :rising } else { :level }
}

test "turning a call upside down turns its shape upside down" (pitches: List<Pitch>) {
  expected: Shape = match shape_of(pitches) {
    :level => :level
    :rising => :falling
    :falling => :rising
    :arch => :dip
    :dip => :arch
    :wavering => :wavering
  }

  expect shape_of(pitches.map(pitch => Pitch(pitch_count - 1 - pitch))) == expected
}
