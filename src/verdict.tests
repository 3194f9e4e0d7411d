import ./samples { Measurement }

fn lava() -> Sample {
  Sample {
    name: "lava",
    measurements: [
      Measurement { element: 0, value: 50.0, uncertainty: 0.5, is_required: true },
      Measurement { element: 1, value: 8.0, uncertainty: 0.25, is_required: true },
      Measurement { element: 2, value: 100.0, uncertainty: 10.0, is_required: false },
    ],
  }
}

fn fits(liquid: List<F32>) -> Bool { judge([lava()], [liquid]).is_fit() }

test "the edge of an uncertainty is inside it, and the next number isn't" {
  expect fits([50.5, 7.75, 100.0])
  expect not fits([F32(50.5).nextafter(51.0), 8.0, 100.0])
  expect not fits([50.0, F32(7.75).nextafter(7.0), 100.0])
  expect not fits([F32.nan(), 8.0, 100.0])
}

test "an optional element can miss" { expect fits([50.0, 8.0, 900.0]) }

test "one unexplained sample spoils a fit" {
  good: List<F32> = [50.0, 8.0, 100.0]
  verdict = judge([lava(), lava(), lava()], [good, [50.0, 9.0, 100.0], good])
  expect verdict.placed == [0, 2] and verdict.unexplained == [1] and not verdict.is_fit()
}

expect lava().measurements[1].offset([0.0, 9.0]) == -4.0
