import ./bench { peak, usual_noise }

const lone = Group { label: "lone", peaks: [peak(9.0, 0, 50.0)] }

test "a spectrum that's left out leaves only its label" {
  (first, second): (List<Peak>, List<Peak>) = (
    [peak(2.0, 0, 90.0), peak(2.0, 1, 0.0)],
    [peak(0.0, 0, 9.0), peak(1.0, 0, 7.0), peak(1.0, 1, 4.0)],
  )
  groups = [Group { label: "z", peaks: first }, lone, Group { label: "a", peaks: second }]
  measured = Measurements.labeled(groups, usual_noise)
  expect measured.left_out == ["lone"]
  expect measured.peaks == first + second and measured.top_volts == 2.0
  expect measured.spectra
    == [Spectrum { label: "z", start: 0, end: 2 }, Spectrum { label: "a", start: 2, end: 5 }]
}

expect Measurements.labeled([lone], usual_noise) fails Unusable.no_spectrum_left
