import math { tau }
import ./helpers { track_of }

fn signal_of(sound: fn(F64) -> F64) -> Signal {
  samples = List.filled_by(12_000, at => F32(sound(F64(at) / 12_000.0)))
  Signal.new(track_of(samples, 12_000, :f32), 4000)
}

// The amplitude of a sine wave with this frequency in the middle half of the flattened signal.
fn flat_amplitude(signal: Signal, hertz: F64) -> F64 {
  var sum = 0.0
  for at in 1000..3000 {
    sum += F64(signal.flat[at]) * (tau * hertz * F64(at) / 4000.0).sin()
  }

  sum / 1000.0
}

test "power is that of the sound, whatever the DC offset" {
  signal = signal_of(time => 0.25 + 0.5 * (tau * 300.0 * time).sin())
  expect signal.size() == 4000
  expect signal.power(1000, 2000).is_near(0.125, 1e-4)
  expect signal_of(_ => 0.25).power(1000, 2000) < silence
}

test "each piece's spectrum adds up to the power that's in the band" {
  signal = signal_of(time => {
    0.25 + 0.1 * (tau * 300.0 * time).sin() + 0.4 * (tau * 50.0 * time).sin()
  })

  spectra = signal.spectra(1000, 2000)
  expect spectra.size == 14
  for spectrum in spectra { expect spectrum.sum().is_near(0.005, 1e-4) }
}

test "a loud and a quiet tone come out near one level, in phase, and rumble is removed" {
  gain = each(1.0, 0.01)
  signal = signal_of(time => {
    gain * (
      0.4 * (tau * 300.0 * time).sin() + 0.04 * (tau * 1100.0 * time).sin()
        + 0.4 * (tau * 20.0 * time).sin()
    )
  })

  (loud, quiet) = (flat_amplitude(signal, 300.0), flat_amplitude(signal, 1100.0))
  expect 0.1 < loud < 1.0
  expect 0.5 * loud < quiet < loud
  expect flat_amplitude(signal, 20.0).abs() < 0.01 * loud
}

test "silence stays silent" { expect signal_of(_ => 0.0).flat.all(sample => sample == 0.0) }

test "a tone of any pitch leaves no power beside it, and a much fainter one leaves its own" {
  hertz = each(0.3, 16.2, 79.0, 440.0, 1683.0, 1990.0)
  bare = signal_of(time => 0.1 + 0.8 * (tau * hertz * time).sin())
  expect bare.power_beside_tone(1000, 2000) < silence / 100.0

  chord = signal_of(time => 0.8 * (tau * 440.0 * time).sin() + 0.001 * (tau * 500.0 * time).sin())
  expect chord.power_beside_tone(1000, 2000).is_near(5e-7, 1e-8)
}
