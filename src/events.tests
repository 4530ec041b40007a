// Made-up events, and recorders for them. An event is a formula in time, so that a recording with
// any offset and drift is exact, and owes nothing to the program's own resampler.
import math { tau }
import random
import ./helpers { track_of }
import ./pcm { Track }

// A burst of a tone, with a Gaussian envelope.
pub data Grain { time: F64, width: F64, hertz: F64, level: F64 }

// `tone` is the level of a steady 440 Hz tone.
pub data Event { grains: List<Grain> = [], tone: F64 = 0.0 }

// Something like speech: syllables of pitch pulses that ring at a few formants, with short pauses.
pub fn speech(seed: Int, start: F64, end: F64) -> Event {
  var rng = random.new(seed), grains = List<Grain>(), time = start
  while time < end {
    syllable_end = min(time + 0.08 + 0.2 * rng.float(), end)
    (low, high) = (300.0 + 500.0 * rng.float(), 900.0 + 1200.0 * rng.float())
    (level, glide) = (0.1 + 0.2 * rng.float(), 1.0 + 0.02 * (rng.float() - 0.5))
    var period = 1.0 / (90.0 + 90.0 * rng.float())
    while time < syllable_end {
      grains.push(Grain { time, width: 0.001, hertz: low, level })
      grains.push(Grain { time, width: 0.0005, hertz: high, level: level / 2.0 })
      period *= glide
      time += period * (1.0 + 0.02 * rng.normal())
    }

    time += 0.15 * rng.float()
  }

  Event { grains }
}

// Clicks at random times, which are low enough for a rate of 1 kHz to carry.
pub fn clicks(seed: Int, start: F64, end: F64) -> Event {
  var rng = random.new(seed), grains = List<Grain>(), time = start
  while time < end {
    grains.push(Grain { time, width: 0.002, hertz: 200.0, level: 0.3 })
    time += 0.02 + 0.05 * rng.float()
  }

  Event { grains }
}

// A steady tone of any pitch. It's one grain that's far wider than any test's track.
pub fn hum(hertz: F64, level: F64) -> Event {
  Event { grains: [Grain { time: 0.0, width: 1e4, hertz, level }] }
}

// The buzz of a lamp or a ground loop: the same tick at each cycle of the mains.
pub fn buzz(hertz: Int, level: F64, seconds: Int) -> Event {
  Event {
    grains: List.filled_by(hertz * seconds, cycle => {
      Grain { time: F64(cycle) / F64(hertz), width: 0.0003, hertz: 800.0, level }
    }),
  }
}

pub fn Event.plus(self, other: Event) -> Event {
  Event { grains: @grains + other.grains, tone: @tone + other.tone }
}

pub fn Event.scaled(self, gain: F64) -> Event {
  Event {
    grains: @grains.map(grain => Grain { ..grain, level: gain * grain.level }),
    tone: gain * @tone,
  }
}

pub fn Event.delayed(self, seconds: F64) -> Event {
  Event { ..self, grains: @grains.map(grain => Grain { ..grain, time: grain.time + seconds }) }
}

// Speech as it reaches one place in a room: directly, and then in reflections that die away over
// 0.3 s. `echo` is their energy as a share of the direct sound's, and each seed is another place.
pub fn Event.in_room(self, seed: Int, echo: F64) -> Event {
  var rng = random.new(seed)
  reflections = List.filled_by(30, _ => {
    delay = 0.004 + 0.3 * rng.float().powi(2)
    (delay, (-delay / 0.1).exp() * if rng.below(2) == 0 { 1.0 } else { -1.0 })
  })

  scale = (echo / reflections.sum(((_, gain)) => gain * gain)).sqrt()
  var heard = self
  for (delay, gain) in reflections {
    heard.grains.append(@delayed(delay).scaled(scale * gain).grains)
  }

  heard
}

pub data Recorder {
  seconds: F64,
  start: F64 = 0.0,  // the event's time at the first sample
  drift_ppm: F64 = 0.0,
  rate: pcm.Rate = 8000,
  format: pcm.Format = :s16,
  gain: F64 = 1.0,
  noise: F64 = 0.0,  // the RMS of its own hiss
}

pub fn Recorder.samples(self, event: Event) -> List<F32> {
  true_rate = F64(@rate) * (1.0 + @drift_ppm / 1e6)
  size = (@seconds * F64(@rate)).to_int() else panic("a test's track is short")
  var rng = random.new(@start.bits() ^ @seconds.bits())
  var sound = List.filled_by(size, at => {
    if event.tone == 0.0 {
      0.0
    } else {
      event.tone * (tau * 440.0 * (@start + F64(at) / true_rate)).sin()
    }
  })

  for grain in event.grains {
    from = ((grain.time - 4.5 * grain.width - @start) * true_rate).to_int_clamped(0, size)
    to = ((grain.time + 4.5 * grain.width - @start) * true_rate).to_int_clamped(0, size)
    for at in from..to {
      since = @start + F64(at) / true_rate - grain.time
      envelope = (-0.5 * (since / grain.width).powi(2)).exp()
      sound[at] += grain.level * envelope * (tau * grain.hertz * since).cos()
    }
  }

  sound.map(value => F32(@gain * value + if @noise == 0.0 { 0.0 } else { @noise * rng.normal() }))
}

pub fn Recorder.file(self, event: Event) -> List<u8> { pcm.encode([@samples(event)], @format) }

pub fn Recorder.track(self, event: Event) -> Track { track_of(@samples(event), @rate, @format) }
