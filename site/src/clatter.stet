// The sound of the town. Each machine knocks in time with its own shaft.
import browser
import ./rules/village { Machine }
import ./turning

pub var is_on = false

// A browser allows sound only after a click, so this is made when the sound is first turned on.
var audio: AudioContext? = none

// A machine goes round its `pitches`, which are in hertz, sounding `knocks` of them in each turn.
data Voice { knocks: F64, pitches: List<F64>, seconds: F64, volume: F64 }

table voice_of(machine: Machine) -> Voice {
  :mill     => Voice { knocks: 12, pitches: [150, 112], seconds: 0.12, volume: 0.25 }
  :press    => Voice { knocks: 16, pitches: [98, 87], seconds: 0.35, volume: 0.3 }
  :saw      => Voice { knocks: 10, pitches: [620, 660], seconds: 0.1, volume: 0.05 }
  :loom     => Voice { knocks: 8, pitches: [440, 330], seconds: 0.05, volume: 0.16 }
  :clock    => Voice { knocks: 60, pitches: [1500, 1200], seconds: 0.03, volume: 0.08 }
  :forge    => Voice { knocks: 1, pitches: [1760], seconds: 0.9, volume: 0.12 }
  :carousel => Voice { knocks: 72, pitches: [523, 659, 784, 880, 784, 659, 698, 587], seconds: 0.6, volume: 0.1 }
}

pub fn toggle() {
  if @audio is none and window.supports("AudioContext") { @audio = AudioContext() }
  @is_on = not @is_on
}

task listen {
  run while @is_on

  var heard = Machine.all.map(machine => knocks_so_far(machine))
  loop {
    _ = await Window.next_frame()
    for index, machine in Machine.all {
      count = knocks_so_far(machine)
      if count != heard[index] { knock(voice_of(machine), count) }
      heard[index] = count
    }
  }
}

fn knocks_so_far(machine: Machine) -> Int {
  (turning.turns_of(machine) * voice_of(machine).knocks).floor().to_int()
    else panic("turns are finite")
}

fn knock(voice: Voice, count: Int) {
  context = @audio else return
  now = context.current_time
  pitch = voice.pitches[count.floor_mod(voice.pitches.size)]
  tone = OscillatorNode(context, frequency: pitch, type: :triangle)
  fade = GainNode(context)
  fade.gain.set_value_at_time(voice.volume, now)
  fade.gain.exponential_ramp_to_value_at_time(0.001, now + voice.seconds)
  tone.connect(fade)
  fade.connect(context.destination)
  tone.start(now)
  tone.stop(now + voice.seconds)
}
