// What each call sounds like.
import ./card { Call }

pub data Tone { beeps: Int, hertz: Int, seconds: Int }

pub table of(call: Call) -> Tone {
  :run  => Tone { beeps: 3, hertz: 880, seconds: 1 }
  :walk => Tone { beeps: 1, hertz: 440, seconds: 1 }
  :turn => Tone { beeps: 6, hertz: 1320, seconds: 3 }
  :home => Tone { beeps: 1, hertz: 660, seconds: 2 }
}
