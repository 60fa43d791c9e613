// What a visitor sees, whichever screen they asked for.
import icons { Icon }
import ../../share/findings { Sheet }
import ../../share/network { Measurement }
import ./loop_ring { LoopRing }
import ./sign_in { SignInForm }

const marker_names: List<Text> = ["Portal", "Ramp", "Level 1", "Shaft"]

// The last two readings confirm the first two, which leaves two suspects in the failed loop.
const sample = Sheet {
  marker_count: 4,
  known_marker: 0,
  known_height: 0,
  allowed_error: 8,
  readings: [
    Measurement { from: 1, to: 2, difference: -8275 },
    Measurement { from: 2, to: 3, difference: 219 },
    Measurement { from: 3, to: 0, difference: 15_326 },
    Measurement { from: 0, to: 1, difference: -7230 },
    Measurement { from: 2, to: 1, difference: 8277 },
    Measurement { from: 3, to: 2, difference: -218 },
  ],
}

pub view Welcome() {
  found = sample.findings()

  <main class="welcome">
    <div class="pitch">
      <p class="kicker"><Icon name={icons.pickaxe}/>"For mine surveyors"</p>
      <h1>"Do the heights close?"</h1>
      <p>
        "Round any loop of markers, the rises and falls should add up to zero. Pool your crews' "
        "readings, see which loops don't, and know what to measure again."
      </p>
      <div class="wide-only">
        <LoopRing names={marker_names} found={found} circuit={found.loops[0]}/>
      </div>
    </div>
    <SignInForm/>
  </main>
}
