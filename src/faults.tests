// Faults that bad memory could cause.
import ./lucas_lehmer { State }

pub fn damaged(state: State) -> State {
  var residue = copy state.residue
  residue[0] ^= 1 << 5
  State.from_parts(state.exponent, state.steps, residue, state.remainder) else panic("it fits")
}
