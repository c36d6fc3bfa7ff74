import ./guide { Guide }

// What a sign there should be showing, by guides that are made just for this.
pub fn fresh_warnings(state: State, sign: Place) -> Warnings {
  guides = Map.of(state.incidents_in_range(sign), ((name, mapped)) => (name, Guide(mapped, state)))
  warnings_for(state, guides, sign)
}
