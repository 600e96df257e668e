// How a column passes from a tenant's finished migrations to a later one.
import ./state { State }

// Makes the tenant's other rollouts give way to the one at `key`.
pub fn take_over(edit state: State, key: (Text, Text)) {
  later = state.rollouts.get(key) else panic("a rollout is never removed")
  for other in state.rollouts.all().under(key.0).keys() {
    if other == key { continue }
    before = state.rollouts.get(other) else panic("the key was just listed")
    var earlier = copy before
    earlier.give_way_to(key.1, later)
    if earlier != before { state.rollouts.put(other, earlier) }
  }
}
