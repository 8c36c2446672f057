// Looks up someone's fares and hours home. Ports are matched as people's names are.
import ./names

// Returns what's given for this port, however either was typed.
pub fn find<V: Copy>(by_port: Map<Text, V>, port: Str) -> V? {
  claim (result is not none) == any typed, _ in by_port { names.key(typed) == names.key(port) }
  claim if result is some(found) {
    any typed, value in by_port {
      names.key(typed) == names.key(port) and identical(value, found)
    }
  }

  wanted = names.key(port)
  for typed, value in by_port {
    if names.key(typed) == wanted { return value }
  }

  none
}

// Returns one key for each port, however many ways it's spelled.
pub fn keys<V>(by_port: Map<Text, V>) -> Set<Text> {
  Set.of(by_port.map((typed, _) => names.key(typed)))
}
