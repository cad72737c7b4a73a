// How long a top coat has lasted on a hand.

pub table Hand | label: Str {
  left         | "Left hand"
  right        | "Right hand"
}
