// Joins the parts as "a, b and c". Returns none if there aren't any.
pub fn listed(parts: [Text]) -> Text? {
  last = try parts.last()
  if parts.size == 1 { last } else { "{parts[..parts.size - 1].join(", ")} and {last}" }
}

expect listed([]) is none
expect listed(["a"]) == "a"
expect listed(["a", "b"]) == "a and b"
expect listed(["a", "b", "c"]) == "a, b and c"
