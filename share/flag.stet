// How a file has passed the desk limit: in transit, or with its holder.
pub table Flag | label: Str {
  late         | "Late"
  over_limit   | "Over the limit"
}
