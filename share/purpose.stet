// What the sender of a file wants done with it.
pub table Purpose | label: Str {
  comments        | "For comments"
  signature       | "For signature"
  inspection      | "For site inspection"
  clarification   | "For clarification"
  action          | "For necessary action"
  filing          | "For filing"
}
