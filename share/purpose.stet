// What the sender of a file wants done with it.
pub table Purpose | label: Str {
  comments        | "For comments"
  signature       | "For signature"
  inspection      | "For site inspection"
  clarification   | "For clarification"
  action          | "For necessary action"
  filing          | "For filing"
}

// A few words from the sender, which go with the file.
pub type Note = Text where it.char_count() <= 1_000, "Keep the note to 1,000 characters."
