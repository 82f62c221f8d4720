// Where a file stands, as the register filters by it.
pub table Status | label: Str {
  on_desk        | "On a desk"
  in_transit     | "In transit"
  left_behind    | "Left behind"
  closed         | "Closed"
}
