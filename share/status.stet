// Where a file stands, as the register filters by it. A clerk can recover one that was left.
pub table Status  | label: Str        | is_on_desk: Bool | is_in_transit: Bool {
  on_desk         | "On a desk"       | true             | false
  in_transit      | "In transit"      | false            | true
  left_behind     | "Left behind"     | true             | false
  left_in_transit | "Left in transit" | false            | true
  closed          | "Closed"          | false            | false
}
