// The parts of Australia whose clocks differ.

pub table Region | label: Str                   | zone_name: Str {
  sydney         | "NSW, Victoria and Tasmania" | "Australia/Sydney"
  brisbane       | "Queensland"                 | "Australia/Brisbane"
  adelaide       | "South Australia"            | "Australia/Adelaide"
  darwin         | "Northern Territory"         | "Australia/Darwin"
  perth          | "Western Australia"          | "Australia/Perth"
}
