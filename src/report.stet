// The text of an archive's report.
import system

pub table Status | label: Str {
  whole          | "whole"
  cut_short      | "cut short"
  damaged        | "damaged"
  failed         | "failed"
  skipped        | "skipped"
}

pub fn line(name: Str, status: Status) -> Text {
  claim result.find('\n') == result.size - 1

  "{shown(name)}: {status.label}\n"
}

pub fn totals(statuses: [Status]) -> Text {
  claim result
    == "whole {statuses.count(status => status == :whole)}, ".bytes
      + "cut short {statuses.count(status => status == :cut_short)}, "
      + "damaged {statuses.count(status => status == :damaged)}, "
      + "failed {statuses.count(status => status == :failed)}, "
      + "skipped {statuses.count(status => status == :skipped)}\n"

  counts = Status.all.map(status => "{status.label} {statuses.count(other => other == status)}")
  counts.join(", ") + "\n"
}

// Puts a name from a listing on one line. Backslashes are escaped too, so that a name can't pass
// for another one's escapes.
pub fn shown(name: Str) -> Text {
  claim not result.has('\n')

  var text = ""
  for char in name.chars {
    if char == '\\' {
      text.add(`\\`)
    } else if char.is_unsafe_to_print() {
      for byte in system.raw_name_bytes("{char}") { text.add("\\x{byte.hex(2)}") }
    } else {
      text.push_char(char)
    }
  }

  text
}
