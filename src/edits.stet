// What the lines of a merge ask for. They may come in any order of time, and may repeat each other.
import ./parsing { LineError, parse_line }
import ./readings { Reading, rise }

// The value that a series should have at some time, or none if it should have no reading then.
pub data Edit { value: F64?, line_number: Int }

// `now` is in order, and has exactly the readings that the edits give and those of `was` that they
// don't mention.
pub spec fn is_merged(was: [Reading], edits: Map<Moment, Edit>, now: [Reading]) -> Bool {
  rise(now) and every reading: Reading {
    now.has(reading)
      == if edits.get(reading.time) is some(asked) {
        asked.value == reading.value
      } else {
        was.has(reading)
      }
  }
}

pub type Edits {
  pub readonly may_replace: Bool,
  pub readonly by_series: Map<Text, Map<Moment, Edit>> = Map(),
  pub readonly line_count: Int = 0,  // This counts repeated lines, but not blank ones.
}
  claim @may_replace or every _, by_time in @by_series {
    every _, asked in by_time { asked.value is not none }
  }

pub fn Edits.new(may_replace: Bool) -> Edits { Edits { may_replace } }

pub fn Edits.add_line(edit self, line: [u8], line_number: Int, now: Moment) {
  // Only its newline shows that a line is whole. A `-` may be all that's left of a negative value.
  claim line.last() == '\n' or identical(self, old self)
  claim @may_replace == old @may_replace

  // A withdrawal is never refused for being in the future.
  claim if fails LineError.in_future {
    any parse_line(_) returned found {
      found is some(parsed) and not (@may_replace and parsed.value_text == "-")
    }
  }

  parsed = parse_line(line) else return
  is_withdrawal = @may_replace and parsed.value_text == "-"
  value = if is_withdrawal { none } else { some(parsed.reading(now).value) }
  edit by_time = @by_series.get_or_insert(parsed.name, Map())
  first = by_time.get_or_insert(parsed.time, Edit { value, line_number })
  if first.value != value { fail LineError.conflict }
  @line_count += 1
}
