// The log is in order of time, which is a claim on `Logbook`. This says what time each entry bears.
part of rules

// A file's arrival is logged at the end of this second, as its job's is. All else is logged at the
// start, when it's decided.
pub spec fn dates_entries(before: Plant, after: Plant) -> Bool {
  every entry in after.logbook.entries {
    before.logbook.entries.has(entry)
      or entry.at
        == (if entry.event is :answered_operator(_, _) { before.now + 1 } else { before.now })
  }
}
