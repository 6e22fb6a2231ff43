import tuner { Report, Settings, Transfer, Tuner }

// Each consumer is a name, its pages and its minimum.
pub fn with_consumers(
  total: Size,
  consumers: [(Str, Int, Int)],
  settings: Settings = Settings { max_step: 50 },
) -> Tuner {
  var memory = Tuner.new(total, settings)
  for (name, pages, minimum) in consumers { memory.add(name, pages, minimum) }
  memory
}

// Reports that every page is worth the same, in milliseconds.
pub fn report_worth(edit memory: Tuner, name: Str, worth: Int) {
  memory.report(name, Report { probe: 10, saved: worth * 10ms, lost: worth * 10ms })
}

pub fn describe(transfers: [Transfer]) -> Text {
  transfers
    .map(transfer => "{transfer.pages} {transfer.donor else "unassigned"}>{transfer.receiver}")
    .join(", ")
}

// Plays one interval in which each consumer reports a flat worth, and describes what's proposed.
pub fn interval(edit memory: Tuner, worths: [(Str, Int)]) -> Text {
  for (name, worth) in worths { report_worth(edit memory, name, worth) }
  describe(memory.propose())
}

pub fn confirm_all(edit memory: Tuner) {
  for transfer in memory.open_transfers() { _ = memory.confirm(transfer.id, transfer.pages) }
}
