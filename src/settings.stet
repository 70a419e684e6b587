// A store's settings, and the options by which `init` and `set` take them. The comments on the
// fields are what --help prints.
import cli

pub type Positive = Int where it >= 1, "has to be at least 1"

// These are chosen when a store is made, and `set` changes them.
pub data Settings {
  max_runs: Positive = 4,        // the most runs that one series may occupy
  reserve_days: Positive = 180,  // reserve room for this many days at a series' recent pace
  idle_days: Positive = 30,      // a series is idle after this many days without a reading
}

pub Settings is cli.Cli

// A setting that's left out keeps its value.
pub data SettingChanges {
  max_runs: Positive?,      // the most runs that one series may occupy; any with more are moved
  reserve_days: Positive?,  // reserve room for this many days at a series' recent pace
  idle_days: Positive?,     // a series is idle after this many days without a reading
}
  where max_runs is not none or reserve_days is not none or idle_days is not none,
    "give at least one of --max-runs, --reserve-days and --idle-days"

pub SettingChanges is cli.Cli

pub fn Settings.changed_by(self, changes: SettingChanges) -> Settings {
  claim result.max_runs == (changes.max_runs else @max_runs)
  claim result.reserve_days == (changes.reserve_days else @reserve_days)
  claim result.idle_days == (changes.idle_days else @idle_days)

  Settings {
    max_runs: changes.max_runs else @max_runs,
    reserve_days: changes.reserve_days else @reserve_days,
    idle_days: changes.idle_days else @idle_days,
  }
}
