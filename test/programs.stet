// What the programs in this folder share. They aren't tests, so they can't import helpers.tests.
import json
import ratio_alarm { Checkpoint, Monitor }

pub data Failed { what: Text }

// Saves a monitor as JSON, and restores it.
pub fn restarted(monitor: Monitor) -> Monitor {
  Monitor.restore(monitor.plan, json.decode<Checkpoint>(json.encode(monitor.checkpoint())))
}
