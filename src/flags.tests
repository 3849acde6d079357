fn trap(is_over_threshold: Bool, is_retired: Bool = false) -> Trap {
  Trap { label: "A", set_on: Date { year: 2027, month: 2, day: 1 }, is_over_threshold, is_retired }
}

fn is_flagged_with(trigger_level: TriggerLevel, traps: [Trap]) -> Bool {
  var group = unloaded()
  keep_rules(edit group, changed => {
    changed.site.trigger_level = trigger_level
    for added in traps { maps.add(edit changed.traps, added) }
  })

  group.site.is_flagged
}

test "a site is flagged from the trap that reaches its trigger level" {
  expect not is_flagged_with(1, [])
  expect not is_flagged_with(2, [trap(true), trap(false)])
  expect is_flagged_with(2, [trap(true), trap(false), trap(true)])
  expect is_flagged_with(2, [trap(true), trap(true), trap(true)])
  expect not is_flagged_with(2, [trap(true), trap(true, is_retired: true)])
}
