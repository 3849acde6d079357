// Compares the server with a plain model, which keeps only what was entered and works everything
// else out again from the spec's words.
import keys
import server/scenarios
import ./helpers { manager, new_site, new_species, new_trap, standing, test_keys, with_server }

with scenarios, Keys, keys.KeyChecks = test_keys()

// These are small, so that dates collide and catches often equal a threshold.
type TrapIndex = Int where 0 <= it <= 2
type SpeciesIndex = Int where 0 <= it <= 1
type Day = Int where 1 <= it <= 7  // of February. The traps were set on the 1st.
type Few = Int where 0 <= it <= 5
type Level = Int where 1 <= it <= 3

data Entry { trap: TrapIndex, day: Day, counts: [Few?; 2] }

// Most steps should be checks, so each has one, and may change a setting afterward.
type Setting = threshold_in_halves(SpeciesIndex, Few) | trigger_level(Level) | retire(TrapIndex)
data Step { entry: Entry, setting: Setting? }
type Steps = List<Step> where it.size <= 12

type Model {
  entries: List<Entry> = [],
  halves: [Int; 2] = [2, 1],
  trigger_level: Int = 2,
  retired: List<Int> = [],
}

fn Model.days_of(self, trap: Int) -> List<Int> {
  @entries.filter(entry => entry.trap == trap).map(entry => Int(entry.day))
}

fn Model.accepts(self, entry: Entry) -> Bool {
  entry.day > 1 and not @days_of(entry.trap).has(entry.day) and not @retired.has(entry.trap)
}

fn Model.nights(self, entry: Entry) -> Int {
  entry.day - (@days_of(entry.trap).filter(day => day < entry.day).max() else 1)
}

fn Model.traps_over(self) -> Int {
  @entries.count(entry => {
    is_latest = @days_of(entry.trap).all(day => day <= entry.day)
    is_over = [0, 1].any(species => {
      entry.counts[species] is some(count)
        and F64(count) / F64(@nights(entry)) > F64(@halves[species]) / 2.0
    })

    is_latest and is_over and not @retired.has(entry.trap)
  })
}

fn Model.expect_flag(self, site_id: Int) {
  expect standing(site_id) == (@traps_over(), @traps_over() >= @trigger_level)
}

test "nights and flags agree with a plain model" (steps: Steps) {
  set_time_limit(5m)
  with_server(() => {
    (species, site_id) =
      ([new_species("Moth", "1"), new_species("Fly", "0.5")], new_site("North", 2))
    traps = [new_trap(site_id, "A"), new_trap(site_id, "B"), new_trap(site_id, "C")]
    var model = Model {}
    for step in steps {
      entry = step.entry
      counts = [0, 1].filter_map(i => entry.counts[i].map(count => (species[i], Int(count))))
      status = traps[entry.trap].check("2027-02-0{entry.day}", counts).status()
      expect status == if model.accepts(entry) { 201 } else { 409 }
      if status == 201 { model.entries.push(entry) }
      model.expect_flag(site_id)

      match step.setting else continue {
        :threshold_in_halves(i, halves) => {
          _ = manager().patch("/species/{species[i]}", "\{\"threshold\":{F64(halves) / 2.0}}")
          model.halves[i] = halves
        }
        :trigger_level(level) => {
          _ = manager().patch("/sites/{site_id}", "\{\"trigger_level\":{level}}")
          model.trigger_level = level
        }
        :retire(i) => {
          _ = manager().post("{traps[i].path()}/retire", "")
          model.retired.push(i)
        }
      }

      model.expect_flag(site_id)
    }

    for entry in model.entries {
      day = "2027-02-0{entry.day}"
      found = manager().get("/checks?trap_id={traps[entry.trap].id}&from={day}&to={day}")
      expect found.int_at("items.size") == 1
        and found.int_at("items.0.nights") == model.nights(entry)
    }
  })
}
