// A site with its traps, and the rules that any change to them keeps. A site has two flags: whether
// it's flagged, and whether it needs treatment.
//
// A change is a closure that edits a `SiteWithTraps`. From the inside out:
// - `keep_rules` runs it and works out the flags. It has only plain values, so it can be proved.
// - `save_change` loads a site, calls `keep_rules`, and saves the result.
// - `update` is what a manager's route calls. A trap's correction calls `update_with_dates`.
import error
import maps
import sql { Row }
import time { Date }
import server/db { Tx }
import server/db_group
import ./access { AtSite, Manager }
import ./names

// A change loads all of a site's traps, so this includes the retired ones.
pub const max_traps = 2_000

// With a level of 0, a site would be flagged before it had caught anything.
pub type TriggerLevel = Int where 1 <= it <= max_traps

pub data Site is Row {
  name: Text,
  trigger_level: TriggerLevel,
  traps_over: Int,
  is_flagged: Bool,
  traps_untreated: Int,
  needs_treatment: Bool,
}

pub data Trap is Row {
  label: Text,
  set_on: Date,
  is_over_threshold: Bool = false,    // for any species, at the latest check that lists it
  has_untreated_alarm: Bool = false,  // for one of those species
  is_retired: Bool = false,
}

fn Trap.counts_toward_flag(self) -> Bool { @is_over_threshold and not @is_retired }

fn Trap.counts_toward_treatment(self) -> Bool { @has_untreated_alarm and not @is_retired }

pub data SiteWithTraps { site: Site, traps: Map<Int, Trap> }

// ## The rules
// They're written apart from the code that sets the flags, so that a slip there is noticed.

fn SiteWithTraps.has_right_flags(self) -> Bool {
  over = maps.count(@traps, trap => trap.is_over_threshold and not trap.is_retired)
  untreated = maps.count(@traps, trap => trap.has_untreated_alarm and not trap.is_retired)
  @site.traps_over == over
    and @site.is_flagged == (over >= @site.trigger_level)
    and @site.traps_untreated == untreated
    and @site.needs_treatment == (untreated >= @site.trigger_level)
}

spec fn SiteWithTraps.is_same_but_for_flags(self, other: SiteWithTraps) -> Bool {
  identical(@traps, other.traps)
    and @site == Site {
      ..other.site,
      traps_over: @site.traps_over,
      is_flagged: @site.is_flagged,
      traps_untreated: @site.traps_untreated,
      needs_treatment: @site.needs_treatment,
    }
}

spec fn SiteWithTraps.had_label(self, id: Int, label: Text) -> Bool {
  @traps.get(id) is some(trap) and not trap.is_retired and trap.label == label
}

// Whether any two traps in use that have the same label both had theirs before.
spec fn SiteWithTraps.has_no_new_clash(self, before: SiteWithTraps) -> Bool {
  every id, trap in @traps {
    every other_id, other in @traps {
      id == other_id
        or trap.is_retired
        or other.is_retired
        or not names.are_same(trap.label, other.label)
        or (before.had_label(id, trap.label) and before.had_label(other_id, other.label))
    }
  }
}

// ## Making a change

// A claim can't name a closure's call, but it can name this one, and see the group as it left it.
fn apply(
  edit group: SiteWithTraps,
  change: pure fn(edit SiteWithTraps) fails error.Error,
) -> ProofOnly<SiteWithTraps> {
  change(edit group)
  proof_only(group)
}

// Makes the change, and then works out the site's flags. These claims are proved for each closure
// that the program passes, so a new route can't break them unnoticed.
pub fn keep_rules(
  edit group: SiteWithTraps,
  change: pure fn(edit SiteWithTraps) fails error.Error,
) {
  // A site is flagged exactly when the number of its traps over threshold reaches its trigger
  // level, and needs treatment exactly when the number with an untreated alarm does.
  claim if succeeds { group.has_right_flags() }

  // A site is never flagged unless one of its traps in use is over threshold.
  claim if succeeds and group.site.is_flagged {
    any _, trap in group.traps { trap.is_over_threshold and not trap.is_retired }
  }

  // Nor is a site said to need treatment when every alarm at its traps in use has been treated.
  claim if succeeds and group.site.needs_treatment {
    any _, trap in group.traps { trap.has_untreated_alarm and not trap.is_retired }
  }

  // Only the counts and the flags differ from what the change left. So the flags are made to fit
  // the traps and the trigger level, and never the other way round.
  claim if succeeds {
    last apply(_, _) returned changed and group.is_same_but_for_flags(changed)
  }

  // It's the caller's change, made once, and it's refused only if the caller refuses it.
  claim before apply(given, _) { identical(given, old group) and apply never called }
  claim fails == apply failed _

  // No change gives two traps in use one label, even where an older build left two that clash.
  claim if succeeds { group.has_no_new_clash(old group) }

  // No change loses a trap, or brings one back.
  claim every id: Int {
    if succeeds and (old group).traps.get(id) is some(was) {
      group.traps.get(id) is some(now) and (now.is_retired or not was.is_retired)
    }
  }

  _ = apply(edit group, change)
  group.site.traps_over = Int(maps.count(group.traps, trap => trap.counts_toward_flag()))
  group.site.is_flagged = group.site.traps_over >= group.site.trigger_level
  group.site.traps_untreated = Int(maps.count(group.traps, trap => trap.counts_toward_treatment()))
  group.site.needs_treatment = group.site.traps_untreated >= group.site.trigger_level
}

// ## Saving a change

fn SiteWithTraps.tables(edit self, edit tables: db_group.Tables) {
  tables.required_row("site (id)", edit @site)
  tables.rows("trap (site_id, id)", edit @traps)
}

// db_group loads the stored rows over this.
fn unloaded() -> SiteWithTraps {
  site = Site {
    name: "",
    trigger_level: 1,
    traps_over: 0,
    is_flagged: false,
    traps_untreated: 0,
    needs_treatment: false,
  }

  SiteWithTraps { site, traps: Map() }
}

// Loads the site, has `keep_rules` change it, and saves it. Returns it as it's now stored, or fails
// with 404 if there's no such site. A technician has an `AtSite` too, so package.stet lets only
// alarms.stet call this.
pub fn save_change(
  at: AtSite,
  edit tx: Tx,
  change: pure fn(edit SiteWithTraps) fails error.Error,
) -> SiteWithTraps {
  key = db_group.key(["{at.site_id}"])
  (_, saved) = db_group.update(
    edit tx,
    key,
    unloaded(),
    SiteWithTraps.tables,
    SiteWithTraps.has_right_flags,
    group => keep_rules(edit group, change),
  )
  saved
}

// ## A manager's changes

// Like `save_change`, for a change that moves no trap's date.
pub fn update(
  _: Manager,
  at: AtSite,
  edit tx: Tx,
  change: pure fn(edit SiteWithTraps) fails error.Error,
) -> SiteWithTraps {
  claim if succeeds { keep_dates returned _ }

  save_change(at, edit tx, group => keep_dates(edit group, change))
}

// This only runs the change, and is here for its claim. That can't be one of `keep_rules`'s, since
// a correction doesn't keep it.
fn keep_dates(edit group: SiteWithTraps, change: pure fn(edit SiteWithTraps) fails error.Error) {
  // The change doesn't move the date that any trap's first check counts from.
  claim every id: Int {
    if succeeds and (old group).traps.get(id) is some(was) {
      group.traps.get(id) is some(now) and now.set_on == was.set_on
    }
  }

  change(edit group)
}

// Like `update`, but the change may move the date that a trap was set, so `checks.recount_first`
// has to follow. main.stet lets only a trap's correction call this.
pub fn update_with_dates(
  _: Manager,
  at: AtSite,
  edit tx: Tx,
  change: pure fn(edit SiteWithTraps) fails error.Error,
) -> SiteWithTraps {
  save_change(at, edit tx, change)
}
