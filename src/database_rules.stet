// The rules across rows that the database checks today, at each commit. Each is a step of the
// migrations in database.stet, so never edit one. To replace one, move it there as it is, and add
// steps for the new rule and for dropping the old.
//
// The tables' own constraints add these:
// - `one_check_a_date` and `at_least_one_night`, on a check.
// - `flagged_at_trigger` and `needs_treatment_at_trigger`, which tie a site's flags to its counts.
// - A treatment's `protected_until` is its date plus its days.
// - `admin_has_no_stored_token`.
import server/db_rules

// ## Nights

// These two only read a check's neighbors. `always` would read the trap's whole history.
pub const new_check_fits_its_neighbors = db_rules.on_insert(
  "new_check_fits_its_neighbors",
  "trap_check",
  """
    new.checked_on - new.nights = coalesce(
      (select max(earlier.checked_on) from trap_check earlier
        where earlier.trap_id = new.trap_id and earlier.checked_on < new.checked_on),
      (select trap.set_on from trap where trap.id = new.trap_id))
    and new.checked_on = coalesce(
      (select later.checked_on - later.nights from trap_check later
        where later.trap_id = new.trap_id and later.checked_on > new.checked_on
        order by later.checked_on limit 1),
      new.checked_on)
    """,
)

pub const changed_check_follows_previous = db_rules.on_update(
  "changed_check_follows_previous",
  "trap_check",
  """
    new.trap_id = old.trap_id and new.checked_on = old.checked_on
    and new.checked_on - new.nights = coalesce(
      (select max(earlier.checked_on) from trap_check earlier
        where earlier.trap_id = new.trap_id and earlier.checked_on < new.checked_on),
      (select trap.set_on from trap where trap.id = new.trap_id))
    """,
)

// A check's nights can also go wrong with no write to its own row: the check before it is deleted,
// or the date that its trap was set is moved.
pub const deleted_check_leaves_no_gap = db_rules.on_delete(
  "deleted_check_leaves_no_gap",
  "trap_check",
  """
    coalesce(
      (select later.checked_on - later.nights from trap_check later
        where later.trap_id = old.trap_id and later.checked_on >= old.checked_on
        order by later.checked_on limit 1)
      = coalesce(
        (select max(earlier.checked_on) from trap_check earlier
          where earlier.trap_id = old.trap_id and earlier.checked_on < old.checked_on),
        (select trap.set_on from trap where trap.id = old.trap_id)),
      true)
    """,
)

pub const first_check_counts_from_set_on = db_rules.always(
  "first_check_counts_from_set_on",
  "trap",
  """
    set_on = coalesce(
      (select earliest.checked_on - earliest.nights from trap_check earliest
        where earliest.trap_id = trap.id order by earliest.checked_on limit 1),
      set_on)
    """,
)

// ## Latest counts
// These keep latest_count right, through any write to it or to the counts. Again, `always` would
// read the trap's whole history.

pub const new_count_is_latest_or_outdated = db_rules.on_insert(
  "new_count_is_latest_or_outdated",
  "species_count",
  """
    exists (
      select 1 from trap_check join latest_count on latest_count.trap_id = trap_check.trap_id
      where trap_check.id = new.check_id and latest_count.species_id = new.species_id
        and latest_count.checked_on >= trap_check.checked_on)
    """,
)

pub const count_is_final = db_rules.on_update("count_is_final", "species_count", "false")

pub const count_goes_with_its_check = db_rules.on_delete(
  "count_goes_with_its_check",
  "species_count",
  "not exists (select 1 from trap_check where trap_check.id = old.check_id)",
)

pub const new_latest_count_is_latest = db_rules.on_insert(
  "new_latest_count_is_latest",
  "latest_count",
  """
    (new.checked_on, new.count) = (
      select trap_check.checked_on, species_count.count
      from trap_check join species_count on species_count.check_id = trap_check.id
      where trap_check.trap_id = new.trap_id and species_count.species_id = new.species_id
      order by trap_check.checked_on desc limit 1)
    """,
)

pub const changed_latest_count_is_latest = db_rules.on_update(
  "changed_latest_count_is_latest",
  "latest_count",
  """
    new.trap_id = old.trap_id and new.species_id = old.species_id
    and (new.checked_on, new.count) = (
      select trap_check.checked_on, species_count.count
      from trap_check join species_count on species_count.check_id = trap_check.id
      where trap_check.trap_id = new.trap_id and species_count.species_id = new.species_id
      order by trap_check.checked_on desc limit 1)
    """,
)

pub const deleted_latest_count_is_replaced = db_rules.on_delete(
  "deleted_latest_count_is_replaced",
  "latest_count",
  """
    exists (
      select 1 from latest_count
      where latest_count.trap_id = old.trap_id and latest_count.species_id = old.species_id)
    or not exists (
      select 1 from trap_check join species_count on species_count.check_id = trap_check.id
      where trap_check.trap_id = old.trap_id and species_count.species_id = old.species_id)
    """,
)

// ## Flags
// Together, these refuse a change that's saved without the flags that it moves. Each covers both
// flags, since checking four rules is slower.

pub const site_counts_over_and_untreated = db_rules.always(
  "site_counts_over_and_untreated",
  "site",
  """
    (traps_over, traps_untreated) = (
      select count(*) filter (where trap.is_over_threshold),
        count(*) filter (where trap.has_untreated_alarm)
      from trap where trap.site_id = site.id and not trap.is_retired)
    """,
)

// If `=` tied the two species, a treatment would check the site's traps again for each that it
// lists. With `in`, it checks them once, and Postgres uses the same index.
pub const trap_follows_counts_and_treatments = db_rules.always(
  "trap_follows_counts_and_treatments",
  "trap",
  """
    (is_over_threshold, has_untreated_alarm) = (
      select count(*) > 0, count(*) filter (where latest_count.checked_on > coalesce(
        (select max(treated.protected_until) from treated_species treated
          where treated.site_id = trap.site_id
            and treated.species_id in (latest_count.species_id)),
        '-infinity')) > 0
      from trap_check
      join latest_count
        on latest_count.trap_id = trap.id and latest_count.checked_on = trap_check.checked_on
      join species on species.id = latest_count.species_id
      where trap_check.trap_id = trap.id
        and latest_count.count > species.threshold * trap_check.nights)
    """,
)
