// The tables, as the migrations that make them, oldest first. `stet test` checks every statement in
// the program against them.
//
// The rules that are in force are in database_rules.stet. Any that's written out here with
// `db_rules` has been dropped by a later step.
import server/db
import server/db_group
import server/db_rules
import server/idempotency_sql
import ./database_rules

pub type Migrations {}

// At startup the server runs any of these that it hasn't run before. To change a table, add a list
// of steps at the end, and never edit one that has run. For a rule that spans rows, such as a
// total, add a step from server/db_rules (`stet doc SQL-RULES.checked`).
pub Migrations is db.Schema {
  steps = first_steps + admin_token_steps + latest_count_steps + treatment_steps + name_key_steps
}

const first_steps: List<db.Step> = [
  // Another app has another id, so neither starts on the other's database. Only change it if you
  // copy this project to begin a new app.
  db.app_id("2a4792d710f70269"),
  idempotency_sql.create_table,
  db.step(
    "create_account",
    """
      create table account (
        id bigserial primary key,
        name text not null,
        role text not null,
        token_hash bytea unique);
      insert into account (name, role) values ('admin', 'manager')
      """,
  ),
  db.step(
    "create_species",
    """
      create table species (
        id bigserial primary key,
        name text not null,
        name_key text not null unique,
        threshold numeric(10, 3) not null check (threshold >= 0))
      """,
  ),
  db.step(
    "create_site",
    """
      create table site (
        id bigserial primary key,
        name text not null,
        trigger_level integer not null check (trigger_level >= 1));
      create table assignment (
        site_id bigint not null references site,
        account_id bigint not null references account,
        primary key (site_id, account_id));
      create index assignment_by_account on assignment (account_id, site_id)
      """,
  ),
  db_group.create_table,
  db.step(
    "create_trap",
    """
      create table trap (
        id bigserial primary key,
        site_id bigint not null references site,
        label text not null,
        set_on date not null,
        is_over_threshold boolean not null,
        is_retired boolean not null,
        unique (site_id, id));
      alter table site
        add traps_over integer not null default 0,
        add is_flagged boolean not null default false,
        add constraint flagged_at_trigger check (is_flagged = (traps_over >= trigger_level))
      """,
  ),
  // site_counts_over_and_untreated has taken this one's place.
  db_rules.always(
    "site_counts_its_traps",
    "site",
    """
      traps_over = (
        select count(*) from trap
        where trap.site_id = site.id and trap.is_over_threshold and not trap.is_retired)
      """,
  ),
  db.step(
    "create_trap_check",
    """
      create table trap_check (
        id bigserial primary key,
        site_id bigint not null,
        trap_id bigint not null,
        checked_on date not null,
        nights integer not null constraint at_least_one_night check (nights >= 1),
        lure_replaced boolean not null,
        recorded_by bigint not null references account,
        foreign key (site_id, trap_id) references trap (site_id, id),
        constraint one_check_a_date unique (trap_id, checked_on));
      create table species_count (
        check_id bigint not null references trap_check,
        species_id bigint not null references species,
        count integer not null check (count >= 0),
        primary key (check_id, species_id))
      """,
  ),
  // trap_follows_counts_and_treatments has taken this one's place.
  db_rules.always(
    "trap_follows_its_latest_check",
    "trap",
    """
      is_over_threshold = exists (
        select 1 from trap_check
        join species_count on species_count.check_id = trap_check.id
        join species on species.id = species_count.species_id
        where trap_check.trap_id = trap.id
          and trap_check.checked_on = (
            select max(latest.checked_on) from trap_check latest where latest.trap_id = trap.id)
          and species_count.count > species.threshold * trap_check.nights)
      """,
  ),
  database_rules.new_check_fits_its_neighbors,
  database_rules.changed_check_follows_previous,
  db.step(
    "index_searches",
    """
      create index check_by_date on trap_check (checked_on, id);
      create index check_by_site on trap_check (site_id, checked_on, id);
      create index count_by_species on species_count (species_id, check_id)
      """,
  ),
  database_rules.deleted_check_leaves_no_gap,
  database_rules.first_check_counts_from_set_on,
]

const admin_token_steps: List<db.Step> = [
  // The admin's token is a setting, and changing that wouldn't end a stored one.
  db.step(
    "admin_has_no_stored_token",
    """
      update account set token_hash = null where id = 1;
      alter table account
        add constraint admin_has_no_stored_token check (id <> 1 or token_hash is null)
      """,
  ),
]

const latest_count_steps: List<db.Step> = [
  // Each trap's latest count of each species. Finding those afresh would read the trap's whole
  // history at every check. An older build doesn't keep them.
  db.step(
    "create_latest_count",
    """
      create table latest_count (
        trap_id bigint not null,
        species_id bigint not null references species,
        checked_on date not null,
        count integer not null,
        primary key (trap_id, species_id),
        foreign key (trap_id, checked_on) references trap_check (trap_id, checked_on)
          on delete cascade);
      create index latest_by_species on latest_count (species_id)
      """,
  ).block_rollback(),
  // If an older build is still serving, it mustn't move a flag between the repair below and the
  // rule that follows it. That rule's step would then fail at every start.
  db_rules.on_insert("checks_wait_for_upgrade", "trap_check", "false"),
  db_rules.on_update("thresholds_wait_for_upgrade", "species", "false"),
  db_rules.drop("trap_follows_its_latest_check"),
  // A trap that was over threshold still is, so this only has to raise alarms.
  db.step(
    "judge_each_species_by_its_latest_count",
    """
      insert into latest_count (trap_id, species_id, checked_on, count)
      select distinct on (trap_id, species_id) trap_id, species_id, checked_on, count
      from trap_check join species_count on check_id = trap_check.id
      order by trap_id, species_id, checked_on desc;
      analyze latest_count;
      update trap set is_over_threshold = true
      where not is_over_threshold and id in (
        select trap_id from latest_count
        join trap_check using (trap_id, checked_on)
        join species on species.id = species_id
        where count > threshold * nights);
      update site set traps_over = counted.traps, is_flagged = counted.traps >= trigger_level
      from (
        select site_id, count(*) as traps from trap
        where is_over_threshold and not is_retired group by site_id) counted
      where counted.site_id = site.id and counted.traps <> traps_over
      """,
  ),
  // trap_follows_counts_and_treatments has taken this one's place.
  db_rules.always(
    "trap_follows_its_latest_counts",
    "trap",
    """
      is_over_threshold = exists (
        select 1 from trap_check
        join latest_count
          on latest_count.trap_id = trap.id and latest_count.checked_on = trap_check.checked_on
        join species on species.id = latest_count.species_id
        where trap_check.trap_id = trap.id
          and latest_count.count > species.threshold * trap_check.nights)
      """,
  ),
  database_rules.new_count_is_latest_or_outdated,
  database_rules.count_is_final,
  database_rules.count_goes_with_its_check,
  database_rules.new_latest_count_is_latest,
  database_rules.changed_latest_count_is_latest,
  database_rules.deleted_latest_count_is_replaced,
  db_rules.drop("checks_wait_for_upgrade"),
  db_rules.drop("thresholds_wait_for_upgrade"),
]

const treatment_steps: List<db.Step> = [
  // Each species has a copy of its treatment's site and last day, which the foreign key keeps
  // right. So one step of an index finds how long it's protected, however many treatments there
  // have been.
  db.step(
    "create_treatment",
    """
      create table treatment (
        id bigserial primary key,
        site_id bigint not null references site,
        treated_on date not null,
        product text not null,
        days_protected integer not null check (days_protected between 0 and 365),
        protected_until date not null check (protected_until = treated_on + days_protected),
        recorded_by bigint not null references account,
        unique (id, site_id, protected_until));
      create index treatment_by_site on treatment (site_id, treated_on, id);
      create table treated_species (
        treatment_id bigint not null,
        species_id bigint not null references species,
        site_id bigint not null,
        protected_until date not null,
        primary key (treatment_id, species_id),
        foreign key (treatment_id, site_id, protected_until)
          references treatment (id, site_id, protected_until) on delete cascade);
      create index protection_by_site on treated_species (site_id, species_id, protected_until)
      """,
  ),
  // Nothing has been treated yet, so every alarm is untreated. The two constraints keep it that
  // way until the rules are in place, even if an older build is still serving.
  db.step(
    "count_untreated_traps",
    """
      alter table trap
        add has_untreated_alarm boolean not null default false,
        add constraint traps_wait_for_upgrade
          check (has_untreated_alarm = is_over_threshold) not valid;
      update trap set has_untreated_alarm = true where is_over_threshold;
      alter table site
        add traps_untreated integer not null default 0,
        add needs_treatment boolean not null default false;
      update site set traps_untreated = traps_over, needs_treatment = is_flagged
      where traps_over > 0;
      alter table site
        add constraint needs_treatment_at_trigger
          check (needs_treatment = (traps_untreated >= trigger_level)),
        add constraint sites_wait_for_upgrade check (traps_untreated = traps_over)
      """,
  ).block_rollback(),
  database_rules.site_counts_over_and_untreated,
  database_rules.trap_follows_counts_and_treatments,
  db_rules.drop("site_counts_its_traps"),
  db_rules.drop("trap_follows_its_latest_counts"),
  db.step(
    "stop_waiting_for_upgrade",
    """
      alter table trap drop constraint traps_wait_for_upgrade;
      alter table site drop constraint sites_wait_for_upgrade
      """,
  ),
]

const name_key_steps: List<db.Step> = [
  // An older build's name_key keeps invisible characters, and each kind of space. Those keys
  // can't be replaced, since two might then be the same.
  db.step(
    "mark_old_name_keys",
    "alter table species add has_old_key boolean not null default true",
  ),
]
