// The tables, and the accounts that are kept beside them.
import server/db
import server/db_rules
import server/idempotency_sql
import server/jobs_sql
import server/members
import server/members_sql
import server/session_sql

// A session lasts for one long shift.
pub const accounts = members_sql.Accounts { options: members.Options { lifetime: 12h } }

pub type Migrations {}

// At startup the server runs any of these that it hasn't run before. To change a table, add a step
// at the end, and never edit one that has run.
pub Migrations is db.Schema {
  steps = [
    db.app_id("a425ffa4815bba17"),
    idempotency_sql.create_table,
    jobs_sql.create_calls_table,
    members_sql.create_table,
    members_sql.create_reset_table,
    session_sql.create_table,
    db.step(
      "create_section",
      "create table section (id bigserial primary key, name text not null unique)",
    ),
    // Rules and deliveries know an officer by name, so a name is never changed or used again.
    db.step(
      "create_officer",
      """
        create table officer (
          name text primary key,
          member_id text not null unique references st_member,
          is_active boolean not null default true,
          level bigint not null default 0,
          caveats text[] not null default '\{}',
          roles text[] not null default '\{}',
          chief_of bigint[] not null default '\{}',
          is_communicator boolean not null default false)
        """,
    ),
    // A deleted rule stays, with all of its versions, since deliveries record them.
    db.step(
      "create_rule",
      """
        create table rule (
          id bigserial primary key,
          section_id bigint not null references section,
          version bigint not null default 1,
          deleted_at timestamptz,
          deleted_by text references officer);
        create index rule_by_section on rule (section_id, id) where deleted_at is null;
        create table rule_version (
          rule_id bigint not null references rule,
          version bigint not null,
          name text not null,
          condition text not null,
          readers text[] not null,
          roles text[] not null,
          saved_by text not null references officer,
          saved_at timestamptz not null default now(),
          primary key (rule_id, version))
        """,
    ),
    db_rules.on_update("rule_version_is_final", "rule_version", "false"),
    db.step(
      "create_cable",
      """
        create table batch (
          id bigserial primary key,
          sent_by text not null references officer,
          received_at timestamptz not null default now());
        create table cable (
          id bigserial primary key,
          batch_id bigint not null references batch,
          reference text not null unique,
          originator text not null,
          tags text[] not null,
          precedence bigint not null,
          classification bigint not null,
          caveats text[] not null,
          subject text not null,
          body text not null,
          distributed_at timestamptz);
        create index cable_by_batch on cable (batch_id);
        create index cable_by_time on cable (distributed_at)
        """,
    ),
    // Otherwise a delivery's rule might stop matching its cable.
    db_rules.on_update(
      "envelope_is_final",
      "cable",
      """
        new.originator = old.originator and new.tags = old.tags and new.precedence = old.precedence
          and new.classification = old.classification and new.caveats = old.caveats
        """,
    ),
    // The primary key is why no cable is delivered twice. A delivery that a rule's change removes
    // is only marked as withdrawn, so a later change brings back the same one.
    db.step(
      "create_delivery",
      """
        create table delivery (
          cable_id bigint not null references cable,
          reader text not null references officer,
          rule_id bigint not null,
          version bigint not null,
          delivered_at timestamptz not null default now(),
          withdrawn_at timestamptz,
          primary key (cable_id, reader),
          foreign key (rule_id, version) references rule_version);
        create index delivery_by_reader on delivery (reader, delivered_at, cable_id)
        """,
    ),
    // This row is only there to be locked (see `access.take_turn`).
    db.step(
      "create_turn",
      "create table turn (id bigint primary key); insert into turn values (1)",
    ),
    // A delivery can only be added, brought back or passed on if its reader is active and cleared
    // for the cable, and it records the current version of a rule that names them.
    //
    // Correct code can fail this too, if an officer's grants change after it has read them. So it
    // reports a conflict, and the transaction is run again.
    //
    // It checks a cable's rows together and by index, which adds about a tenth to a save's time.
    // db_rules goes row by row, which more than doubled that.
    db.step(
      "delivery_is_due",
      """
        create function check_deliveries_are_due() returns trigger language plpgsql
        set enable_seqscan = off as $$
        declare
          sent record;
          marked record;
          named record;
        begin
          for sent in
            select cable_id, rule_id, version, array_agg(reader) as readers
            from written where withdrawn_at is null group by cable_id, rule_id, version
          loop
            select classification, caveats into strict marked from cable where id = sent.cable_id;
            select saved.readers, saved.roles into named
            from rule join rule_version saved
              on saved.rule_id = rule.id and saved.version = rule.version
            where rule.id = sent.rule_id and rule.version = sent.version and deleted_at is null;

            if not found or cardinality(sent.readers) <> (
              select count(*) from officer
              where name = any(sent.readers) and is_active
                and level >= marked.classification and caveats @> marked.caveats
                and (roles && named.roles or name in (select unnest(named.readers))))
            then
              raise serialization_failure using message = 'a delivery is not due to its reader';
            end if;
          end loop;
          return null;
        end $$;
        create trigger new_delivery_is_due after insert on delivery
          referencing new table as written
          for each statement execute function check_deliveries_are_due();
        create trigger changed_delivery_is_due after update on delivery
          referencing new table as written
          for each statement execute function check_deliveries_are_due()
        """,
    ),
    // Otherwise the same cable could be delivered again, as if it were new.
    db_rules.on_delete("delivery_is_kept", "delivery", "false"),
    // Batches lock this row (see `access.cables_to_add`).
    db.step("add_intake_turn", "insert into turn values (2)").ignorable(),
    // A turn can't be committed if any officer has lost a grant since it began (see
    // access/turns.stet). A revocation only waits from the commit's comparison until that's done.
    db.step(
      "turn_outlasts_no_revocation",
      """
        create table revocation_count (total bigint not null);
        insert into revocation_count values (0);
        create table turn_start (revocations bigint not null);
        insert into turn_start values (0);

        create function count_revocation() returns trigger language plpgsql as $$
        begin
          update revocation_count set total = total + 1;
          return null;
        end $$;
        create trigger revocation_is_counted after update on officer for each row
          when (not (new.is_active >= old.is_active and new.level >= old.level
            and new.caveats @> old.caveats and new.roles @> old.roles
            and new.chief_of @> old.chief_of))
          execute function count_revocation();

        create function check_no_revocation() returns trigger language plpgsql as $$
        begin
          if new.revocations <> (select total from revocation_count for share) then
            raise serialization_failure using message = 'a grant was taken away during the turn';
          end if;
          return null;
        end $$;
        create constraint trigger turn_outlasts_no_revocation after update on turn_start
          initially deferred for each row execute function check_no_revocation()
        """,
    ).ignorable(),
    // An acknowledgement is kept apart from its delivery, and has no foreign key, so that writing
    // one locks no row that a save or distribution could hold.
    //
    // It can only be added for a cable that's in its reader's queue. Correct code can fail that
    // too, if the cable has only just left. So it reports a conflict, as `delivery_is_due` does.
    db.step(
      "create_acknowledgement",
      """
        create table acknowledgement (
          cable_id bigint not null,
          reader text not null,
          acknowledged_at timestamptz not null default now(),
          primary key (cable_id, reader));

        create function check_cables_are_queued() returns trigger language plpgsql
        set enable_seqscan = off as $$
        declare
          seen record;
          marked record;
        begin
          for seen in select cable_id, array_agg(reader) as readers from written group by cable_id
          loop
            select classification, caveats into marked from cable where id = seen.cable_id;
            if cardinality(seen.readers) <> (
              select count(*) from officer
              where is_active and level >= marked.classification and caveats @> marked.caveats
                and name = any(array(
                  select reader from delivery
                  where cable_id = seen.cable_id and withdrawn_at is null
                    and array_position(seen.readers, reader) is not null)))
            then
              raise serialization_failure using message = 'an acknowledged cable is not queued';
            end if;
          end loop;
          return null;
        end $$;
        create trigger acknowledged_cable_is_queued after insert on acknowledgement
          referencing new table as written
          for each statement execute function check_cables_are_queued()
        """,
    ).ignorable(),
    db_rules.on_update("acknowledgement_is_final", "acknowledgement", "false").ignorable(),
    db_rules.on_delete("acknowledgement_is_kept", "acknowledgement", "false").ignorable(),
    // A cable keeps the references that it cites, and no ids. They're looked up when it's opened,
    // so it makes no difference which cable arrived first.
    db.step("add_cable_cites", "alter table cable add column cites text[] not null default '\{}'"),
    db_rules.on_update("citations_are_final", "cable", "new.cites = old.cites").ignorable(),
    // With `fastupdate`, each opening would go through a list of the latest cables' citations.
    db.step(
      "index_cable_by_citation",
      """
        create index concurrently if not exists cable_by_citation on cable using gin (cites)
          with (fastupdate = off)
        """,
    ),
    // Otherwise distribution would sort the whole backlog to find each few cables.
    db.step(
      "index_waiting_cables",
      """
        create index concurrently if not exists cable_waiting on cable (precedence desc, id)
          where distributed_at is null
        """,
    ),
  ]
}
