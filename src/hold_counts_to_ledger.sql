-- This is a migration, so never edit it.
--
-- A transaction can only commit if each pile's count has changed by just what its new records say.
-- The differences are kept in a setting that ends with the transaction. So a check reads no rows,
-- and can't conflict with another write or slow down as the ledger grows, as a db_rules sum would.
--
-- A refusal means a bug, so it's a plain exception, which gets 500. A check_violation gets 400.

create function ledger_gaps() returns jsonb language sql as $$
  select coalesce(nullif(current_setting('ledger.gaps', true), ''), '{}')::jsonb
$$;

-- A pile's gap is the change in its count, less the change that has been recorded.
create function widen_gap(school bigint, class bigint, edition bigint, wear wear, copies bigint)
returns void language plpgsql as $$
declare
  pile text := row(school, class, edition, wear)::text;
  gaps jsonb := ledger_gaps();
  gap bigint := coalesce((gaps ->> pile)::bigint, 0) + copies;
begin
  if school is null then return; end if;  -- There's no such row, or it's outside the district.
  gaps := case when gap = 0 then gaps - pile else gaps || jsonb_build_object(pile, gap) end;
  perform set_config('ledger.gaps', gaps::text, true);
end $$;

create function count_change() returns trigger language plpgsql as $$
begin
  case tg_table_name
  when 'shelf' then
    perform widen_gap(old.school_id, null, old.edition_id, old.wear, -old.copies);
    perform widen_gap(new.school_id, null, new.edition_id, new.wear, new.copies);
  when 'loan' then
    perform widen_gap(old.school_id, old.class_id, old.edition_id, old.wear, -old.copies);
    perform widen_gap(new.school_id, new.class_id, new.edition_id, new.wear, new.copies);
  when 'movement' then
    perform widen_gap(
      new.from_school_id, new.from_class_id, new.edition_id, new.from_wear, new.copies);
    perform widen_gap(new.to_school_id, new.to_class_id, new.edition_id, new.to_wear, -new.copies);
  end case;
  return null;
end $$;

create function refuse_gaps() returns trigger language plpgsql as $$
begin
  if ledger_gaps() <> '{}' then
    raise 'these counts disagree with the ledger: %', ledger_gaps();
  end if;
  return null;
end $$;

create function refuse_erasure() returns trigger language plpgsql as $$
begin
  raise 'nothing is erased, so put a mistake right by adding a record';
end $$;

-- Triggers fire in order of name, so a row is counted first even if its check isn't deferred.
create trigger count_change after insert or update or delete on shelf
  for each row execute function count_change();
create trigger count_change after insert or update or delete on loan
  for each row execute function count_change();
create trigger count_change after insert on movement
  for each row execute function count_change();

create constraint trigger refuse_gaps after insert or update or delete on shelf
  initially deferred for each row execute function refuse_gaps();
create constraint trigger refuse_gaps after insert or update or delete on loan
  initially deferred for each row execute function refuse_gaps();
create constraint trigger refuse_gaps after insert on movement
  initially deferred for each row execute function refuse_gaps();

-- These are the writes that the triggers above don't count.
create trigger refuse_erasure before truncate on shelf execute function refuse_erasure();
create trigger refuse_erasure before truncate on loan execute function refuse_erasure();
create trigger refuse_erasure before update or delete or truncate on movement
  execute function refuse_erasure();

-- The triggers keep the counts right if they're right now. Adding them has locked out other writes.
do $$
declare
  wrong text := (
    select row(school_id, class_id, edition_id, wear)::text from (
      select school_id, class_id, edition_id, wear, copies from loan
      union all select school_id, null, edition_id, wear, copies from shelf
      union all select from_school_id, from_class_id, edition_id, from_wear, copies from movement
      union all select to_school_id, to_class_id, edition_id, to_wear, -copies from movement
    ) counted
    where school_id is not null
    group by school_id, class_id, edition_id, wear having sum(copies) <> 0 limit 1);
begin
  if wrong is not null then
    raise 'the count of (school, class, edition, wear) % disagrees with the ledger', wrong;
  end if;
end $$
