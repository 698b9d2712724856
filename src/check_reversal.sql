-- This is a migration, so never edit it.
--
-- A cancellation has to be the exact reverse of a record that isn't one itself. Records never
-- change, so this needs no lock. A step from db_rules would take one, and slow every other record.

create function check_reversal() returns trigger language plpgsql as $$
begin
  if not exists (
    select from movement undone
    where undone.id = new.cancels_id and undone.kind <> 'cancelled'
      and undone.edition_id = new.edition_id and undone.copies = new.copies
      and (undone.from_school_id, undone.from_class_id, undone.from_wear)
        is not distinct from (new.to_school_id, new.to_class_id, new.to_wear)
      and (undone.to_school_id, undone.to_class_id, undone.to_wear)
        is not distinct from (new.from_school_id, new.from_class_id, new.from_wear))
  then
    raise 'record % is not the reverse of record %', new.id, new.cancels_id;
  end if;
  return null;
end $$;

create trigger check_reversal after insert on movement
  for each row when (new.cancels_id is not null) execute function check_reversal()
