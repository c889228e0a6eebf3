// Whom a cable has reached, for a batch's progress and for the receipts.
part of access

// Whether `officer` can read `cable`, if they have a delivery of it that isn't withdrawn.
const officer_may_read: Sql = """
  officer.is_active and cable.classification <= officer.level and cable.caveats <@ officer.caveats
  """

// ## A batch's progress

pub data UndeliveredCable is Row { id: Int, batch_id: Int, reference: Text }

// The distributed cables that are in no active officer's `queue`. Only their references are shown.
pub fn undelivered_cables(_: Communicator) -> sql.Rows<UndeliveredCable> {
  // With `not exists` or a join, Postgres may go through every delivery that was ever made.
  """
    select cable.id, cable.batch_id, cable.reference from {Cables.rows()}
    where cable.distributed_at is not null and (
      select delivery.reader from {current_deliveries()}
      where delivery.cable_id = cable.id and (
        select {officer_may_read} from {Officers.rows()} where officer.name = delivery.reader)
      limit 1) is null
    """
}

// ## Receipts

pub data DistributedCable is Row { heading: Heading, distributed_at: Moment }
pub data TracedCable is Row { cable: DistributedCable, is_acknowledged: Bool }

// The same cables as `recent_cables`. One is acknowledged while someone who has acknowledged it is
// active, and has it in their `queue`.
pub fn traced_cables(chief: AnyChief) -> sql.Rows<TracedCable> {
  // This reads a cable's rows together. A join may look up each of a week's deliveries by itself,
  // and even by going through its reader's whole queue.
  """
    select id, reference, {envelope_columns}, distributed_at,
      exists (select from {Acknowledgements.rows()} where acknowledgement.cable_id = cable.id)
      and exists (
        select from {Officers.rows()}
        where {officer_may_read} and officer.name = any(array(
          select acknowledgement.reader from {Acknowledgements.rows()}
          where acknowledgement.cable_id = cable.id
          intersect
          select delivery.reader from {current_deliveries()} where delivery.cable_id = cable.id))
      ) as is_acknowledged
    from {cables_in_reach(chief.clearance)} where distributed_at is not null
    """
}

pub data Recipient is Row {
  name: Text,
  delivered_at: Moment,
  acknowledged_at: Moment?,
  admitted_by: RuleVersion,
  can_read: Bool,
}

pub Recipient is Json { writes_null = true }

pub data TracedDelivery is Row { cable_id: Int, recipient: Recipient }

// Every delivery of those cables, even one that has been withdrawn.
pub fn traced_deliveries(chief: AnyChief) -> sql.Rows<TracedDelivery> {
  """
    select delivery.cable_id, delivery.reader as name, delivery.delivered_at, delivery.rule_id,
      delivery.version, (
        select acknowledgement.acknowledged_at from {Acknowledgements.rows()}
        where acknowledgement.cable_id = delivery.cable_id
          and acknowledgement.reader = delivery.reader
      ) as acknowledged_at,
      delivery.withdrawn_at is null and (
        select {officer_may_read} from {Officers.rows()} where officer.name = delivery.reader
      ) is true as can_read
    from {Deliveries.rows()} join {cables_in_reach(chief.clearance)} on cable.id = delivery.cable_id
    """
}
