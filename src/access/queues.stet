// What an officer can read and acknowledge.
part of access

pub fn own_acknowledgements(me: Officer) -> sql.Writable<Acknowledgements, sql.Everyone> {
  Acknowledgements.rows().restrict_to("reader = {me.name}")
}

pub data QueueItem is Row {
  heading: Flat<Heading>,
  subject: Text,
  delivered_at: Moment,
  admitted_by: RuleVersion,
  acknowledged_at: Moment?,
}

pub QueueItem is Json { writes_null = true }

pub data QueuedCable is Row { item: QueueItem, body: Text, cites: List<Text> }

// This is the only way to a cable's subject and text. It tests the reader's clearance again, so a
// cable leaves their queue as soon as they lose its level or one of its caveats.
pub fn queue(me: Officer) -> sql.Rows<QueuedCable> {
  // With a plain join, Postgres may go through the whole queue once for each cable.
  """
    select delivery.cable_id as id, cable.reference, {envelope_columns}, cable.subject, cable.body,
      cable.cites, delivery.delivered_at, delivery.rule_id, delivery.version, (
        select acknowledgement.acknowledged_at from {own_acknowledgements(me)}
        where acknowledgement.cable_id = delivery.cable_id
      ) as acknowledged_at
    from {Deliveries.rows()}, lateral (
      select * from {cleared_cables(me.clearance)} where cable.id = delivery.cable_id offset 0) cable
    where delivery.reader = {me.name} and delivery.withdrawn_at is null
    """
}

// These are for testing a condition on the cables in `queue`. They include others too.
pub fn cleared_envelopes(me: Officer) -> sql.Rows<CableEnvelope> {
  "select id, {envelope_columns} from {cleared_cables(me.clearance)}"
}
