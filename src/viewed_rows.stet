// The rows that a viewer is shown: an appliance or a certificate, joined to what decides its
// status. Each starts from the rows that access.stet lets that viewer see. This is a part of that
// module, so that the tables it joins needn't be given out to a manager.
part of access

// ## Appliances

// An appliance and its flue, which is all that a manager learns about flues.
pub data ConnectedAppliance is Row {
  id: Id<Appliances>,
  label: Text,
  owner: Text,
  manager_id: Int,
  situation: Situation,
  flue_label: Text,
  chimney_id: Int,
  chimney_label: Text,
  address: Text,
  valid_until: Date?,  // The last day of its latest certificate that hasn't ended.
}

pub fn connected_appliances(viewer: Viewer) -> sql.Rows<ConnectedAppliance> {
  """
    select appliance.id, appliance.label, appliance.owner, appliance.manager_id,
      appliance.is_retired, appliance.carried_from,
      appliance.flue_id, flue.label as flue_label, flue.standing,
      flue.chimney_id, chimney.label as chimney_label, chimney.address,
      (select max(valid_until) from {Certificates.rows()}
        where appliance_id = appliance.id and not ({has_ended})) as valid_until
    from {appliances(viewer)}
    join {Flues.rows()} on flue.id = appliance.flue_id
    join {Chimneys.rows()} on chimney.id = flue.chimney_id
    """
}

// ## Certificates

// `situation` has the certificate's flue. If it has no appliance, that carries nothing and isn't
// retired.
pub data CertificateOnFlue is Row {
  id: Int,
  inspection_id: Int,
  appliance_id: Int?,
  valid_until: Date,
  issued_at: Moment,
  situation: Situation,
  manager_id: Int?,  // Its appliance's manager, if it has an appliance.
  has_ended: Bool,
} where @has_ended or not @situation.is_retired

// A condition on a `certificate` and its `appliance`.
const has_ended: Sql =
  "(appliance.is_retired or certificate.move_id is distinct from appliance.move_id)"

pub fn certificates(viewer: Viewer) -> sql.Rows<CertificateOnFlue> {
  """
    select certificate.*, flue.standing, appliance.manager_id, appliance.carried_from,
      coalesce(appliance.is_retired, false) as is_retired,
      appliance.id is not null and {has_ended} as has_ended
    from {visible_certificates(viewer)}
    join {Flues.rows()} on flue.id = certificate.flue_id
    left join {Appliances.rows()} on appliance.id = certificate.appliance_id
    """
}

// ## For a manager's whole list of certificates
// certificates.stet says why there are two ways to page through it.

// Sends a statement, to ask if a manager's appliances number no more than half the square root of
// all the certificates.
pub fn is_small_manager(viewer: Viewer) -> Bool {
  if viewer.only_manager_id is none { return false }
  beyond_small = db.one<Int>("""
    select 1 from {appliances(viewer)}
    offset (select (sqrt(max(id)) / 2)::bigint from {Certificates.rows()}) limit 1
    """)
  beyond_small is none
}

// A manager's `certificates` again, but gathered from their appliances. The arrays keep Postgres to
// its indexes, whatever it guesses of this manager's size.
pub fn gathered_certificates(viewer: Viewer) -> sql.Rows<CertificateOnFlue> {
  certificates(viewer).where("""
    id = any(array(
      select own.id from {Certificates.rows()} own
      where own.appliance_id = any(array(select appliance.id from {appliances(viewer)}))
      union all
      select own.id from {Certificates.rows()} own where own.appliance_id is null
        and own.flue_id = any(array(select appliance.flue_id from {appliances(viewer)}))))
    """)
}
