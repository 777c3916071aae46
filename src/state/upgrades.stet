// How rows that an earlier release saved are read.
part of state

// This is a request as it was saved while two fields held its stranding.
data RequestV1 {
  desk_id: Text,
  asked_at: Moment,
  status: Status = :pending,
  stranded_by: Text? = none,
  is_behind_a_decline: Bool = false,  // It was only ever true along with `stranded_by`.
  offer_number: Int = 0,
}

pub RequestV1 is store.Row

pub Request is store.Row {
  version = 2

  fn upgrade(take old: RequestV1) -> Request {
    cause: StrandingCause = if old.is_behind_a_decline { :decline } else { :turn_down }
    Request {
      desk_id: old.desk_id,
      asked_at: old.asked_at,
      status: old.status,
      stranding: old.stranded_by.map(occupant_id => Stranding { occupant_id, cause }),
      offer_number: old.offer_number,
    }
  }
}
