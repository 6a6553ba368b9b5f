// How an old field stands, or one of its mappings. The cases go from the worst to the best.

pub table Status | label: Str        | is_settled: Bool {
  unmapped       | "No home yet"     | false
  sent_back      | "Sent back"       | false
  awaiting       | "Needs a curator" | false
  accepted       | "Loss accepted"   | true
  lossless       | "No loss"         | true
}

// An old field stands as badly as the worst of its mappings.
pub fn overall(statuses: [Status]) -> Status {
  claim result.is_settled == (statuses.size > 0 and every status in statuses { status.is_settled })
  claim if statuses.size > 0 { statuses.has(result) } else { result is :unmapped }
  claim every status in statuses { Int(result) <= Int(status) }

  statuses.min_by(status => Int(status)) else :unmapped
}

expect overall([]) == :unmapped
expect overall([:lossless, :awaiting, :lossless]) == :awaiting
expect overall([:accepted, :awaiting, :sent_back]) == :sent_back
