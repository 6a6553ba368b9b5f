// The things that the history records. Each reads as "Ann", then its verb, and then its subject.

pub table Deed      | verb: Str {
  listed            | "listed"
  imported          | "imported"
  edited            | "edited"
  removed           | "removed"
  proposed          | "proposed"
  revised           | "changed"
  accepted          | "accepted a loss on"
  withdrew          | "withdrew an acceptance on"
  canceled          | "made a change that canceled an acceptance on"
  sent_back         | "sent back"
  reconsidered      | "reconsidered sending back"
  resubmitted       | "resubmitted"
  approved          | "approved"
  withdrew_approval | "withdrew an approval of"
  canceled_approval | "made a change that canceled an approval of"
}
