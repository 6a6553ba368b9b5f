// What's been decided about a mapping, and the buttons for deciding.
import calls
import icons { Icon }
import widgets/dialog
import widgets/relative_time { RelativeTime }
import widgets/toasts
import ../../share/crosswalk { Outcome }
import ../../share/definition { Note }
import ../../share/loss { Loss }
import ../../share/loss_words
import ../../src/reviews
import ../../src/shown { Dispute, Finding, Mapping, Remark }
import ./parts { FormButtons, LossText }

pub view FindingRow(mapping: Mapping, finding: Finding, may_decide: Bool) {
  live decision = calls.deciding_on(mapping)
  live subject = "{finding.loss.category().title}: {mapping.title}"
  var is_asking = false

  <li class.accepted={finding.acceptance is not none} tabindex="-1">
    <LossText loss={finding.loss}/>
    if finding.acceptance is some(acceptance) {
      if may_decide {
        <button
          class="ghost small"
          aria-label="Withdraw {@subject}"
          on.click={await Server.reviews.withdraw(@decision.seen, finding.loss)}
        >
          "Withdraw"
        </button>
      }
      <Signed verb="Accepted" remark={acceptance}/>
    } else if may_decide and mapping.status is not :sent_back {
      <button class="small accept" aria-label="Accept {@subject}" on.click={@is_asking = true}>
        <Icon name={icons.check}/>"Accept"
      </button>
    }
    if outcome_of(finding.loss) is some(outcome) {
      <a class="all-terms" href="/crosswalk/{mapping.id}?filter=outcome:{outcome.name}">
        "Read every {outcome.name} term"
      </a>
    }
    if @is_asking {
      <RemarkDialog
        heading="Accept this loss?"
        label="Why it's acceptable (optional)"
        button="Accept the loss"
        done="You accepted the loss."
        on.send={await Server.reviews.accept(@decision.seen, finding.loss, value.words)}
        on.close={@is_asking = false}
      >
        <p><strong>{mapping.title}</strong></p>
        <p>{loss_words.explanation(finding.loss)}</p>
        <Exchange mapping={mapping}/>
      </RemarkDialog>
    }
  </li>
}

table outcome_of(loss: Loss) -> Outcome? {
  :terms_lost(_)    => :lost
  :terms_merged(_)  => :merged
  :terms_renamed(_) => :renamed
  else              => none
}

// This takes the place of the losses, on a disputed field's mapping that has none.
pub view ApprovalRow(mapping: Mapping, may_decide: Bool) {
  live decision = calls.deciding_on(mapping)
  var is_asking = false

  <li class="approval" class.accepted={mapping.approval is not none} tabindex="-1">
    <Icon name={icons.stamp}/>
    <p>"No loss is flagged, but a disputed field's mappings each take a curator's approval."</p>
    if mapping.approval is some(approval) {
      if may_decide {
        <button
          class="ghost small"
          aria-label="Withdraw the approval of {mapping.title}"
          on.click={await Server.reviews.withdraw_approval(@decision.seen)}
        >
          "Withdraw"
        </button>
      }
      <Signed verb="Approved" remark={approval}/>
    } else if may_decide and mapping.status is :awaiting {
      <button
        class="small accept"
        aria-label="Approve {mapping.title}"
        on.click={@is_asking = true}
      >
        <Icon name={icons.check}/>"Approve"
      </button>
    }
    if @is_asking {
      <RemarkDialog
        heading="Approve this mapping?"
        label="Why it's the right home (optional)"
        button="Approve it"
        done="You approved the mapping."
        on.send={await Server.reviews.approve(@decision.seen, value.words)}
        on.close={@is_asking = false}
      >
        <p><strong>{mapping.title}</strong></p>
        <Exchange mapping={mapping}/>
      </RemarkDialog>
    }
  </li>
}

// The latest time that the mapping was sent back, and the reply. The same follows for its old
// field, if that was about another mapping.
pub view Exchange(mapping: Mapping) {
  if mapping.objection is some(objection) {
    <div class="exchange" class.open={mapping.reply is none}>
      <Signed verb="Sent back" remark={objection}/>
      if mapping.reply is some(reply) { <Signed verb="Resubmitted" remark={reply}/> }
    </div>
  }
  if mapping.dispute is some(dispute) and dispute.reason != mapping.objection {
    <FieldExchange dispute={dispute}/>
  }
}

pub view FieldExchange(dispute: Dispute) {
  <div class="exchange">
    <p class="muted">"This old field is disputed. The latest objection to a mapping of it:"</p>
    <Signed verb="Sent back" remark={dispute.reason}/>
    if dispute.reply is some(reply) { <Signed verb="Resubmitted" remark={reply}/> }
  </div>
}

pub view SendBackButton(mapping: Mapping) {
  live decision = calls.deciding_on(mapping)
  var is_asking = false

  if mapping.status is :sent_back {
    <button
      class="small"
      aria-label="Reconsider {mapping.title}"
      on.click={await Server.reviews.reconsider(@decision.seen)}
    >
      "Reconsider"
    </button>
  } else {
    <button class="small" aria-label="Send back {mapping.title}" on.click={@is_asking = true}>
      <Icon name={icons.undo_2}/>"Send back"
    </button>
  }
  if @is_asking {
    <RemarkDialog
      heading="Send this mapping back?"
      label="What should change"
      button="Send it back"
      done="It's back with the developers."
      on.send={await Server.reviews.send_back(@decision.seen, value.words)}
      on.close={@is_asking = false}
    >
      <p><strong>{mapping.title}</strong></p>
      if parts.count_acceptances(mapping) > 0 {
        <p class="alert warning">"This cancels the acceptances that it has now."</p>
      }
      if mapping.approval is not none { <p class="alert warning">"This cancels its approval."</p> }
    </RemarkDialog>
  }
}

pub view ResubmitButton(mapping: Mapping) {
  live decision = calls.deciding_on(mapping)
  var is_asking = false

  <button class="primary small" aria-label="Resubmit {mapping.title}" on.click={@is_asking = true}>
    "Resubmit"
  </button>
  if @is_asking {
    <RemarkDialog
      heading="Resubmit this mapping?"
      label="What you've changed, or why you couldn't"
      button="Resubmit it"
      done="You resubmitted the mapping."
      on.send={await Server.reviews.resubmit(@decision.seen, value.words)}
      on.close={@is_asking = false}
    >
      <p><strong>{mapping.title}</strong></p>
      <Exchange mapping={mapping}/>
    </RemarkDialog>
  }
}

view Signed(verb: Str, remark: Remark) {
  <p class="signed">
    <span>"{verb} by {remark.author}"</span>
    <small><RelativeTime at={remark.at} is_past={true}/></small>
    if not remark.words.is_blank() { <q>{remark.words}</q> }
  </p>
}

pub data Typed { words: Note }

// Asks for a few words to go with a decision, and closes once that's saved. It then says `done`,
// if that's given, since the mapping may have moved to another tray.
pub view RemarkDialog(
  heading: Str,
  label: Str,
  button: Str,
  done: Str = "",
  children: view(),
  on.send: Typed,
  on.close,
) {
  <dialog.AlertDialog aria-label={heading} class="roomy" on.close={on.close()}>
    <h2>{heading}</h2>
    <form
      on.submit={
        await on.send(form)
        if not done.is_empty() { toasts.show(done, kind: :success) }
        await on.close()
      }
    >
      children()
      <div><label>{label} <textarea name="words" autofocus></textarea></label></div>
      <FormButtons label={button} on.cancel={on.close()}/>
    </form>
  </dialog.AlertDialog>
}
