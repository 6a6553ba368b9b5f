// Accepts all the open losses of a new field, with one dialog.
import calls
import icons { Icon }
import widgets/toasts
import ../../share/loss { Category }
import ../../src/batches { Batch }
import ./decisions { RemarkDialog }

const too_large =
  "That's too much to save at once, so nothing was accepted. Accept some by themselves first."

pub view BatchButton(batch: Batch) {
  live count = batch.feeders.sum(feeder => feeder.open.size)
  var is_asking = false

  // An open dialog outlasts its button, so that the curator is told what happened.
  if @count >= 2 or @is_asking {
    <Offer batch={batch} count={@count} is_asking={edit @is_asking}/>
  }
}

// The decision starts when the offer appears, so the change that brought it doesn't stop it.
view Offer(batch: Batch, count: Int, edit is_asking: Bool) {
  live decision = calls.deciding_on(batch)

  if count >= 2 {
    <button class="accept" on.click={@is_asking = true}>
      <Icon name={icons.check_check}/>"Accept all {losses(count)}"
    </button>
  }
  if @is_asking {
    <RemarkDialog
      heading="Accept every open loss of {batch.target.definition.name}?"
      label="Why they're acceptable (optional)"
      button="Accept them all"
      on.send={
        accepted = await Server.batches.accept(@decision.seen, value.words) catch error {
          fail if error.status == 413 { calls.invalid(too_large) } else { error }
        }

        toasts.show("You accepted {losses(accepted)}.", kind: :success)
      }
      on.close={@is_asking = false}
    >
      <Summary batch={batch}/>
    </RemarkDialog>
  }
}

view Summary(batch: Batch) {
  live feeders = batch.feeders.filter(feeder => not feeder.open.is_empty())
  live categories = @feeders.flat_map(feeder => feeder.open.map(loss => loss.category()))
  live disputed = @feeders.filter(feeder => feeder.dispute is not none)

  <div class="stack batch">
    <p>
      <strong>
        "{losses(@categories.size)} on {@feeders.size.with_noun("mapping", "mappings")}"
      </strong>
    </p>
    <ul>
      for category in Category.all if @categories.has(category) {
        <li>"{category.title}: {@categories.count(it => it == category).with_commas()}"</li>
      }
    </ul>
    if not @disputed.is_empty() {
      <p class="alert warning">
        "Disputed: {@disputed.map(feeder => "“{feeder.name}”").join(", ")}"
      </p>
    }
  </div>
}

fn losses(count: Int) -> Text { count.with_noun("loss", "losses") }
