// Offers the sample to an admin, and tells everyone when it's what they're looking at.
import ../../src/sample
import ./warnings

pub view SampleOffer() {
  <div class="alert notice">
    <p>
      "To try the worksheet first, load an invented museum's fields. You can remove them afterward."
    </p>
    <button class="primary" on.click={await Server.sample.load()}>"Load the sample"</button>
  </div>
}

pub view SampleNotice(may_remove: Bool) {
  action remove() {
    skip if running

    detail = "Its fields will go, even those that have been edited, with their mappings and decisions. Fields that your team has added will stay."
    stake = await Server.sample.at_stake()
    if await warnings.confirm_removal("Remove the sample?", detail, stake) {
      await Server.sample.remove()
    }
  }

  <div class="alert notice">
    <p>"This worksheet has sample fields, from an invented museum."</p>
    if may_remove {
      <button class="small" on.click={remove()}>"Remove the sample"</button>
    }
  </div>
}
