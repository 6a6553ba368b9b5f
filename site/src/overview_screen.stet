// How far the worksheet has got, and what stands in the way.
import icons { Icon }
import ../../share/loss { Category }
import ../../share/loss_words
import ../../share/status { Status }
import ../../src/account { Me }
import ../../src/history
import ../../src/sample
import ../../src/worksheet { NewField, OldField }
import ./history_screen { Timeline }
import ./layout { Shell }
import ./parts { LossIcon, SupplyBadge }
import ./sample_notice { SampleNotice, SampleOffer }

view Overview() at "/" in Shell {
  live me = await Server.account.me()
  live old_fields = await Server.worksheet.old_fields()
  live new_fields = await Server.worksheet.new_fields()
  live has_sample = await Server.sample.is_loaded()
  live latest = await Server.history.page(none, none)

  <title>"Overview"</title>
  if @old_fields.is_empty() {
    <GettingStarted me={@me}/>
    if @me.may_administer and @new_fields.is_empty() { <SampleOffer/> }
  } else {
    <Progress fields={@old_fields} me={@me}/>
    <LossSummary fields={@old_fields}/>
  }
  <div class="columns">
    if not @new_fields.is_empty() { <Gaps fields={@new_fields}/> }
    if not @latest.entries.is_empty() {
      <section>
        <h2>"Latest"</h2>
        <Timeline entries={@latest.entries[..min(4, @latest.entries.size)]}/>
      </section>
    }
  </div>
  if @has_sample { <SampleNotice may_remove={@me.may_administer}/> }
}

view GettingStarted(me: Me) {
  <header>
    <hgroup>
      <h1>"No old fields have been listed yet"</h1>
      <p>
        "An old field is settled when it moves with no loss, or when a curator has accepted its loss."
      </p>
    </hgroup>
  </header>
  <ol class="steps">
    <li class="card">
      <h2>"List the fields"</h2>
      <p>"Developers describe each field of the old and the new system."</p>
      if me.may_propose { <a href="/old">"List the old fields"</a> }
    </li>
    <li class="card">
      <h2>"Find each a home"</h2>
      <p>"They propose where each old field goes, and the worksheet flags what could be lost."</p>
    </li>
    <li class="card">
      <h2>"Decide"</h2>
      <p>"Curators read each loss, and accept it or send the mapping back."</p>
      if me.may_administer { <a href="/people">"Invite a curator"</a> }
    </li>
  </ol>
}

view Progress(fields: List<OldField>, me: Me) {
  live settled = fields.count(field => field.status.is_settled)
  live tallies =
    Status.all.reversed().map(status => (status, fields.count(it => it.status == status)))

  <header>
    <hgroup>
      <h1>"{@settled} of {fields.size.with_noun("old field", "old fields")} settled"</h1>
      <p>
        "A field is settled when it moves with no loss, or when a curator has accepted its loss. One that was sent back always needs a curator."
      </p>
    </hgroup>
    <div class="row">
      <a class="button ghost" href="/worksheet.csv" download="worksheet.csv">
        <Icon name={icons.download}/>"Download"
      </a>
      <a class="button ghost" href="/crosswalks.csv" download="crosswalks.csv">
        <Icon name={icons.download}/>"Download crosswalks"
      </a>
      if me.may_decide and fields.any(field => field.status is :awaiting) {
        <a class="button primary" href="/review">"Review the losses"</a>
      }
    </div>
  </header>
  <div class="progress" aria-hidden="true">
    for tally in @tallies if tally.1 > 0 key tally.0 {
      <span class="is-{tally.0.name}" style.flex-grow="{tally.1}"></span>
    }
  </div>
  <ul class="tallies">
    for tally in @tallies key tally.0 {
      <li class="is-{tally.0.name}">
        <a href="/old?filter=status:{tally.0.name}"><strong>"{tally.1} "</strong>{tally.0.label}</a>
      </li>
    }
  </ul>
}

view LossSummary(fields: List<OldField>) {
  <section>
    <h2>"What could be lost"</h2>
    <ul class="loss-summary">
      for category in Category.all {
        <LossLine
          category={category}
          fields={fields.filter(it => it.losses.any(found => found.category() == category))}
        />
      }
    </ul>
  </section>
}

const most_names = 12

view LossLine(category: Category, fields: List<OldField>) {
  live worst_first = fields.sorted_by(field => Int(field.status))

  <li>
    <LossIcon category={category}/>
    <a class="category" href="/old?filter=losses:{category.title}">
      "{category.title} ({fields.size})"
    </a>
    <div class="row">
      for field in @worst_first[..min(most_names, fields.size)] {
        <a
          class="badge standing is-{field.status.name}"
          href="/old/{field.id}"
          title={field.status.label}
        >
          if field.status.is_settled { <Icon name={icons.check}/> }
          {field.definition.name}
        </a>
      }
      if fields.size > most_names {
        <span class="muted">"and {fields.size - most_names} more"</span>
      }
      if fields.is_empty() { <span class="muted">"None"</span> }
    </div>
  </li>
}

view Gaps(fields: List<NewField>) {
  live gaps = fields.filter(field => field.supply.is_gap).sorted_by(field => Int(field.supply))

  <section>
    <h2>"Required new fields at risk"</h2>
    if @gaps.is_empty() {
      <p class="muted">"Every required field has something to fill it."</p>
    }
    <ul class="list gaps">
      for field in @gaps {
        <li>
          <div>
            <a href="/new/{field.id}">{field.definition.name}</a>
            <small>{field.definition.shape()}</small>
          </div>
          <SupplyBadge supply={field.supply}/>
        </li>
      }
    </ul>
  </section>
}
