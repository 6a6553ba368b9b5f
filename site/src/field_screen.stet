// One field, with the mappings that it's part of.
import ../../share/default_forms
import ../../src/account { Me }
import ../../src/history
import ../../src/shown { Field, Mapping, Removal }
import ../../src/worksheet
import ./batch_button { BatchButton }
import ./decisions { FieldExchange }
import ./field_forms { FieldButtons }
import ./history_screen
import ./history_screen { Timeline }
import ./layout { Shell }
import ./mapping_card { MappingCard }
import ./mapping_forms { FeedButton, ProposeButtons }
import ./parts { StatusBadge, SupplyBadge }

view OldFieldScreen(id: Text) at "/old/{id}" in Shell {
  live me = await Server.account.me()
  live detail = await Server.worksheet.old_detail(id)

  <FieldHeading
    field={@detail.field}
    mappings={@detail.mappings}
    removal={@detail.removal}
    me={@me}
  >
    <StatusBadge status={@detail.status}/>
  </FieldHeading>
  <section class="stack">
    <h2>"Where it goes"</h2>
    if @detail.mappings.is_empty() {
      <p class="alert danger">
        "This field has no home yet, so everything in it would be dropped."
      </p>
      if @detail.dispute is some(dispute) { <FieldExchange dispute={dispute}/> }
    }
    for mapping in @detail.mappings { <MappingCard mapping={mapping} me={@me}/> }
    if @me.may_propose and @detail.mappings.all(mapping => mapping.target is not none) {
      <ProposeButtons source={@detail.field} has_home={not @detail.mappings.is_empty()}/>
    }
  </section>
  <FieldHistory id={id}/>
}

view NewFieldScreen(id: Text) at "/new/{id}" in Shell {
  live me = await Server.account.me()
  live detail = await Server.worksheet.new_detail(id)

  <FieldHeading
    field={@detail.field}
    mappings={@detail.mappings}
    removal={@detail.removal}
    me={@me}
  >
    <SupplyBadge supply={@detail.supply}/>
  </FieldHeading>
  <section class="stack">
    <div class="row section-heading">
      <h2>"What feeds it"</h2>
      if @me.may_decide { <BatchButton batch={@detail.batch}/> }
    </div>
    match @detail.supply {
      :unfilled => <p class="alert danger">
        "This field is required, but nothing fills it. It needs an old field or a default value."
      </p>
      :patchy => <p class="alert warning">
        "This field is required, but what feeds it may be blank, fail to convert or have a term that goes nowhere. A default value would cover those records."
      </p>
      :unused | :defaulted => <p class="muted">"No old field feeds this one."</p>
      :fed => {}
    }
    for mapping in @detail.mappings { <MappingCard mapping={mapping} me={@me}/> }
    if @me.may_propose { <FeedButton target={@detail.field}/> }
  </section>
  <FieldHistory id={id}/>
}

// `children` is a badge, which goes beside the name.
view FieldHeading(
  field: Field,
  mappings: List<Mapping>,
  removal: Removal,
  me: Me,
  children: view(),
) {
  live side = field.side
  live definition = field.definition

  <title>{@definition.name}</title>
  <header>
    <hgroup>
      <p class="eyebrow">"A field of the {@side.name} system"</p>
      <div class="row"><h1>{@definition.name}</h1>children()</div>
      if not @definition.description.is_blank() { <p class="prose">{@definition.description}</p> }
    </hgroup>
    if me.may_propose {
      <FieldButtons field={field} mappings={mappings} removal={removal}/>
    }
  </header>
  <dl class="facts">
    <div><dt>"Holds"</dt><dd>{@definition.shape()}</dd></div>
    <div>
      <dt>
        if @side is :old { "Always filled in" } else { "Required" }
      </dt>
      <dd>
        if @definition.is_required { "Yes" } else { "No" }
      </dd>
    </div>
    if @definition.kind is :term {
      <div>
        <dt>"List"</dt>
        <dd>
          match field.term_count {
            0 => "None yet"
            count => <a href="/terms/{@side.name}/{field.id}">{count.with_noun("term", "terms")}</a>
          }
        </dd>
      </div>
    }
    if not @definition.example.is_blank() {
      <div><dt>"Example"</dt><dd class="prose">{@definition.example}</dd></div>
    }
    if field.has_default {
      <div><dt>"Default value"</dt><dd>{@definition.default_value}</dd></div>
    }
  </dl>
  if @definition.gives_default() and not field.has_default {
    <p class="alert warning prose">
      if field.term_count > 0 {
        "The default value “{@definition.default_value}” isn't on this field's list, so it counts as no default."
      } else {
        "The default value “{@definition.default_value}” doesn't suit the type “{@definition.kind.label}”, so it counts as no default. That type takes {default_forms.described(@definition.kind)}."
      }
    </p>
  }
}

view FieldHistory(id: Text) {
  live loaded = Server.history.page(id, none)

  if @loaded is some(page) {
    <section class="stack">
      <h2>"History"</h2>
      <Timeline entries={page.entries}/>
      if page.next is some(next) { <a href={history_screen.address(id, next)}>"Older"</a> }
    </section>
  }
}
