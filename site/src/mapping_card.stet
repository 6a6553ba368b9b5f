// One mapping, with its losses and what each person can do about them.
import icons { Icon }
import ../../share/specimen
import ../../src/account { Me }
import ../../src/shown { Mapping }
import ./decisions { ApprovalRow, Exchange, FindingRow, ResubmitButton, SendBackButton }
import ./mapping_forms { MappingButtons }
import ./parts { FieldLabel, StatusBadge }

pub view MappingCard(mapping: Mapping, me: Me) {
  <article class="card mapping is-{mapping.status.name}">
    <header>
      <FieldLabel field={mapping.source}/>
      <Icon name={icons.move_right}/>
      if mapping.target is some(target) {
        <FieldLabel field={target}/>
      } else {
        <div class="field-label nowhere"><small>"New"</small><strong>"Left behind"</strong></div>
      }
      <StatusBadge status={mapping.status}/>
    </header>
    <p class="proposal">
      <span class="muted">"Proposed by {mapping.author}"</span>
      if not mapping.note.is_blank() { <q>{mapping.note}</q> }
    </p>
    if not mapping.findings.is_empty() { <Example mapping={mapping}/> }
    <ul class="losses">
      for finding in mapping.findings key finding.loss.category() {
        <FindingRow mapping={mapping} finding={finding} may_decide={me.may_decide}/>
      }
      if mapping.approval is not none
          or (mapping.findings.is_empty() and mapping.dispute is not none) {
        <ApprovalRow mapping={mapping} may_decide={me.may_decide}/>
      }
    </ul>
    <Exchange mapping={mapping}/>
    <footer>
      if parts.has_crosswalk(mapping) {
        <a
          class="button ghost small"
          href="/crosswalk/{mapping.id}"
          aria-label="Crosswalk of {mapping.title}"
        >
          "Crosswalk"
        </a>
      }
      if me.may_decide { <SendBackButton mapping={mapping}/> }
      if me.may_propose { <MappingButtons mapping={mapping}/> }
      if me.may_propose and mapping.status is :sent_back { <ResubmitButton mapping={mapping}/> }
    </footer>
  </article>
}

view Example(mapping: Mapping) {
  live values = specimen.example_values(mapping.source.definition)

  if @values.is_empty() { return }
  <dl class="example">
    <div>
      <dt>"An example today"</dt>
      for i, text in @values key i { <dd>{text}</dd> }
    </div>
    if not mapping.arrivals.is_empty() {
      <div>
        <dt>"How it would arrive"</dt>
        for i, move in mapping.arrivals key i {
          <dd>
            if move.to is some(term) { {term} } else { <del>{move.from}</del> " (lost)" }
          </dd>
        }
      </div>
    }
    if not mapping.cuts.is_empty() {
      <div>
        <dt>"What it could become"</dt>
        for i, cut in mapping.cuts key i {
          <dd>
            {cut.kept} if not cut.lost.is_empty() { <del title="Cut off">{cut.lost}</del> }
          </dd>
        }
      </div>
    }
  </dl>
}
