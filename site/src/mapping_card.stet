// One mapping, with its losses and what each person can do about them.
import icons { Icon }
import ../../share/loss_words
import ../../src/account { Me }
import ../../src/shown { Mapping }
import ./mapping_forms { MappingButtons }
import ./parts { FieldLabel, LossText, StatusBadge }

pub view MappingCard(mapping: Mapping, me: Me) {
  <article class="card mapping is-{mapping.status.name}">
    <header>
      <FieldLabel field={mapping.source}/>
      <Icon name={icons.move_right}/>
      if mapping.target is some(target) {
        <FieldLabel field={target}/>
      } else {
        <div class="field-label nowhere"><small>"New"</small><strong>"Left behind"</strong></div>
      }
      <StatusBadge status={mapping.status}/>
    </header>
    <p class="proposal">
      <span class="muted">"Proposed by {mapping.author}"</span>
      if not mapping.note.is_blank() { <q>{mapping.note}</q> }
    </p>
    <ul class="losses">
      for loss in mapping.losses key loss_words.title(loss) { <li><LossText loss={loss}/></li> }
    </ul>
    <footer>
      if me.may_propose { <MappingButtons mapping={mapping}/> }
    </footer>
  </article>
}
