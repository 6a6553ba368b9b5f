// The history, of the whole worksheet or of one field.
import icons { Icon }
import locale
import ../../share/deed { Deed }
import ../../src/history { Entry }
import ./layout { Shell }

view HistoryScreen(field: Text? = none, before: Text? = none) at "/history" in Shell {
  live page = await Server.history.page(field, before)

  <title>"History"</title>
  <header>
    <hgroup>
      <h1>
        if field is none { "History" } else { "One field's history" }
      </h1>
      <p>"Every proposal and decision, newest first. Nobody can change this record."</p>
    </hgroup>
  </header>
  <Timeline entries={@page.entries}/>
  <nav class="row">
    if before is not none { <a href={address(field, "")}>"Newest"</a> }
    if @page.next is some(next) { <a href={address(field, next)} class="end">"Older"</a> }
  </nav>
}

pub fn address(field_id: Text?, before: Str) -> Href {
  id = field_id else return if before.is_empty() { "/history" } else { "/history?before={before}" }
  if before.is_empty() { "/history?field={id}" } else { "/history?field={id}&before={before}" }
}

pub view Timeline(entries: [Entry]) {
  if entries.is_empty() { <p class="empty">"Nothing has happened yet."</p> }
  <ol class="timeline">
    for entry in entries { <EntryRow entry={entry}/> }
  </ol>
}

view EntryRow(entry: Entry) {
  <li class="did-{entry.deed.name}">
    <DeedIcon deed={entry.deed}/>
    <div>
      <p class="deed">
        <strong>{entry.remark.author}</strong>
        " {entry.deed.verb} "
        if entry.link is some(link) {
          <a href="/{link.side.name}/{link.id}">{entry.subject}</a>
        } else {
          {entry.subject}
        }
      </p>
      if not entry.detail.is_empty() { <p class="muted detail">{entry.detail}</p> }
      if not entry.remark.words.is_blank() { <q>{entry.remark.words}</q> }
    </div>
    <small class="muted">{locale.date_time(entry.remark.at)}</small>
  </li>
}

view DeedIcon(deed: Deed) {
  match deed {
    :listed | :imported | :proposed => <Icon name={icons.plus}/>
    :edited | :revised => <Icon name={icons.pencil}/>
    :removed => <Icon name={icons.x}/>
    :accepted | :approved => <Icon name={icons.check}/>
    :withdrew | :canceled | :withdrew_approval | :canceled_approval => <Icon name={icons.ban}/>
    :sent_back => <Icon name={icons.undo_2}/>
    :reconsidered | :resubmitted => <Icon name={icons.redo_2}/>
  }
}
