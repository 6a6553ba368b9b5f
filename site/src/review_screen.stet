// Where curators work through the losses, and developers through what's been sent back.
import extra/data_table/pagination { Pagination }
import widgets/tabs
import ../../share/status { Status }
import ../../src/account
import ../../src/queue
import ./layout { Shell }
import ./mapping_card { MappingCard }

table Tray  | status: Status | if_empty: Str {
  awaiting  | :awaiting      | "No loss is waiting for a curator."
  sent_back | :sent_back     | "Nothing is waiting for a developer."
  accepted  | :accepted      | "No mapping has had all its losses accepted yet."
}

view ReviewScreen(edit tray: Tray = :awaiting, edit page: Int = 1) at "/review" in Shell {
  live me = await Server.account.me()
  live counts = await Server.queue.counts()
  live queued = await Server.queue.page(@tray.status, @page)

  <title>"Review"</title>
  <header>
    <hgroup>
      <h1>"Review"</h1>
      <p>
        if @me.may_decide {
          "Read each loss, and accept it or send the mapping back. A disputed field's mapping with no loss waits here for your approval."
        } else {
          "Only a curator can accept a loss. What they send back waits here for a developer."
        }
      </p>
    </hgroup>
  </header>
  <tabs.Tabs
    id="trays"
    aria-label="Mappings"
    items={Tray.all}
    selected={@tray}
    on.select={(@tray, @page) = (value, 1)}
  >
    view label(item) { "{item.status.label} ({count_in(@counts, item)})" }
  </tabs.Tabs>
  <tabs.Panel id="trays" class="stack">
    if @queued.mappings.is_empty() { <p class="empty">{@tray.if_empty}</p> }
    for mapping in @queued.mappings { <MappingCard mapping={mapping} me={@me}/> }
    if @queued.page_count > 1 {
      <Pagination page={@queued.number} page_count={@queued.page_count} on.change={@page = value}/>
    }
  </tabs.Panel>
}

fn count_in(counts: queue.Counts, tray: Tray) -> Int {
  match tray {
    :awaiting => counts.awaiting
    :sent_back => counts.sent_back
    :accepted => counts.accepted
  }
}
