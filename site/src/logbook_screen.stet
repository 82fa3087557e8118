// The logbook, newest first.
import avatar { Avatar }
import widgets/relative_time { RelativeTime }
import ../../src/logbook { ShownEntry }
import ../../src/queues
import ../../src/rows { Event }
import ../../src/workshops
import ./addresses
import ./layout { Shell }
import ./swatches { Swatch }
import ./vat_views { Tub }
import ./workshop_header { WorkshopHeader }

view LogbookScreen(id: Text, before: Text? = none) at "/workshops/{id}/logbook" in Shell {
  live workshop = await Server.workshops.summary(id)
  live all_queues = await Server.queues.list(id)
  live page = await Server.logbook.page(id, before)

  <title>"Logbook, {@workshop.name}"</title>
  <WorkshopHeader workshop={@workshop} queues={@all_queues} current={:logbook}/>
  if @page.entries.is_empty() { <p class="empty">"Nothing has happened here yet."</p> }
  <ol class="list logbook">
    for entry in @page.entries { <EntryRow entry={entry}/> }
  </ol>
  <nav class="row" aria-label="Pages">
    if before is not none {
      <a href={addresses.screen(id, :logbook)}>"Newest entries"</a>
    }
    if @page.next is some(next) {
      <a href={addresses.older_entries(id, next)} class="end">"Older entries"</a>
    }
  </nav>
}

view EntryRow(entry: ShownEntry) {
  <li>
    <Avatar name={entry.person}/>
    <div class="deed">
      <p><b>{entry.person}</b>" {describe(entry.event)}."</p>
      <small><RelativeTime at={entry.at} is_past={true}/></small>
    </div>
    match entry.event {
      :changed_vat(vat, _) => {
        <small class="muted wide-only left">"It left {vat.bath.in_words()}"</small>
        <Tub bath={vat.bath} heat={vat.heat}/>
      }
      :handed_in(_, dye, _) => <Swatch label="Cloth" dye={dye}/>
    }
  </li>
}

fn describe(event: Event) -> Text {
  match event {
    :handed_in(order, _, pay) => "handed in {order} for {pay.with_noun("coin", "coins")}"
    :changed_vat(vat, :set_up) => "set up {vat.name}"
    :changed_vat(vat, :poured(dye)) => "poured {dye.in_words()} into {vat.name}"
    :changed_vat(vat, :dipped(minutes, drawn)) => "dipped in {vat.name} for {minutes.with_noun("minute", "minutes")}, and drew {drawn.in_words()}"
    :changed_vat(vat, :replaced(drained)) =>
      "drained {drained.in_words()} from {vat.name}, and refilled it"
  }
}
