// The standings, and the ledger that accounts for every unit of dye.
import fields
import icons { Icon }
import extra/data_table
import ../../share/dye { Dye }
import ../../share/limits { max_apprentices }
import ../../src/queues
import ../../src/removals
import ../../src/standings { Ledger, Standing }
import ../../src/workshops { Summary }
import ./layout { Shell }
import ./removal_views { RemoveButton, RemovedList }
import ./workshop_header { WorkshopHeader }

view StandingsScreen(id: Text) at "/workshops/{id}/standings" in Shell {
  live workshop = await Server.workshops.summary(id)
  live all_queues = await Server.queues.list(id)
  live everyone = await Server.standings.list(id)
  live removed = await Server.removals.list(id)
  live ledger = await Server.standings.ledger(id)

  <title>"Standings, {@workshop.name}"</title>
  <WorkshopHeader workshop={@workshop} queues={@all_queues} current={:standings}/>
  <section aria-label="Standings">
    <header>
      <h2>
        if @workshop.is_closed { "Final standings" } else { "Standings" }
      </h2>
    </header>
    <StandingsTable workshop={@workshop} everyone={@everyone}/>
  </section>
  <RemovedList workshop={@workshop} people={@removed}/>
  <section aria-label="Dye ledger">
    <header>
      <hgroup>
        <h2>"Dye ledger"</h2><p>"Every unit that was put in, and where it is now."</p>
      </hgroup>
    </header>
    <LedgerTable ledger={@ledger}/>
  </section>
}

view StandingsTable(workshop: Summary, everyone: List<Standing>) {
  var query = data_table.Query { page_size: max_apprentices }
  live figures: List<data_table.Column> = [
    data_table.column("name", "Apprentice"),
    data_table.column("place", "Place"),
    data_table.column("coins", "Coins"),
    data_table.column("accepted", "Accepted"),
    data_table.column("scrapped", "Scrapped"),
    data_table.column("poured", "Dye poured"),
    data_table.column("drawn", "Dye drawn"),
  ]
  live columns = if workshop.rights.may_run {
    @figures + [data_table.actions_column("Remove", width: 96)]
  } else {
    @figures
  }

  live table = data_table.table(
    everyone,
    it => it.id,
    @columns,
    @query,
    default_sort: "place",
    on.query: @query = value,
  )

  <data_table.Table
    table={@table}
    label="Standings"
    class="standings pin-first"
    class.with-remove={workshop.rights.may_run}
    cards={false}
    empty="Nobody has joined yet."
  >
    view cell(standing, field) {
      if field == "actions" {
        <RemoveButton workshop={workshop} standing={standing}/>
      } else if field == "name" {
        <div class="name">
          {standing.name}
          if standing.is_mine { " (you)" }
          if standing.place == 1 and standing.coins > 0 { <Icon name={icons.crown} class="crown"/> }
        </div>
      } else {
        "{@table.cell_text(standing, field)}"
      }
    }
  </data_table.Table>
}

data LedgerLine { label: Text, dye: Dye, is_total: Bool = false }

LedgerLine is fields.Fields

fn lines_of(ledger: Ledger) -> List<LedgerLine> {
  Ledger { stocked, poured, in_vats, in_cloth, drained } = ledger
  [
    LedgerLine { label: "Stocked by the foreman", dye: stocked },
    LedgerLine { label: "Poured by apprentices", dye: poured },
    LedgerLine { label: "Put in", dye: stocked.plus(poured), is_total: true },
    LedgerLine { label: "In the vats", dye: in_vats },
    LedgerLine { label: "In cloth", dye: in_cloth },
    LedgerLine { label: "Drained by the foreman", dye: drained },
    LedgerLine {
      label: "Accounted for",
      dye: in_vats.plus(in_cloth).plus(drained),
      is_total: true,
    },
  ]
}

view LedgerTable(ledger: Ledger) {
  live columns = [
    data_table.column("label", "Units", sortable: false, cell_class: "wrap"),
    data_table.column("dye.red", "Red", sortable: false),
    data_table.column("dye.yellow", "Yellow", sortable: false),
    data_table.column("dye.blue", "Blue", sortable: false),
  ]
  live table = data_table.table(lines_of(ledger), line => line.label, @columns)

  <data_table.Table table={@table} label="Dye ledger" class="ledger" cards={false}>
    view cell(line, field) {
      <span class.total={line.is_total}>"{@table.cell_text(line, field)}"</span>
    }
  </data_table.Table>
}
