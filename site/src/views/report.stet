// The annual chart and accounts.
import fields
import extra/data_table { column }
import widgets/tabs
import ../game
import ../rules/annual { Entry }
import ../rules/cash_book
import ../rules/knowledge
import ./chart { Chart }
import ./cover { Cover }
import ./format { copies, exact_pounds, grouped }
import ./sheet { Sheet }

pub view Report() {
  var chosen: Int? = none

  live years = List.filled_by(annual.years_reported(game.house), i => Int(i + 1))
  live year = @years.first_where(it => it == @chosen) else @years.last()

  <Sheet title="The annual chart" is_wide={true} is_news={true}>
    if @year is some(year) {
      <tabs.Tabs
        id="years"
        aria-label="Years"
        items={@years}
        selected={year}
        on.select={@chosen = value}
      >
        view label(number) { "Year {number}" }
      </tabs.Tabs>
      <tabs.Panel id="years" class="stack year"><Year key={year} year={year}/></tabs.Panel>
    } else {
      <p class="empty">"The first chart comes out when December ends. Until then, nobody knows."</p>
    }
  </Sheet>
}

view Year(year: Int) {
  var chosen: Int? = none

  live ranking = annual.ranking(game.house, year)
  live entry = @ranking.first_where(it => it.id == @chosen) else @ranking.first()

  if @entry is some(entry) {
    <Unveiling key={entry.id} entry={entry} year={year}/>
    <Ranking entries={@ranking} current={entry.id} on.choose={@chosen = value}/>
  }
  <dl class="accounts" aria-label="The year's accounts">
    for line in cash_book.accounts(game.house, year) key line.label {
      <div><dt>{line.label}</dt><dd>{exact_pounds(line.amount)}</dd></div>
    }
  </dl>
}

view Unveiling(entry: Entry, year: Int) {
  book = game.house.books.get(entry.id) else return

  <div class="story">
    <Cover work={book.manuscript.work}/>
    <div>
      <h3>{entry.title}</h3>
      <p id="story">
        "Shops ordered {copies(entry.figures.ordered)}. "
        <b>"The readers numbered {entry.readers.with_commas()}"</b>
        ", and {(entry.readers - entry.sold).with_commas()} of them found none to buy."
      </p>
    </div>
    <strong class="stamp {entry.stamp.name}">{entry.stamp.label}</strong>
  </div>
  <Chart
    history={knowledge.known_months(game.house, book)}
    from={(year - 1) * 12}
    until={year * 12}
    unveils={true}
  />
}

data RankRow {
  id: Int,
  title: Text,
  readers: Int,
  sold: Int,
  ordered: Int,
  sent: Int,
  returned: Int,
  in_shops: Int,
}

RankRow is fields.Fields

fn rank_row(entry: Entry) -> RankRow {
  total = entry.figures
  RankRow {
    id: entry.id,
    title: entry.title,
    readers: entry.readers,
    sold: entry.sold,
    ordered: total.ordered,
    sent: total.sent,
    returned: total.returned,
    in_shops: entry.in_shops,
  }
}

view Ranking(entries: List<Entry>, current: Int, on.choose: Int) {
  live columns = [
    column("title", "Book"),
    column("readers", "Readers"),
    column("sold", "Sold"),
    column("ordered", "Ordered"),
    column("sent", "Sent"),
    column("returned", "Returned"),
    column("in_shops", "Left in shops"),
  ]
  live table = data_table.table(entries.map(rank_row), row => row.title, @columns)

  <data_table.Table
    table={@table}
    label="Your books by readers"
    id="ranking"
    style.max-height="13.4rem"
    cards={false}
  >
    view cell(row, field) {
      if field == "title" {
        <button class="link" aria-current={row.id == current} on.click={on.choose(row.id)}>
          {row.title}
        </button>
      } else {
        "{grouped(@table.cell_text(row, field))}"
      }
    }
  </data_table.Table>
}
