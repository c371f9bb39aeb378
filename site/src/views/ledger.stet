// The table of votes and leverage, which follows every swap.
import fields
import extra/data_table
import ../rules/leverage { coalitions_of_others }
import ../rules/standing { percent }
import ../session

data Entry { name: Text, loyalty: Text, votes: Int, tips: Int }
Entry is fields.Fields

pub view Ledger() {
  live entries = session.standings.map(it => Entry {
    name: it.coat.delegation.title,
    loyalty: it.coat.loyalty(),
    votes: it.coat.votes,
    tips: it.tips,
  })

  live columns = [
    data_table.column("name", "Delegation"),
    data_table.column("votes", "Votes", numeric: true),
    data_table.column("tips", "Leverage", numeric: true),
  ]
  live table = data_table.table(@entries, entry => entry.name, @columns, default_sort: "-tips")

  <p>
    <b>"Leverage"</b>
    " is how many of the {coalitions_of_others.with_commas()} coalitions of the others a "
    "delegation could tip into a connected majority. It changes as the coats move."
  </p>
  <data_table.Table table={@table} label="Votes and leverage" cards={false} class="ledger">
    view cell(entry, field) {
      match field {
        "name" => {
          <span class="loyalty side-{entry.loyalty}" role="img" aria-label={entry.loyalty}></span>
          {entry.name}
        }
        "tips" => <Gauge tips={entry.tips}/>
        else => "{entry.votes}"
      }
    }
  </data_table.Table>
}

view Gauge(tips: Int) {
  <span class="gauge">
    <span style.width="{percent(tips, session.most_tips).round_to(1)}%"></span>
    {tips.with_commas()}
  </span>
}
