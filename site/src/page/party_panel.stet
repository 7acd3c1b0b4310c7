// The panel of the party that's being watched.
import icons { Icon }
import extra/data_table
import ./ink { ink_of }
import ./lens
import ./report { Companion, PartyReport, Share }
import ./session
import ./watching

pub view PartyPanel(report: PartyReport) {
  <aside class="panel party" aria-label="The party that you're watching">
    <header>
      <hgroup><h2>{report.name}</h2><p class="doing">{report.doing}</p></hgroup>
      if not lens.is_following {
        <button
          class="ghost icon"
          aria-label="Follow"
          data-tip="Follow"
          on.click={lens.follow_party()}
        >
          <Icon name={icons.locate_fixed}/>
        </button>
      }
      <button
        class="ghost icon"
        aria-label="Next party"
        data-tip="Next party"
        on.click={session.order(:next_party)}
      >
        <Icon name={icons.chevron_right}/>
      </button>
    </header>
    <div class="particulars">
      <Leadership shares={report.shares}/>
      <h3>"What it remembers"</h3>
      if report.companions.is_empty() {
        <p class="alone">"No fish are with it now."</p>
      } else {
        <Companions companions={report.companions}/>
      }
      <ol class="diary" aria-label="Diary">
        for index, line in watching.diary key index { <li>{line}</li> }
      </ol>
    </div>
  </aside>
}

view Leadership(shares: List<Share>) {
  <h3>"Who led its track"</h3>
  <div class="bar" aria-hidden="true">
    for share in shares {
      <span class={ink_of(share.species)} style.width="{share.percent}%"></span>
    }
  </div>
  <ul class="shares">
    for share in shares {
      <li class={ink_of(share.species)}>"{share.name} {share.percent}%"</li>
    }
  </ul>
}

view Companions(companions: List<Companion>) {
  live columns = [
    data_table.column("name", "Fish", sortable: false),
    data_table.column("record", "Record", sortable: false, numeric: true),
    data_table.column("helped", "Helped", sortable: false, numeric: true),
    data_table.column("taken", "Took", sortable: false, numeric: true),
  ]
  live table = data_table.table(companions, fish => fish.name, @columns, is_paged: false)

  <data_table.Table table={@table} label="Companions" cards={false} class="memory">
    view cell(fish, field) {
      match field {
        "name" => {
          <span class="fish {ink_of(fish.species)}" class.leader={fish.is_leader}>
            <Icon name={icons.fish}/><b>{fish.name}</b><small>{fish.doing}</small>
          </span>
        }
        "record" => if fish.record is some(record) { "{record}" } else { "–" }
        "taken" => <span class.owing={fish.is_freeloader}>"{fish.taken}"</span>
        else => "{@table.cell_text(fish, field)}"
      }
    }
  </data_table.Table>
}
