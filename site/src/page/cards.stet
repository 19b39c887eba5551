// The cards under the picture: one for the barrel, and one for each planter.
import ../report { Report, Standing }
import ../rules/clock
import ../rules/design { Method }
import ../rules/garden { PlanterId, harvest, planter_count, share }
import ../rules/ledger { Account, Ledger }
import ../rules/plant { Spell }
import ../rules/units { milliliter, steps_per_day }
import ./session

// A diary has room for this many days, unless a plant lives longer.
const usual_season_days = 32

pub view Cards(report: Report) {
  live longest = report.standings.map(standing => standing.diary.sum(spell => spell.steps)).max()

  <div class="cards">
    <BarrelCard ledger={report.ledger}/>
    for standing in report.standings {
      <PlanterCard
        standing={standing}
        span={max(@longest else 0, usual_season_days * steps_per_day)}
      />
    }
  </div>
}

view BarrelCard(ledger: Ledger) {
  <section id="barrel" aria-label="Rain barrel">
    <header>
      <h2>"Rain barrel"</h2>
      <p class="score"><strong>{ledger.in_barrel.with_commas()}</strong>" mL left"</p>
    </header>
    <label class="middle" data-tip="What each planter is given, whichever way it's watered">
      <input
        type="range"
        aria-label="Daily ration"
        min="100"
        max="800"
        step="25"
        value={session.settings.ration}
        on.input={session.set_ration(value)}
      />
      <span id="ration">"{session.settings.ration} mL a day each"</span>
    </label>
    <Books account={ledger.whole} supply={harvest / milliliter}/>
  </section>
}

view PlanterCard(standing: Standing, span: Int) {
  <section id="planter-{standing.id + 1}" aria-label="Planter {standing.id + 1}">
    <header>
      <h2>{standing.title}</h2>
      <p class="score"><strong>{standing.healthy_days.to_fixed(1)}</strong>" healthy days"</p>
    </header>
    <div class="middle">
      <span class="condition is-{standing.condition.name}">{standing.condition.label}</span>
      <Diary spells={standing.diary} span={span}/>
      <select
        aria-label="Watering for planter {standing.id + 1}"
        value={standing.method}
        on.change={session.send(:water_by(standing.id, value))}
      >
        for method in Method.all { <option value={method.name}>{method.label}</option> }
      </select>
    </div>
    if standing.resumes_at is some(time) {
      <p class="ahead">"Watered ahead. Resumes {clock.describe_to_the_minute(time)}"</p>
    }
    <Books account={standing.account} supply={share / milliliter}/>
    <div class="foot">
      <Copies to={standing.id}/>
      <label data-tip="Empty its bowl into the barrel each morning">
        <input
          type="checkbox"
          role="switch"
          aria-label="Reuse for planter {standing.id + 1}"
          checked={standing.is_reusing}
          on.change={session.send(:toggle_reuse(standing.id))}
        />
        "Reuse"
      </label>
    </div>
  </section>
}

view Copies(to: PlanterId) {
  <div class="copies">
    "Copy from"
    for from in 0..planter_count {
      if from == to { continue }
      <button
        aria-label="Copy planter {from + 1} to planter {to + 1}"
        data-tip="Take planter {from + 1}'s soils and watering"
        on.click={session.send(:copy_planter(from, to))}
      >
        "{from + 1}"
      </button>
    }
  </div>
}

view Diary(spells: [Spell], span: Int) {
  <div class="strip diary" aria-hidden="true">
    for k, spell in spells key k {
      <i class="is-{spell.condition.name}" style.width="{percent(spell.steps, span)}%"></i>
    }
  </div>
}

// The bar is as long as the supply, so the part that's empty is still in the barrel.
view Books(account: Account, supply: Int) {
  <div class="books">
    <div class="strip" aria-hidden="true">
      for fate in Fate.all {
        <i class="to-{fate.name}" style.width="{percent(fate.of(account), supply)}%"></i>
      }
    </div>
    <dl>
      for fate in Fate.all {
        <div class="to-{fate.name}">
          <dt>{fate.name}</dt><dd>{fate.of(account).with_commas()}</dd>
        </div>
      }
    </dl>
    <p>"= {account.total().with_commas()} of {supply.with_commas()} mL"</p>
  </div>
}

type Fate = drunk | stored | evaporated | drained

fn Fate.of(self, account: Account) -> Int {
  match self {
    :drunk => account.drunk
    :stored => account.stored
    :evaporated => account.evaporated
    :drained => account.drained
  }
}

fn percent(part: Int, whole: Int) -> F64 { (F64(part) * 100 / F64(whole)).round_to(1) }
