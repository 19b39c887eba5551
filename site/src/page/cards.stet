// The cards under the picture: one for the barrel, and one for each planter.
import ../report { Card, Report }
import ../rules/clock
import ../rules/design { Method }
import ../rules/garden { PlanterId, harvest, planter_count, share }
import ../rules/ledger { Account, Ledger }
import ../rules/plant { Spell }
import ../rules/units { milliliter, steps_per_day }
import ./session

// A diary has room for this many days, unless a plant lives longer.
const usual_season_days = 32

pub view Cards(report: Report) {
  live longest = report.cards.map(card => card.diary.sum(spell => spell.steps)).max()

  <div class="cards">
    <BarrelCard ledger={report.ledger}/>
    for card in report.cards {
      <PlanterCard card={card} span={max(@longest else 0, usual_season_days * steps_per_day)}/>
    }
  </div>
}

view BarrelCard(ledger: Ledger) {
  <section id="barrel" aria-label="Rain barrel">
    <header>
      <h2>"Rain barrel"</h2>
      <p class="score"><strong>{ledger.in_barrel.with_commas()}</strong>" mL left"</p>
    </header>
    <label class="middle" data-tip="What each planter is given, whichever way it's watered">
      <input
        type="range"
        aria-label="Daily ration"
        min="100"
        max="800"
        step="25"
        value={session.settings.ration}
        on.input={session.set_ration(value)}
      />
      <span id="ration">"{session.settings.ration} mL a day each"</span>
    </label>
    <Books account={ledger.whole} supply={harvest / milliliter}/>
  </section>
}

view PlanterCard(card: Card, span: Int) {
  <section id="planter-{card.id + 1}" aria-label="Planter {card.id + 1}">
    <header>
      <h2>{card.title}</h2>
      <p class="score"><strong>{card.healthy_days.to_fixed(1)}</strong>" healthy days"</p>
    </header>
    <div class="middle">
      <span class="condition is-{card.condition.name}">{card.condition.label}</span>
      <Diary spells={card.diary} span={span}/>
      <select
        aria-label="Watering for planter {card.id + 1}"
        value={card.method}
        on.change={session.send(:water_by(card.id, value))}
      >
        for method in Method.all { <option value={method.name}>{method.label}</option> }
      </select>
    </div>
    if card.resumes_at is some(time) {
      <p class="ahead">"Watered ahead. Resumes {clock.describe_to_the_minute(time)}"</p>
    }
    <Books account={card.account} supply={share / milliliter}/>
    <div class="foot">
      <Copies to={card.id}/>
      <label data-tip="Empty its bowl into the barrel each morning">
        <input
          type="checkbox"
          role="switch"
          aria-label="Reuse for planter {card.id + 1}"
          checked={card.is_reusing}
          on.change={session.send(:toggle_reuse(card.id))}
        />
        "Reuse"
      </label>
    </div>
  </section>
}

view Copies(to: PlanterId) {
  <div class="copies">
    "Copy from"
    for from in 0..planter_count {
      if from == to { continue }
      <button
        aria-label="Copy planter {from + 1} to planter {to + 1}"
        data-tip="Take planter {from + 1}'s soils and watering"
        on.click={session.send(:copy_planter(from, to))}
      >
        "{from + 1}"
      </button>
    }
  </div>
}

view Diary(spells: [Spell], span: Int) {
  <div class="strip diary" aria-hidden="true">
    for k, spell in spells key k {
      <i class="is-{spell.condition.name}" style.width="{percent(spell.steps, span)}%"></i>
    }
  </div>
}

// The bar is as long as the supply, so the part that's empty is still in the barrel.
view Books(account: Account, supply: Int) {
  <div class="books">
    <div class="strip" aria-hidden="true">
      for fate in Fate.all {
        <i class="to-{fate.name}" style.width="{percent(fate.of(account), supply)}%"></i>
      }
    </div>
    <dl>
      for fate in Fate.all {
        <div class="to-{fate.name}">
          <dt>{fate.name}</dt><dd>{fate.of(account).with_commas()}</dd>
        </div>
      }
    </dl>
    <p>"= {account.total().with_commas()} of {supply.with_commas()} mL"</p>
  </div>
}

type Fate = drunk | stored | evaporated | drained

fn Fate.of(self, account: Account) -> Int {
  match self {
    :drunk => account.drunk
    :stored => account.stored
    :evaporated => account.evaporated
    :drained => account.drained
  }
}

fn percent(part: Int, whole: Int) -> F64 { (F64(part) * 100 / F64(whole)).round_to(1) }
