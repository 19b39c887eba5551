// The bar along the top, which chooses the experiment and the tool, and runs the clock.
import icons { Icon }
import ../controls { Speed, Tool }
import ../rules/clock
import ../rules/experiments { Experiment }
import ./help
import ./session

pub view Bar() {
  <header>
    <div class="group">
      <select aria-label="Experiment" value={session.experiment} on.change={session.begin(value)}>
        for experiment in Experiment.all {
          <option value={experiment.name}>{experiment.title}</option>
        }
      </select>
      <button
        data-tip="Refill the barrel and start over, keeping your soils"
        on.click={session.replant()}
      >
        <Icon name={icons.sprout}/>"Replant"
      </button>
      <button
        class="icon"
        aria-label="Notebook"
        data-tip="Compare this season with earlier ones"
        on.click={session.show_notebook(true)}
      >
        <Icon name={icons.notebook_pen}/>
      </button>
    </div>
    <Tools/>
    <div class="group">
      <span id="clock">{clock.describe(session.latest?.time else clock.morning)}</span>
      <Speeds/>
      <button class="icon ghost" aria-label="Help" on.click={help.open()}>
        <Icon name={icons.circle_question_mark}/>
      </button>
    </div>
  </header>
}

view Tools() {
  <div class="segmented tools" role="group" aria-label="Tools">
    for tool in Tool.all {
      <button aria-pressed={session.settings.tool == tool} on.click={session.pick_up(tool)}>
        match tool {
          :can => <Icon name={icons.shower_head}/>
          :drip => <Icon name={icons.droplet}/>
          :pot => <Icon name={icons.amphora}/>
          :dig => <Icon name={icons.shovel}/>
          else => <i class="swatch of-{tool.name}"></i>
        }
        {tool.label}
      </button>
    }
  </div>
}

view Speeds() {
  <div class="segmented" role="group" aria-label="Speed">
    for speed in Speed.all {
      <button
        aria-label={speed.label}
        aria-pressed={session.settings.speed == speed}
        on.click={session.set_speed(speed)}
      >
        if speed == :paused { <Icon name={icons.pause}/> } else { {speed.label} }
      </button>
    }
  </div>
}
