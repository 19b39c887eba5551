// The bar along the top, which chooses the experiment, the tool and the view, and runs the clock.
// No control lies over the picture, where it could hide a plant.
import icons { Icon }
import ../controls { Speed, Tool }
import ../rules/clock
import ../rules/experiments { Experiment }
import ../rules/garden { planter_count }
import ./help
import ./session

pub view Bar() {
  <header>
    <div class="group">
      <select aria-label="Experiment" value={session.experiment} on.change={session.begin(value)}>
        for experiment in Experiment.all {
          <option value={experiment.name}>{experiment.title}</option>
        }
      </select>
      <button
        data-tip="Refill the barrel and start over, keeping your soils"
        on.click={session.replant()}
      >
        <Icon name={icons.sprout}/>"Replant"
      </button>
      <button
        class="icon"
        aria-label="Notebook"
        data-tip="Compare this season with earlier ones"
        on.click={session.show_notebook(true)}
      >
        <Icon name={icons.notebook_pen}/>
      </button>
    </div>
    <Tools/>
    <LayerAndUndo/>
    <Views/>
    <div class="group time">
      <span id="clock">{clock.describe(session.latest?.time else clock.morning)}</span>
      <Speeds/>
      <button class="icon ghost" aria-label="Help" on.click={help.open()}>
        <Icon name={icons.circle_question_mark}/>
      </button>
    </div>
  </header>
}

view Tools() {
  <div class="segmented tools" role="group" aria-label="Tools">
    for tool in Tool.all {
      <button aria-pressed={session.settings.tool == tool} on.click={session.pick_up(tool)}>
        match tool {
          :can => <Icon name={icons.shower_head}/>
          :drip => <Icon name={icons.droplet}/>
          :pot => <Icon name={icons.amphora}/>
          :dig => <Icon name={icons.shovel}/>
          :look => <Icon name={icons.eye}/>
          else => <i class="swatch of-{tool.name}"></i>
        }
        {tool.label}
      </button>
    }
  </div>
}

view LayerAndUndo() {
  <div class="group edits">
    <label data-tip="Lay soil in level layers, from wall to wall">
      <input
        type="checkbox"
        role="switch"
        checked={session.settings.is_layering}
        on.change={session.toggle_layering()}
      />
      "Layer"
    </label>
    <button
      class="icon"
      aria-label="Undo"
      data-tip="Undo the last change to a planter"
      disabled={session.latest?.can_undo != true}
      on.click={session.send(:undo)}
    >
      <Icon name={icons.undo_2}/>
    </button>
    <button
      class="icon"
      aria-label="Redo"
      data-tip="Redo it"
      disabled={session.latest?.can_redo != true}
      on.click={session.send(:redo)}
    >
      <Icon name={icons.redo_2}/>
    </button>
  </div>
}

view Views() {
  <div class="group views">
    <div class="segmented" role="group" aria-label="View">
      <button aria-pressed={session.settings.focus is none} on.click={session.focus_on(none)}>
        "All"
      </button>
      for id in 0..planter_count {
        <button
          aria-label="Look closely at planter {id + 1}"
          aria-pressed={session.settings.focus == id}
          on.click={session.focus_on(id)}
        >
          "{id + 1}"
        </button>
      }
    </div>
    <button
      aria-label="Root's view"
      aria-pressed={session.settings.has_lens}
      data-tip="Color the soil by how it suits a root"
      on.click={session.toggle_lens()}
    >
      <Icon name={icons.scan_eye}/><span class="words">"Root's view"</span>
    </button>
  </div>
}

view Speeds() {
  <div class="segmented" role="group" aria-label="Speed">
    for speed in Speed.all {
      <button
        aria-label={speed.label}
        aria-pressed={session.settings.speed == speed}
        on.click={session.set_speed(speed)}
      >
        if speed == :paused { <Icon name={icons.pause}/> } else { {speed.label} }
      </button>
    }
  </div>
}
