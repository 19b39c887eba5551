// What Undo and Redo go through. Their keys and buttons are tested in page/.
import shading { vec2 }
import ../controls { Gesture, Order, Settings }
import ../rules/experiments { Arrangement, Experiment }
import ../world { World }
import ./helpers/deeds { WholeDeed, perform }
import ./helpers/worlds { click, report_of, three_of_mulched_loam, titles }

// What Undo and Redo are offered for.
fn offers(world: World) -> (Bool, Bool) { (report_of(world).can_undo, report_of(world).can_redo) }

test "four Undos take back two copies and two methods, even after Replant" {
  var world = three_of_mulched_loam()
  mine = world.arrangements()
  world.obey(:replant)
  for _ in 0..4 { world.obey(:undo) }
  expect world.arrangements() == Experiment.three_gardeners.arrangements()
  expect offers(world) == (false, true) and not report_of(world).is_rearranged
  for _ in 0..4 { world.obey(:redo) }
  expect world.arrangements() == mine and offers(world) == (true, false)
}

test "Undo and Redo move along a plain list of the arrangements that there have been" (
  deeds: List<WholeDeed>,
) {
  set_time_limit(2m)
  var world = World.new(:three_gardeners), settings = Settings {}, now = 0
  var seen: List<List<Arrangement>> = [world.arrangements()]
  for deed in deeds {
    perform(edit world, edit settings, deed)
    match deed {
      :undo => now = max(now - 1, 0)
      :redo => now = min(now + 1, seen.size - 1)
      :begin(experiment) => (seen, now) = ([experiment.arrangements()], 0)
      else => if world.arrangements() != seen[now] {
        seen.truncate(now + 1)
        seen.push(world.arrangements())
        now += 1
      }
    }

    expect world.arrangements() == seen[now]
    expect world.garden.designs() == seen[now].map(arrangement => arrangement.design)
    expect offers(world) == (now > 0, now < seen.size - 1)
    world.advance(settings, 0.05)
  }
}

test "Undo goes back through the last hundred changes" {
  var world = World.new(:three_soils), seen = List<List<Arrangement>>()
  for k in 0..120 {
    seen.push(world.arrangements())
    click(edit world, :drip, 0, k % 35 + 1)
  }

  for earlier in reverse seen[20..] {
    world.obey(:undo)
    expect world.arrangements() == earlier
  }

  expect offers(world) == (false, true)
}

test "Undo in the middle of a stroke takes it back, and ends it" {
  var world = World.new(:three_soils)
  world.obey(:water_by(2, :can))
  before = world.arrangements()

  // Escape doesn't split the stroke.
  onward = Gesture.nudge(vec2(48, 0), none)
  for gesture in [Gesture.nudge(vec2(0, 0), none), :press_here, :drop_layer, onward] {
    world.use_tool(gesture, :sand)
  }

  world.obey(:undo)
  for gesture in [onward, :release] { world.use_tool(gesture, :sand) }
  expect world.arrangements() == before
  world.obey(:redo)
  expect titles(world) == ["Your own mix", "Your own mix", "Gravel"]
}

test "a method, a switch or a copy in the middle of a stroke is an edit of its own" {
  row = Experiment.detours.arrangements()[0]
  orders = [Order.water_by(2, :can), :toggle_reuse(2), :copy_planter(1, 2), :copy_row(row, 2)]
  var world = World.new(:three_soils), seen: List<List<Arrangement>> = [world.arrangements()]
  for gesture in [Gesture.nudge(vec2(0, 0), none), :press_here] { world.use_tool(gesture, :sand) }
  seen.push(world.arrangements())
  world.obey(orders[each(0..orders.size)])
  seen.push(world.arrangements())
  for gesture in [Gesture.nudge(vec2(0, 9), none), :release] { world.use_tool(gesture, :sand) }

  for earlier in reverse seen {
    expect world.arrangements() != earlier
    world.obey(:undo)
    expect world.arrangements() == earlier
  }
}
