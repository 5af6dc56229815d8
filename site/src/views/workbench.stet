// The controls for building a room.
import browser
import icons { Icon }
import ./slider { Slider }
import ../art/pen { Pen }
import ../art/scene
import ../history
import ../keeper
import ../presses/supply
import ../rules/bait { Food }
import ../rules/building { BuildTool }
import ../rules/geometry { Rect }
import ../rules/grid { Cell, Facing }
import ../rules/layout { Layout, most_of_a_food }
import ../rules/made_room { longest_name, name_from }
import ../workshop { title_of }

// One button goes both ways, so that it keeps the focus.
pub view BuildSwitch() {
  <button
    class="build-switch"
    class.go={keeper.is_building}
    class.primary={keeper.is_building}
    aria-label={if keeper.is_building { "Play this room" } else { "Build" }}
    on.click={workshop.build_or_play()}
  >
    if keeper.is_building {
      <Icon name={icons.paw_print}/>"Play this room"
    } else {
      <Icon name={icons.hammer}/><span>"Build"</span>
    }
  </button>
}

pub view Palette() {
  <div class="palette" role="group" aria-label="Building tools">
    for index, tool in workshop.tools key index {
      <button
        class="plain"
        aria-label={title_of(tool)}
        aria-pressed={workshop.tool == tool}
        on.click={workshop.pick(tool)}
      >
        <canvas width="120" height="120" on.mount={draw_sample(element, tool)}></canvas>
        <span class="word">{title_of(tool)}</span>
      </button>
    }
    for facing in Facing.all {
      <button
        class="plain facing facing-{facing.name}"
        aria-label="Face {facing.name}"
        aria-pressed={workshop.stance?.facing == facing}
        disabled={workshop.stance is none}
        on.click={workshop.face(facing)}
      >
        <Icon name={icons.arrow_up}/>
      </button>
    }
  </div>
}

pub view Settings() {
  var typed = ""
  live name = if history.adjusting == :name { @typed } else { keeper.level.title }
  live is_refused = name_from(@name) is none

  <div class="settings">
    <label>
      "Name"
      <input
        value={@name}
        aria-invalid={@is_refused}
        aria-describedby="name-problem"
        autocomplete="off"
        on.input={
          @typed = value
          workshop.rename(value)
        }
        on.keydown.enter={history.finish_adjusting()}
        on.blur={history.finish_adjusting()}
      />
    </label>
    <small id="name-problem" class="danger" role="status">
      if @is_refused { "A name needs 1 to {longest_name} characters." }
    </small>
    <Stock food={:seed} title="Seed"/>
    <Stock food={:mouse} title="Mice"/>
  </div>
}

view Stock(food: Food, title: Str) {
  live count = keeper.level.room.supply.of(food)

  <label class="stock stock-{food.name}">
    {title}
    <Slider
      aria-label="Supply of {title.lower_ascii()}"
      max={most_of_a_food}
      position={@count}
      on.press={supply.press(value, food)}
      on.slide={supply.slide(food, value)}
      on.lift={supply.lift(food)}
      on.call_off={supply.call_off(food)}
      on.step={supply.step(food, value)}
      on.blur={history.finish_adjusting()}
    />
    <strong>{@count}</strong>
  </label>
}

// Each tool is shown by a close look at an empty room in which it has been used.
fn draw_sample(canvas: HTMLCanvasElement, tool: BuildTool) {
  var sample = Layout.empty()
  middle = Cell { column: 12, row: 7 }
  part = match tool {
    :paint(paint) => {
      sample.paint(middle, paint)
      middle.area().grown(60)
    }
    :carry(:griffin) => Rect { left: 2050, top: 3800, right: 2850, bottom: 4600 }
    :carry(:bed) => Rect { left: 7500, top: 1100, right: 8500, bottom: 2100 }
  }

  if Pen.on_blank(canvas, part: part) is some(pen) { scene.draw_still(pen, sample.room()) }
}
