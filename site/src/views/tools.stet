// The controls for laying bait.
import icons { Icon }
import ../edits
import ../hint
import ../history
import ../keeper
import ../rules/bait { Food }
import ../rules/stroke { Tool }

pub view Tools() {
  <div class="tools" role="group" aria-label="Tools">
    <Sack tool={:seed} food={:seed} title="Birdseed" eater="eagle"><Icon name={icons.wheat}/></Sack>
    <Sack tool={:mice} food={:mouse} title="Toy mice" eater="lion"><Icon name={icons.rat}/></Sack>
    <button aria-label="Move" aria-pressed={keeper.tool == :hand} on.click={keeper.pick(:hand)}>
      <Icon name={icons.hand}/><span class="word">"Move"</span>
    </button>
    <button aria-label="Sweep" aria-pressed={keeper.tool == :broom} on.click={keeper.pick(:broom)}>
      <Icon name={icons.brush_cleaning}/><span class="word">"Sweep"</span>
    </button>
  </div>
}

view Sack(tool: Tool, food: Food, title: Str, eater: Str, children: view()) {
  live left = keeper.plan.left(food)

  <button
    class="plain sack sack-{food.name}"
    aria-label={title}
    aria-describedby="left-{food.name}"
    aria-pressed={keeper.tool == tool}
    on.click={keeper.pick(tool)}
  >
    children()
    <span class="name"><strong>{title}</strong><small>"for the {eater}"</small></span>
    <span class="left" id="left-{food.name}"><strong>{@left}</strong>" left"</span>
    <span class="pips">
      for pip in 0..keeper.level.room.supply.of(food) { <i class.used={pip >= @left}></i> }
    </span>
  </button>
}

pub view EditingBar() {
  <div class="row">
    <button class="ghost" disabled={not history.can_undo} on.click={edits.undo()}>
      <Icon name={icons.undo_2}/>"Undo"
    </button>
    <button class="ghost" disabled={not history.can_redo} on.click={edits.redo()}>
      <Icon name={icons.redo_2}/>"Redo"
    </button>
    if not keeper.is_building {
      <button class="ghost" disabled={keeper.plan.baits.is_empty()} on.click={edits.clear()}>
        <Icon name={icons.eraser}/>"Clear"
      </button>
    }
    <button
      class="ghost end"
      disabled={keeper.lacks_record}
      aria-pressed={hint.is_on}
      on.click={hint.switch()}
    >
      <Icon name={icons.lightbulb}/>"Hint"
    </button>
  </div>
}
