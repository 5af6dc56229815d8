// A browser moves a slider's knob as soon as it's touched, before it knows whether the finger has
// come to drag or to scroll. So a pointer's values are only a draft until it's lifted. The
// slider keeps track of the pointer, and whoever draws it keeps the draft.

// A pointer is `lost` once its drag is called off, though it may go on moving the knob.
type Grip = free | held(pointer: Int) | lost

// A pointer sends `press` with its id, any number of `slide`s, and then `lift` or `call_off`. The
// keys send `step`.
pub view Slider(
  position: Int,
  on.press: Int,
  on.slide: Int,
  on.lift,
  on.call_off,
  on.step: Int,
  ...input,
) {
  var grip = Grip.free

  fn press(event: PointerEvent) {
    if event.button != 0 or @grip is :held(_) { return }
    @grip = :held(event.id)
    on.press(event.id)
  }

  fn lift(pointer: Int) {
    if @grip != :held(pointer) { return recover() }
    @grip = :free
    on.lift()
  }

  fn lose() {
    if @grip is not :held(_) { return }
    @grip = :lost
    on.call_off()
  }

  fn recover() {
    if @grip == :lost { @grip = :free }
  }

  <input
    type="range"
    min="0"
    value={position}
    on.input={match @grip {
      :free => on.step(value)
      :held(_) => on.slide(value)
      :lost => {}
    }}
    on.pointerdown={press(event)}
    on.pointerup={lift(event.id)}
    on.pointercancel={lose()}
    on.blur={lose()}
    on.touchend={recover()}
    on.keydown={recover()}
    ...
  />
}
