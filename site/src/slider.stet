// A slider with its name, its reading and a hint, which a finger can scroll past.

// The browser moves a slider as soon as a finger lands on it, before it knows whether that's to
// scroll. So a touch gives no order until it has gone clearly sideways, or has lifted as a tap.
type Touch = resting(offered: Int?) | dragging | swiping

// How many pixels a finger may stray and still be resting.
const wobble = 16.0

pub view Slider(
  name: Str,
  shown: Str,
  low: Int,
  high: Int,
  step: Int = 1,
  setting: Int,
  on.slide: Int,
  children: view(),
) {
  var touch: Touch? = none
  var landed = (0.0, 0.0)

  fn follow(pointer: PointerEvent) {
    if @touch is not some(:resting(_)) { return }
    (across, along) = ((pointer.client_x - @landed.0).abs(), (pointer.client_y - @landed.1).abs())
    if max(across, along) > wobble {
      @touch = if across > 1.5 * along { :dragging } else { :swiping }
    }
  }

  fn offer(offered: Int) {
    match @touch {
      none | some(:dragging) => on.slide(offered)
      some(:resting(_)) => @touch = :resting(offered)
      some(:swiping) => {}
    }
  }

  // Once the page scrolls, no more pointer events come. So it's the touch's own end that's heard.
  <label class="slider">
    <span>{name}</span>
    <b>{shown}</b>
    <input
      type="range"
      aria-label={name}
      aria-valuetext={shown}
      min={low}
      max={high}
      step={step}
      value={setting}
      on.pointerdown={@landed = (event.client_x, event.client_y)}
      on.pointermove={follow(event)}
      on.pointerup={if @touch is some(:resting(some(tapped))) { on.slide(tapped) }}
      on.touchstart={@touch = :resting(none)}
      on.touchend={@touch = none}
      on.touchcancel={@touch = none}
      on.input={offer(value)}
    />
    <small>children()</small>
  </label>
}
