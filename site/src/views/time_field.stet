// A field for minutes and seconds. What it can't accept is explained, and the old time comes back.
import widgets/toasts
import ../rules/clock

pub view TimeField(seconds: Int, least: Int, most: Int, on.set: Int, ...input) {
  fn accept(typed: Str) {
    if clock.read(typed) is some(time) and least <= time <= most {
      on.set(time)
    } else {
      toasts.show(
        "Enter minutes and seconds, from {clock.show(least)} to {clock.show(most)}.",
        kind: :warning,
      )
    }
  }

  <input
    class="time"
    inputmode="decimal"
    autocomplete="off"
    value={clock.show(seconds)}
    on.change={accept(value)}
    ...
  />
}
