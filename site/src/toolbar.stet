// Pausing, hurrying, sound and help, as buttons and as keys.
import icons { Icon }
import widgets/dialog
import widgets/shortcuts { Command }
import ./controls
import ./session
import ./sound

type Action = land | pause | hurry | sound | help

const commands: List<Command<Action>> = [
  Command { id: :land, label: "Land, or stay up", keys: "l" },
  Command { id: :pause, label: "Pause", keys: "p" },
  Command { id: :hurry, label: "Hurry the night along", keys: "f" },
  Command { id: :sound, label: "Sound", keys: "m" },
  Command { id: :help, label: "How to fly", keys: "?" },
]

var listener = shortcuts.Listener()

pub fn press_key(event: KeyEvent) {
  if session.phase != :flying or event.repeat { return }
  match @listener.press(event, commands) else return {
    :land => controls.toggle_landing()
    :pause => session.toggle_pause()
    :hurry => session.toggle_hurry()
    :sound => sound.toggle()
    :help => session.show_help(true)
  }
}

pub view Toolbar() {
  <div class="toolbar">
    <Toggle label="Pause" keys="P" is_on={session.is_paused} on.click={session.toggle_pause()}>
      <Icon name={icons.pause}/>
    </Toggle>
    <Toggle label="Hurry" keys="F" is_on={session.is_hurrying} on.click={session.toggle_hurry()}>
      <Icon name={icons.fast_forward}/>
    </Toggle>
    <Toggle label="Sound" keys="M" is_on={sound.is_on} on.click={sound.toggle()}>
      <Icon name={if sound.is_on { icons.volume_2 } else { icons.volume_x }}/>
    </Toggle>
    <button
      aria-label="How to fly"
      data-tip="How to fly"
      data-tip-keys="?"
      on.click={session.show_help(true)}
    >
      <Icon name={icons.circle_question_mark}/>
    </button>
  </div>
}

view Toggle(label: Str, keys: Str, is_on: Bool, children: view(), ...button) {
  <button aria-label={label} aria-pressed={is_on} data-tip={label} data-tip-keys={keys} ...>
    children()
  </button>
}

pub view Help() {
  <dialog.Dialog class="help" aria-label="How to fly" on.close={session.show_help(false)}>
    <h2 tabindex="-1" autofocus>"How to fly"</h2>
    <p>
      <b>"You choose only your height. "</b>
      "Hold Rise or Sink, or the up and down arrow keys, or pick a height on the chart. Each layer "
      "of air blows its own way."
    </p>
    <p>
      <b>"Look around, "</b>
      "by dragging, or with the left and right arrow keys, Page Up and Page Down. A layer goes on "
      "your chart when you fly in it, or turn to face smoke, a flag or a balloon that's in it and "
      "near enough to read."
    </p>
    <p>
      <b>"The star "</b>
      "is on the wind on your chart that points most nearly toward your goal: the place that you "
      "chose in the list, or else the next sight, or home. If none is within 45°, it's on the valley "
      "air if your goal is further south or right below you. Otherwise there's no star, so rise, sink "
      "or look around to find a wind."
    </p>
    if session.winds == :turning {
      <p>
        <b>"The winds turn. "</b>
        "Every ten minutes there's a change, which lasts two, and two layers aloft trade "
        "directions. Your chart gives each wind as you last flew in it or saw it marked. If there has "
        "been a change since, its line is in doubt, and is faded with a “?” until you read it again. "
        "The valley air never changes."
      </p>
    }
    <p>
      <b>"Drift over a sight, "</b>
      "at any height, and it's sketched in your log. The numbered ones lie along a trial flight "
      "that was made in tonight's wind, and a dotted ring shows how close to pass. There are "
      "others to find."
    </p>
    <p>
      <b>"To get home, sink into a valley. "</b>
      "Its cool air slides down to the launch field. You can land wherever you like, and the gas "
      "lasts until midnight."
    </p>
    <shortcuts.Sheet commands={commands}/>
    <button class="primary" on.click={session.show_help(false)}>"Back to the basket"</button>
  </dialog.Dialog>
}
