// The bar along the top, with what applies to the whole groove.
import icons { Icon }
import widgets/menus
import ./controls { IconButton }
import ./edits
import ./groove { fastest_tempo, slowest_tempo }
import ./groove_menu { GrooveMenu }
import ./guide
import ./held_keys
import ./history { Direction }
import ./music { Scale, letters }
import ./player
import ./share_menu { ShareMenu }
import ./shuffle
import ./slider { Slider }
import ./studio

pub view Toolbar() {
  <header>
    <h1><img src="/icon.svg" alt=""/>"Green Wave Groove"</h1>
    <div class="group">
      <button class="primary play" on.click={player.toggle()}>
        if player.is_playing {
          <Icon name={icons.pause}/>"Pause"
        } else {
          <Icon name={icons.play}/>"Play"
        }
      </button>
      <IconButton name="Start over with fresh traffic" on.click={player.rewind()}>
        <Icon name={icons.skip_back}/>
      </IconButton>
    </div>
    <div class="group settings">
      <GrooveMenu/>
      <Feel/>
    </div>
    <div class="group tools">
      <IconButton
        name="Shuffle the lights"
        disabled={not shuffle.can_shuffle}
        on.click={shuffle.shuffle_lights()}
      >
        <Icon name={icons.dices}/>
      </IconButton>
      <HistoryButton name="Undo" direction={:back}><Icon name={icons.undo_2}/></HistoryButton>
      <HistoryButton name="Redo" direction={:forward}><Icon name={icons.redo_2}/></HistoryButton>
      <IconButton name="How it works" on.click={guide.open_help()}>
        <Icon name={icons.circle_help}/>
      </IconButton>
      <ShareMenu/>
    </div>
  </header>
}

view HistoryButton(name: Str, direction: Direction, children: view()) {
  <IconButton
    name={name}
    disabled={history.next_deed(direction) is none}
    on.click={player.retrace(direction)}
    on.keydown={held_keys.repeat_on_button(event, direction)}
  >
    children()
  </IconButton>
}

view Feel() {
  live tempo = studio.groove.tempo
  live swing = studio.groove.swing
  live key = studio.groove.key

  <menus.Popover id="feel" popup_label="Tempo and key">
    view label() {
      "{@tempo} bpm · {letters[@key.root]} {@key.scale.title}" <Icon name={icons.chevron_down}/>
    }
    <div class="stack">
      <Slider
        name="Tempo"
        reading="{@tempo} bpm"
        position={@tempo}
        low={slowest_tempo}
        high={fastest_tempo}
        on.slide={edits.adjust(it => it.tempo = value)}
      />
      <Slider
        name="Swing"
        reading="{@swing}%"
        position={@swing}
        low={0}
        high={100}
        on.slide={edits.adjust(it => it.swing = value)}
      />
      <Slider
        name="Key"
        reading={letters[@key.root]}
        position={@key.root}
        low={0}
        high={letters.size - 1}
        on.slide={edits.adjust(it => it.key.root = value)}
      />
      <label class="slider">
        <span>"Scale"</span>
        <select value={@key.scale} on.change={edits.change(it => it.key.scale = value)}>
          for scale in Scale.all { <option value={scale.name}>{scale.title}</option> }
        </select>
      </label>
    </div>
  </menus.Popover>
}
