// The buttons and settings around the sheet.
import icons { Icon }
import widgets/dialog
import ./examples { Example }
import ./help { HelpButton }
import ./ringing
import ./sharing
import ./sheet
import ./studio
import ./texture { Texture }
import ./tone { Voice }
import ./verdict

pub view RingButton() {
  <button class="primary ring" disabled={not ringing.can_ring} on.click={ringing.start_or_stop()}>
    if ringing.is_ringing {
      <Icon name={icons.square}/>"Stop"
    } else {
      <Icon name={icons.bell_ring}/>"Ring it"
    }
  </button>
}

pub view EditButtons() {
  <div class="edit-buttons">
    <button disabled={not studio.can_undo} on.click={studio.go_back()}>
      <Icon name={icons.undo_2}/><span>"Undo"</span>
    </button>
    <button disabled={not studio.can_redo} on.click={studio.go_forward()}>
      <Icon name={icons.redo_2}/><span>"Redo"</span>
    </button>
    <button disabled={studio.line.is_empty()} on.click={studio.clear()}>
      <Icon name={icons.eraser}/><span>"Clear"</span>
    </button>
  </div>
}

pub view MethodSwitch() {
  <Switch
    label="Repeat as a method"
    is_on={studio.current.is_method()}
    on.flip={studio.set_is_method(value)}
  />
}

pub view Outcome() {
  <div class="outcome">
    <Verdict/>
    <div class="extras"><ShareButton/><HelpButton/></div>
  </div>
}

view ShareButton() {
  <button on.click={sharing.copy_link()}><Icon name={icons.link}/>"Copy link"</button>
}

view Verdict() {
  <div class="verdict" role="status">
    for i, remark in verdict.remarks(studio.current, studio.plait) key i {
      icon = match remark.mood {
        :good => icons.check
        :flawed => icons.triangle_alert
        :neutral => icons.info
      }
      <p class={remark.mood.name}><Icon name={icon}/><span>{remark.text}</span></p>
    }
  </div>
}

pub view SettingsButton(on.open) {
  <button class="open-drawer" aria-haspopup="dialog" on.click={on.open()}>
    <Icon name={icons.sliders_horizontal}/><span>"Settings"</span>
  </button>
}

pub view VerdictButton(on.open) {
  <button class="open-verdict small" aria-haspopup="dialog" on.click={on.open()}>"Verdict"</button>
}

pub type DrawerPart = settings | verdict

// A phone has no room for the settings beside the course, so they open over it. That covers the
// toolbar, so there's a button here for listening again. An example closes it, to show its plait.
pub view SettingsDrawer(opens_at: DrawerPart, on.close) {
  task show_verdict {
    run while opens_at == :verdict

    await next_draw()
    Window.focus("drawer-verdict")
    Window.scroll_to("drawer-verdict")
  }

  <dialog.Sheet side={:bottom} class="drawer" aria-label="Settings" on.close={on.close()}>
    <div class="drawer-body">
      <Settings on.pick={on.close()}/>
      // On the page this follows the course, which can be ten screens long. Here it comes last, so
      // that no setting moves when it grows.
      if studio.current.is_method() {
        <section id="drawer-verdict" tabindex="-1"><h2>"The verdict"</h2><Outcome/></section>
      }
    </div>
    <footer>
      <RingButton/>
      <button on.click={on.close()}><Icon name={icons.x}/>"Close"</button>
    </footer>
  </dialog.Sheet>
}

pub view Settings(on.pick) {
  <Examples on.pick={on.pick()}/>
  <WeaveSettings/>
  <SoundSettings/>
}

view Examples(on.pick) {
  <section>
    <h2>"Lines to try"</h2>
    <div class="examples">
      for example in Example.all {
        drawing = example.drawing()
        <button
          class="plain bell-{drawing[0] + 1}"
          aria-label={example.label}
          on.click={
            studio.pick(example)
            ringing.ring_new_line()
            on.pick()
          }
        >
          <svg
            viewBox="0 {sheet.y_of(0)} {sheet.width} {sheet.y_of(drawing.size - 1) - sheet.y_of(0)}"
            preserveAspectRatio="none"
            aria-hidden="true"
          >
            <path d={sheet.strand(drawing, 0, drawing.size - 1)}/>
          </svg>
          <span>{example.label}<small>{example.hint}</small></span>
        </button>
      }
    </div>
  </section>
}

view WeaveSettings() {
  live options = studio.current.options

  <section>
    <h2>"The other five"</h2>
    <div class="segmented" role="group" aria-label="Texture">
      for texture in Texture.all {
        <button aria-pressed={texture == @options.texture} on.click={studio.set_texture(texture)}>
          {texture.label}
        </button>
      }
    </div>
    <p class="hint">{@options.texture.hint}</p>
    <Switch
      label="Tenor behind"
      is_on={@options.is_tenor_behind}
      on.flip={studio.set_is_tenor_behind(value)}
    />
    <button disabled={not studio.current.has_steps()} on.click={studio.weave_again()}>
      <Icon name={icons.shuffle}/>"Weave again"
    </button>
    <Switch
      label="Add rows to get home"
      is_on={@options.brings_home}
      is_disabled={studio.current.is_method()}
      on.flip={studio.set_brings_home(value)}
    />
  </section>
}

view SoundSettings() {
  <section>
    <h2>"The sound"</h2>
    <div class="segmented" role="group" aria-label="Bells">
      for voice in Voice.all {
        <button aria-pressed={voice == ringing.voice} on.click={ringing.set_voice(voice)}>
          {voice.label}
        </button>
      }
    </div>
    <div class="pace">
      <input
        type="range"
        aria-label="Pace"
        min="20"
        max="70"
        value={ringing.rows_a_minute}
        on.input={ringing.set_pace(value)}
      />
      <span class="hint">"{ringing.rows_a_minute} rows a minute"</span>
    </div>
    <Switch
      label="Make my bell louder"
      is_on={ringing.brings_out_own_bell}
      on.flip={ringing.set_brings_out_own_bell(value)}
    />
    <Switch
      label="Ring each new line"
      is_on={ringing.rings_new_lines}
      on.flip={ringing.set_rings_new_lines(value)}
    />
  </section>
}

view Switch(label: Str, is_on: Bool, is_disabled: Bool = false, on.flip: Bool) {
  <label>
    <input
      type="checkbox"
      role="switch"
      checked={is_on}
      disabled={is_disabled}
      on.change={on.flip(checked)}
    />
    {label}
  </label>
}
