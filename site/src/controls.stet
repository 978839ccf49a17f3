// The buttons and settings around the sheet.
import icons { Icon }
import ./studio
import ./texture { Texture }
import ./verdict

pub view EditButtons() {
  <div class="edit-buttons">
    <button disabled={not studio.can_undo} on.click={studio.go_back()}>
      <Icon name={icons.undo_2}/><span>"Undo"</span>
    </button>
    <button disabled={not studio.can_redo} on.click={studio.go_forward()}>
      <Icon name={icons.redo_2}/><span>"Redo"</span>
    </button>
    <button disabled={studio.line.is_empty()} on.click={studio.clear()}>
      <Icon name={icons.eraser}/><span>"Clear"</span>
    </button>
  </div>
}

pub view Verdict() {
  <div class="verdict" role="status">
    for i, remark in verdict.remarks(studio.current, studio.plait) key i {
      icon = match remark.mood {
        :good => icons.check
        :flawed => icons.triangle_alert
        :neutral => icons.info
      }
      <p class={remark.mood.name}><Icon name={icon}/><span>{remark.text}</span></p>
    }
  </div>
}

pub view WeaveSettings() {
  live options = studio.current.options

  <section>
    <h2>"The other five"</h2>
    <div class="segmented" role="group" aria-label="Texture">
      for texture in Texture.all {
        <button aria-pressed={texture == @options.texture} on.click={studio.set_texture(texture)}>
          {texture.label}
        </button>
      }
    </div>
    <p class="hint">{@options.texture.hint}</p>
    <button disabled={studio.current.drawing.size <= 1} on.click={studio.weave_again()}>
      <Icon name={icons.shuffle}/>"Weave again"
    </button>
    <label>
      <input
        type="checkbox"
        role="switch"
        checked={@options.brings_home}
        on.change={studio.set_brings_home(checked)}
      />
      "Add rows to get home"
    </label>
  </section>
}
