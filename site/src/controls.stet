// The buttons and settings around the sheet.
import icons { Icon }
import ./studio

pub view EditButtons() {
  <div class="edit-buttons">
    <button disabled={not studio.can_undo} on.click={studio.go_back()}>
      <Icon name={icons.undo_2}/><span>"Undo"</span>
    </button>
    <button disabled={not studio.can_redo} on.click={studio.go_forward()}>
      <Icon name={icons.redo_2}/><span>"Redo"</span>
    </button>
    <button disabled={studio.line.is_empty()} on.click={studio.clear()}>
      <Icon name={icons.eraser}/><span>"Clear"</span>
    </button>
  </div>
}
