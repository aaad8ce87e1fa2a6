// The buttons that act on the whole anthology.
import icons { Icon }
import uploads { FileButton }
import widgets/menus { Menu, MenuItem }
import ../desk
import ../files

pub view TopBar() {
  <div class="row">
    if desk.is_sample {
      <span class="muted wide-only">"This is a sample workshop."</span>
      <button class="small" on.click={files.start_new()}>"Start your own"</button>
    }
    <button
      class="ghost icon"
      aria-label="Undo"
      data-tip="Undo"
      disabled={not desk.can_undo}
      on.click={desk.step_back()}
    >
      <Icon name={icons.undo_2}/>
    </button>
    <button
      class="ghost icon"
      aria-label="Redo"
      data-tip="Redo"
      disabled={not desk.can_redo}
      on.click={desk.step_forward()}
    >
      <Icon name={icons.redo_2}/>
    </button>
    <FileButton
      class="ghost icon"
      aria-label="Open a saved copy"
      data-tip="Open a saved copy"
      accept=".json"
      multiple={false}
      on.files={for file in value { files.open_copy(file) }}
    >
      <Icon name={icons.folder_open}/>
    </FileButton>
    <FileMenu/>
  </div>
}

view FileMenu() {
  <Menu class="ghost">
    view label() { "File" <Icon name={icons.chevron_down}/> }
    if not desk.current.stories.is_empty() {
      <MenuItem on.click={files.download_plan()}>"Download the printer’s plan"</MenuItem>
      <MenuItem on.click={files.download_copy()}>"Save a copy"</MenuItem>
      <MenuItem on.click={files.start_new()}>"Start a new anthology"</MenuItem>
    }
    <MenuItem on.click={files.open_sample()}>"Open the sample"</MenuItem>
  </Menu>
}
