import icons { Icon }
import uploads { FileButton }
import widgets/menus { Menu, MenuItem }
import ../rules/examples { Example }
import ../state/files

pub view DesignMenu() {
  <Menu class="ghost">
    view label() { "Examples" <Icon name={icons.chevron_down}/> }
    for example in Example.all {
      <MenuItem on.click={files.open_example(example)}>{example.title}</MenuItem>
    }
  </Menu>
  <FileButton
    class="ghost"
    accept=".json"
    multiple={false}
    data-tip="Open a saved design"
    on.files={for file in value { files.open_file(file) }}
  >
    "Open"
  </FileButton>
  <button class="ghost" data-tip="Save this design to a file" on.click={files.save_file()}>
    "Save"
  </button>
}
