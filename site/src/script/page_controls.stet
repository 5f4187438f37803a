// Chooses a page's layout, and adds, moves and deletes pages and panels, and duplicates panels.
import icons { Icon }
import widgets/menus { Menu, MenuItem }
import ../editor
import ../proof/panels { Rectangle }
import ../rules/comics { Place }
import ../rules/layouts { page_height, page_width }
import ../rules/structure

live is_page_full = editor.page.panels.size == layouts.most_panels

pub view PageControls(index: Int) {
  fn move_to(other: Int) {
    if editor.change(it => it.pages.swap(index, other)) { editor.show_page(other) }
  }

  <div class="page-controls">
    <h2 class="heading">"Page {index + 1}"</h2>
    for layout in layouts.suiting(editor.page.panels.size) {
      <button
        class="plain layout"
        aria-label="{layout.label} layout"
        data-tip="{layout.label} layout"
        aria-pressed={layout == editor.page.layout()}
        on.click={editor.change(it => it.pages[index].chosen_layout = layout)}
      >
        <svg viewBox="0 0 {page_width} {page_height}" aria-hidden="true">
          for at, frame in layout.frames() key at { <Rectangle area={frame.grown(-24)}/> }
        </svg>
      </button>
    }
    <Menu class="ghost icon small" aria-label="Options for this page">
      view label() { <Icon name={icons.ellipsis}/> }
      <MenuItem disabled={index == 0} on.click={move_to(index - 1)}>"Move page earlier"</MenuItem>
      <MenuItem disabled={index + 1 == editor.comic.pages.size} on.click={move_to(index + 1)}>
        "Move page later"
      </MenuItem>
      <MenuItem
        disabled={editor.comic.pages.size == 1}
        on.click={editor.change(it => it.remove(it.pages[index].id))}
      >
        "Delete page"
      </MenuItem>
    </Menu>
  </div>
}

pub view PanelMenu(id: Int, place: Place) {
  live count = editor.page.panels.size

  fn move_to(other: Int) {
    editor.change(it => it.pages[place.page].panels.swap(place.panel, other))
  }

  fn duplicate() {
    if not editor.change(it => structure.duplicate_panel(edit it, place)) { return }

    // The focus alone would only bring the caret into sight.
    field = "description-{editor.page.panels[place.panel + 1].id}"
    Window.scroll_into_view(field)
    Window.focus(field)
  }

  <Menu class="ghost icon small" aria-label="Options for panel {place.panel + 1}">
    view label() { <Icon name={icons.ellipsis}/> }
    <MenuItem disabled={@is_page_full} on.click={add_panel(place.panel + 1)}>
      "Add a panel after this"
    </MenuItem>
    <MenuItem disabled={@is_page_full} on.click={duplicate()}>"Duplicate panel"</MenuItem>
    <MenuItem disabled={place.panel == 0} on.click={move_to(place.panel - 1)}>
      "Move panel earlier"
    </MenuItem>
    <MenuItem disabled={place.panel + 1 == @count} on.click={move_to(place.panel + 1)}>
      "Move panel later"
    </MenuItem>
    <MenuItem disabled={@count == 1} on.click={editor.change(it => it.remove(id))}>
      "Delete panel"
    </MenuItem>
  </Menu>
}

pub view AddPanel() {
  <button class="add-panel" disabled={@is_page_full} on.click={add_panel(editor.page.panels.size)}>
    <Icon name={icons.plus}/>"Add a panel"
  </button>
  if @is_page_full {
    <p class="caption">"A page holds up to {layouts.most_panels} panels."</p>
  }
}

fn add_panel(position: Int) {
  place = Place { page: editor.page_index, panel: position }
  editor.change(it => structure.add_panel(edit it, place))
}
