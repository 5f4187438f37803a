// The bar along the top, with the pages and the commands that apply to the whole comic.
import icons { Icon }
import widgets/tabs
import ./editor
import ./file_menu { FileMenu }
import ./rules/structure

fn add_page() {
  if not editor.change(it => structure.add_page(edit it)) { return }
  editor.show_page(editor.comic.pages.size - 1)
}

pub view Masthead() {
  live indexes = List.filled_by(editor.comic.pages.size, at => Int(at))

  task follow_page {
    restart on editor.page_index, editor.page.is_revised()

    Window.scroll_into_view("page-tab-{editor.page_index}")
  }

  <header class="masthead">
    <h1><Icon name={icons.message_circle}/>"Balloon Script"</h1>
    <div class="pages">
      <tabs.Tabs
        id="pages"
        aria-label="Pages"
        items={@indexes}
        selected={editor.page_index}
        on.select={editor.show_page(value)}
      >
        view label(index) {
          <span id="page-tab-{index}">
            "Page {index + 1}"
            if editor.comic.pages.get(index) is some(page) and page.is_revised() {
              <span class="revised" role="img" aria-label="Revised" data-tip="Revised"></span>
            }
          </span>
        }
      </tabs.Tabs>
      <button
        class="ghost icon small"
        aria-label="Add a page"
        data-tip="Add a page"
        on.click={add_page()}
      >
        <Icon name={icons.plus}/>
      </button>
    </div>
    <div class="commands">
      <FileMenu/>
      <button
        class="ghost icon"
        aria-label="Undo"
        data-tip="Undo"
        disabled={not editor.can_undo}
        on.click={editor.undo_step()}
      >
        <Icon name={icons.undo_2}/>
      </button>
      <button
        class="ghost icon"
        aria-label="Redo"
        data-tip="Redo"
        disabled={not editor.can_redo}
        on.click={editor.redo_step()}
      >
        <Icon name={icons.redo_2}/>
      </button>
    </div>
  </header>
}
