// A script editor for comics, with a live proof of the lettering.
import widgets/tabs
import ./editor
import ./proof/graphic { Graphic }

view Page() {
  <div class="app light">
    <tabs.Tabs
      id="pages"
      aria-label="Pages"
      items={List.filled_by(editor.comic.pages.size, at => Int(at))}
      selected={editor.page_index}
      on.select={editor.show_page(value)}
    >
      view label(index) { "Page {index + 1}" }
    </tabs.Tabs>
    <main><tabs.Panel id="pages" class="workspace"><Graphic/></tabs.Panel></main>
  </div>
}
