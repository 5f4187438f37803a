// A script editor for comics, with a live proof of the lettering.
import widgets/tabs
import ./editor
import ./proof/sheet { Sheet }

view Page() {
  <main class="light">
    <tabs.Tabs
      id="pages"
      aria-label="Pages"
      items={List.filled_by(editor.comic.pages.size, at => Int(at))}
      selected={editor.page_index}
      on.select={editor.show_page(value)}
    >
      view label(index) { "Page {index + 1}" }
    </tabs.Tabs>
    <tabs.Panel id="pages"><Sheet/></tabs.Panel>
  </main>
}
