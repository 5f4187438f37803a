// A script editor for comics, with a live proof of the lettering.
import page
import widgets/shortcuts
import widgets/tabs
import widgets/toasts
import widgets/tooltips
import ./editor
import ./faces
import ./masthead { Masthead }
import ./rules/history { History }
import ./rules/note
import ./workspace { Workspace }

// No control saves a comic behind Undo's back.
claim never uses Storage.set except [editor.change, editor.undo_step, editor.redo_step]

claim before Storage.set {
  History.record called or History.undo returned true or History.redo returned true
}

// No note is copied unless its cuts have been fixed and saved.
claim before Clipboard.write { note.fix_cuts called and editor.change returned true }

type Command = undo | redo

const commands: List<shortcuts.Command<Command>> = [
  shortcuts.Command { id: Command.undo, label: "Undo", keys: "mod+z" },
  shortcuts.Command { id: Command.redo, label: "Redo", keys: "mod+shift+z" },
  shortcuts.Command { id: Command.redo, label: "Redo", keys: "mod+y" },
]

view Page() {
  var listener = shortcuts.Listener()

  fn hear(key: KeyEvent) {
    if key.key == "Escape" {
      editor.put_back()
      faces.set_marking(false)
    }

    // A field's own undo would bring back words without their positions, so ours works there too.
    command = @listener.press(KeyEvent { ..key, in_text_field: false }, commands) else return
    match command {
      :undo => editor.undo_step()
      :redo => editor.redo_step()
    }
  }

  // The browser's own Undo, from its menus, would do the same, so it never runs within <main>.
  // A dialog that has a box to type in therefore has to be drawn outside that.
  fn hear_menu(input: TextEvent) {
    if input.input_type is not "historyUndo" | "historyRedo" { return }
    input.prevent_default()

    // It also comes here from a dialog that has nothing of its own left to undo.
    if page.rect("dialog[open]") is not none { return }
    if input.input_type == "historyUndo" { editor.undo_step() } else { editor.redo_step() }
  }

  <div class="app light" on.keydown={hear(event)}>
    <Masthead/>
    if editor.is_save_unreadable {
      <p class="alert danger" role="alert">
        "The comic that this browser saved couldn't be read, so this is the sample."
      </p>
    }
    <main on.beforeinput={hear_menu(event)}>
      <tabs.Panel id="pages" class="workspace"><Workspace/></tabs.Panel>
    </main>
    <tooltips.Tooltips/>
    <toasts.ToastList/>
  </div>
}
