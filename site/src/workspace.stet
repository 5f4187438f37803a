// Arranges the script, the proof and the sidebar to suit the window.
import extra/panes { Pane, Panes }
import widgets/tabs
import ./proof/graphic { Graphic }
import ./script/script { Script }
import ./sidebar/chart { Chart }
import ./sidebar/inspector { Inspector }

const narrow = "(width < 940px)"

const columns = [
  Pane { label: "Script", size: 360, least: 260, collapses: true },
  Pane { label: "Proof", least: 400 },
  Pane { label: "Sidebar", size: 320, least: 260, collapses: true },
]

const rows = [Pane { label: "Proof", least: 160 }, Pane { label: "Tools", size: 270, least: 100 }]

table Tool  | label: Str {
  script    | "Script"
  inspector | "Selection"
  chart     | "Crowding"
}

// The one that a narrow window shows.
var tool = Tool.script

pub fn go_to_inspector() {
  @tool = :inspector
  Window.focus("inspector")
}

pub view Workspace() {
  var is_narrow = Window.matches_media(narrow)

  task follow_window {
    loop {
      await Window.wait_for(["resize"])
      @is_narrow = Window.matches_media(narrow)
    }
  }

  if @is_narrow { <Stacked/> } else { <SideBySide/> }
}

view SideBySide() {
  <Panes panes={columns}>
    view pane(index) {
      match index {
        0 => <Script/>
        1 => <Graphic/>
        else => <aside><Inspector/><Chart/></aside>
      }
    }
  </Panes>
}

view Stacked() {
  <Panes panes={rows} is_stacked>
    view pane(index) {
      if index == 0 { <Graphic/> } else { <Drawer/> }
    }
  </Panes>
}

view Drawer() {
  <div class="drawer">
    <tabs.Tabs
      id="tools"
      aria-label="Tools"
      items={Tool.all}
      selected={@tool}
      on.select={@tool = value}
    >
      view label(item) { {item.label} }
    </tabs.Tabs>
    <tabs.Panel id="tools" class="tool">
      match @tool {
        :script => <Script/>
        :inspector => <Inspector/>
        :chart => <Chart/>
      }
    </tabs.Panel>
  </div>
}
