// Arranges the script, the proof and the sidebar.
import extra/panes { Pane, Panes }
import ./proof/graphic { Graphic }
import ./script/script { Script }
import ./sidebar/chart { Chart }
import ./sidebar/inspector { Inspector }

const columns = [
  Pane { label: "Script", size: 360, least: 260, collapses: true },
  Pane { label: "Proof", least: 380 },
  Pane { label: "Sidebar", size: 320, least: 260, collapses: true },
]

pub view Workspace() {
  <Panes panes={columns}>
    view pane(index) {
      match index {
        0 => <Script/>
        1 => <Graphic/>
        else => <aside><Inspector/><Chart/></aside>
      }
    }
  </Panes>
}
