// Arranges the script and the proof.
import extra/panes { Pane, Panes }
import ./proof/graphic { Graphic }
import ./script/script { Script }

const columns = [
  Pane { label: "Script", size: 370, least: 260, collapses: true },
  Pane { label: "Proof", least: 400 },
]

pub view Workspace() {
  <Panes panes={columns}>
    view pane(index) {
      match index {
        0 => <Script/>
        else => <Graphic/>
      }
    }
  </Panes>
}
