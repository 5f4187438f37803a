// Bars that compare how crowded the comic's panels are.
import ../editor
import ../rules/comics { Page }
import ../rules/crowding
import ../rules/lettering
import ./note_dialog { AskForCuts }

// The percentage at which a bar fills its track. A longer one is drawn broken.
const full_scale = 50

pub view Chart() {
  task follow_page {
    restart on editor.page_index, editor.page.panels.size

    Window.scroll_into_view("bars-{editor.page_index}")
  }

  <section class="chart" aria-label="Crowding">
    <h2 class="heading">"Where the words crowd the art"</h2>
    <p class="caption">"Balloons’ share of each panel. The line marks {crowding.limit}%."</p>
    <div class="pages">
      for index, page in editor.comic.pages { <PageBars page={page} index={index}/> }
    </div>
    <AskForCuts/>
  </section>
}

view PageBars(page: Page, index: Int) {
  live scenes = lettering.letter_page(page)

  fn go_to(panel: Int) {
    editor.show_page(index)
    editor.select(page.panels[panel].speeches.first().map(speech => :balloon(speech.id, 0)))
    Window.scroll_into_view("panel-{page.panels[panel].id}")
  }

  <div id="bars-{index}" class="page-bars" class.open={index == editor.page_index}>
    <h3>"Page {index + 1}"</h3>
    <div>
      for at, scene in @scenes {
        percent = crowding.percent(scene)
        summary = "Page {index + 1}, panel {at + 1}: {scene.word_count().with_noun("word", "words")}, {percent}%"
        <button
          class="plain panel-bar"
          aria-label={summary}
          data-tip={summary}
          on.click={go_to(at)}
        >
          <span>{at + 1}</span>
          <Bar percent={percent}/>
        </button>
      }
    </div>
  </div>
}

pub view Bar(percent: Int) {
  <span class="gauge" class.over={percent > crowding.limit}>
    <span class="track">
      <span
        class="bar"
        class.broken={percent > full_scale}
        style.width="{min(percent, full_scale) * 100 / full_scale}%"
      ></span>
      <span class="limit" style.left="{crowding.limit * 100 / full_scale}%"></span>
    </span>
    <span class="percent">"{percent}%"</span>
  </span>
}
