// Draws lines of lettering, centered on the origin.
import unicode
import ../rules/stacks
import ../rules/typesetting { Capital, SetWord, cap_height }
import ../rules/words { Word }

pub view Lines(lines: List<List<Word>>) {
  <g class="lettering">
    for at, line in lines key at {
      top = stacks.line_offset(at, lines.size) - cap_height / 2
      <g class="line" transform="translate(0 {top})">
        for position, set in typesetting.set_line(line) key position { <DrawnWord set={set}/> }
      </g>
    }
  </g>
}

view DrawnWord(set: SetWord) {
  <g class="word" transform="translate({set.x} 0)">
    if set.setting is :penned(capitals) {
      for at, capital in capitals key at { <DrawnCapital capital={capital}/> }
    }
    // Behind pen strokes this is transparent, and is there for the browser's Find.
    <text x={set.width / 2} y={cap_height} class.unseen={set.setting is :penned(_)}>
      for at, run in set.word.runs() key at {
        <tspan class.bold={run.has_emphasis()}>{unicode.upper(run.text())}</tspan>
      }
    </text>
  </g>
}

view DrawnCapital(capital: Capital) {
  live place = if capital.is_bold {
    "translate({capital.x + 3} 0) skewX(-11)"
  } else {
    "translate({capital.x} 0)"
  }

  <path d={capital.glyph.strokes} transform={@place} class.bold={capital.is_bold}/>
  if not capital.accents.is_empty() {
    <path
      class="accent"
      d={capital.accents}
      transform="{@place} translate({capital.glyph.width / 2} 0)"
    />
  }
}
