path {
  fill: none;
  stroke: var(--ink);
  stroke-width: 2.6;
  stroke-linecap: round;
  stroke-linejoin: round;
}
path.bold { stroke-width: 4.3 }
path.accent { stroke-width: 2.1 }

text { fill: var(--ink); font: 26px "Comic Sans MS", "Chalkboard SE", sans-serif; text-anchor: middle }
text.unseen { fill: transparent }
tspan.bold { font-weight: bold; font-style: italic }
