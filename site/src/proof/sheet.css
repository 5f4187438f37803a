#sheet { display: block; overflow: visible; user-select: none }

/* Only the paper and the grips hear the pointer. */
#sheet > :global(:not(#paper, .grip)) { pointer-events: none }
#paper { fill: white }
#paper.marking { cursor: crosshair }
