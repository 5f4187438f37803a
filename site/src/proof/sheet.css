#sheet { display: block; overflow: visible; user-select: none }
