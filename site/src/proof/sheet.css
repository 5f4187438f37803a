#sheet { display: block; width: 100%; background: white; user-select: none }
