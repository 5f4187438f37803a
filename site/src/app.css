.app { display: flex; flex-direction: column; height: 100dvh }
main { flex: 1; min-height: 0 }
.workspace { height: 100%; margin: 0; padding: 0 }
