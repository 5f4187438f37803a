input { width: 100% }
button { margin-top: 12px }
