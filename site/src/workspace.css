aside { display: grid; grid-template: minmax(0, 1fr) auto / minmax(0, 1fr); height: 100% }
