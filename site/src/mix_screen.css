.charts { display: grid; grid-template-columns: repeat(auto-fit, minmax(min(26rem, 100%), 1fr)); gap: 1rem }
section { margin-block: 0 }
hgroup { overflow-wrap: anywhere }
