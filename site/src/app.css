.forest { position: relative; isolation: isolate; overflow: clip; color: var(--cream); background: var(--night) }
.game { display: grid; grid-template: auto minmax(200px, 1fr) auto / minmax(0, 1fr); min-height: 100dvh; -webkit-tap-highlight-color: transparent }
.unseen { visibility: hidden }
