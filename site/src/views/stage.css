.stage { position: relative; display: grid; grid-template-columns: 1fr clamp(118px, 23%, 340px) }
