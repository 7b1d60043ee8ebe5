h2 { margin: 0; font-size: 1.35rem; line-height: 1.15 }
p { margin: 0; color: var(--muted-foreground) }
b { color: var(--foreground); font-weight: 600 }
.prompt { color: var(--sun) }

dl { display: grid; grid-template-columns: 1fr 1fr; gap: 0.5rem; margin: 0 }
dl div { padding: 0.45rem 0.7rem; border-radius: 8px; background: var(--muted) }
dt { color: var(--muted-foreground); font-size: 0.75rem }
dd { margin: 0; font-size: 1.2rem; font-weight: 700; font-variant-numeric: tabular-nums }

ul { display: grid; gap: 0.35rem; margin: 0; padding: 0; list-style: none }
li { display: flex; align-items: center; gap: 0.6rem; margin: 0; color: var(--muted-foreground); font-size: 0.8rem; line-height: 1.25 }
.key { display: grid; flex: none; place-items: center; width: 2rem }
i { display: grid; place-items: center; font-size: 0.68rem; font-style: normal; font-weight: 700 }

.field {
  width: 28px;
  height: 28px;
  border: 3px solid;
  border-color: #ffc53d #b79cff #3b4760 #3b4760;
  border-radius: 50%;
  background: #0a7cf0;
  box-shadow: inset 0 0 0 1px #0d1424;
  color: white;
}

.held { border-color: white #3b4760 #3b4760 }
.bus { width: 24px; height: 15px; border-radius: 4px; background: linear-gradient(90deg, #6ee7b7 45%, #ffc53d 45%); color: #0d1424 }
.rival { width: 8px; height: 8px; border-radius: 50%; background: #b79cff }
.road { width: 28px; height: 4px; background: linear-gradient(90deg, #ff9f43 46%, #0000 46% 54%, #f43f5e 54%) }
.center { width: 28px; border-top: 2px dashed #ffe096 }
.veil { width: 28px; height: 12px; border-radius: 3px; background: linear-gradient(90deg, #4a7a50 33%, #8ba892 33% 66%, #ccd5e0 66%) }
