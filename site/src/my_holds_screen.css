.holding { display: grid; grid-template-columns: 10rem 1fr auto; align-items: center; gap: 1rem }
.holding > * { margin: 0 }
.strip { display: grid; grid-template-columns: repeat(auto-fill, minmax(4.75rem, 1fr)); gap: 0.25rem }

@media (width < 50rem) {
  .holding { grid-template-columns: 1fr }
  .strip { grid-template-columns: repeat(auto-fill, minmax(3.25rem, 1fr)) }
}
