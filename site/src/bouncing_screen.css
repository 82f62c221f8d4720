.bounce { display: grid; gap: 0.75rem }
.bounce .row { align-items: start }
.about { flex: 1 1 18rem }
.facts { margin: 0.15rem 0 0; font-size: 0.85rem }
