.today { display: grid; gap: 2rem; grid-template-columns: 20rem minmax(0, 1fr); align-items: start }
.conditions { position: sticky; top: 5rem }
.conditions h1 { font-size: 1.35rem }
.conditions input[inputmode] { font-size: 1.15rem }

@media (max-width: 52rem) {
  .today { grid-template-columns: minmax(0, 1fr) }
  .conditions { position: static }
}
