.today { display: grid; gap: 2rem; grid-template-columns: 20rem minmax(0, 1fr); align-items: start }
.conditions { position: sticky; top: 5rem }
.conditions h1 { font-size: 1.35rem }
.conditions input[inputmode] { font-size: 1.15rem }

.way-to-plan { display: flex; flex-wrap: wrap; align-items: center; justify-content: space-between; gap: .6rem 1rem; background: var(--shallows) }
.way-to-plan p { margin: 0 }
.way-to-plan strong { display: block }

@media (max-width: 52rem) {
  .today { grid-template-columns: minmax(0, 1fr) }
  .conditions { position: static }
}
