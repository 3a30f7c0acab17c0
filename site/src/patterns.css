.heat, .bar { background: color-mix(in oklab, var(--primary) var(--depth, 0%), transparent) }

.heat { display: block; padding: .3rem .4rem; white-space: nowrap; border-radius: .4rem; text-align: center }
small { display: inline; color: inherit }
.key { font-size: .85rem }

.bars, .bars div { display: grid; gap: .75rem; margin: 0 }
.bars div { grid-template-columns: 6.5rem 1fr; align-items: center }
.bars dd { display: grid; grid-template-columns: 1fr 4rem; gap: .75rem; align-items: center; margin: 0 }
.track { height: 1.6rem; border: 1px solid var(--border); border-radius: .4rem; overflow: hidden }
.bar { display: block; height: 100% }
.figure { white-space: nowrap }
