.call { flex-wrap: wrap; padding-block: .9rem }
.call > div { display: grid; justify-items: start; gap: .2rem; flex: 1 1 16rem }
.name { font-size: 1.1rem; font-weight: 600 }
.accept { color: var(--tint); border-color: var(--tint) }
