/* Its height is fixed, so that the buttons below don't move while the clock runs. */
.decisions { position: relative; display: flex; flex: none; flex-direction: column; height: 11rem; padding: 0.5rem 0.75rem; border: 1px solid transparent; border-radius: var(--radius); outline: none; background: var(--panel) }
.pressing { border-color: var(--caution) }
.opened-out { height: auto; max-height: 60dvh; padding-bottom: 1rem }

/* This sits on the box's lower edge, where it takes no room from the items. */
.more { position: absolute; z-index: 1; bottom: -0.7rem; left: 50%; height: 1.5rem; min-height: 0; padding: 0 0.7rem; border-radius: 1rem; background: var(--caution); color: #0b1119; font-size: 0.85rem; font-weight: 600; translate: -50% }

header { display: flex; align-items: center; justify-content: space-between; gap: 0.5rem }
h2 { margin: 0; font-size: 1rem }
select { width: auto }

ul { display: flex; flex: 1; flex-direction: column; gap: 0.3rem; margin: 0.4rem 0 0.35rem; padding: 0; overflow: auto; list-style: none }

/* On a phone, the box grows to show every item. */
@media (max-width: 32rem) {
  .decisions { height: auto; min-height: 11rem; max-height: none }
  .more { display: none }
}
