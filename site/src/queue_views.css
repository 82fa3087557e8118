.queue { display: grid; gap: 0.4rem; padding: 0.5rem; border: 1px solid var(--border); border-radius: var(--radius); font-size: 0.8125rem }
.queue.mine { border-color: var(--primary); box-shadow: 0 0 0 1px var(--primary) }

/* This keeps its height as the queue changes, so that no button moves from under a finger. */
.state { display: grid; align-content: start; min-height: 3lh; font-variant-numeric: tabular-nums }
.holder { overflow: hidden; text-overflow: ellipsis; white-space: nowrap }

.glance { display: grid; align-content: start; width: 4.5rem; min-height: 4lh; font-size: 0.75rem; font-weight: normal; line-height: 1.25; text-align: center }
