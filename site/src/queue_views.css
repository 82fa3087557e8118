.queue { display: flex; flex-wrap: wrap; align-items: center; gap: 0.4rem; padding: 0.5rem; border: 1px solid var(--border); border-radius: var(--radius); font-size: 0.8125rem }
.queue.mine { border-color: var(--primary); box-shadow: 0 0 0 1px var(--primary) }

/* This keeps its height as the queue changes, so that no button moves from under a finger. */
.state { flex: 1 1 7rem; min-width: 0; display: grid; align-content: start; min-height: 3lh; font-variant-numeric: tabular-nums }
.holder { overflow: hidden; text-overflow: ellipsis; white-space: nowrap }

.glance { display: grid; align-content: start; width: 4.5rem; min-height: 4lh; font-size: 0.75rem; font-weight: normal; line-height: 1.25; text-align: center }

.notice {
  display: flex;
  align-items: center;
  justify-content: space-between;
  gap: 0.75rem;
  min-height: 3.5rem;
  padding: 0.25rem 0.75rem;
  border-radius: var(--radius);
  background: var(--muted);
  font-variant-numeric: tabular-nums;
}
.notice > p { margin: 0; overflow-wrap: anywhere }
.notice > a { flex: none }
.notice [role=timer] { white-space: nowrap }

/* My turn stays in sight, however far down a screen I am. */
.notice.mine { position: sticky; top: 3.75rem; z-index: 5; background: var(--primary); color: var(--primary-foreground); font-weight: 600 }
.notice.mine > a { background: var(--background); color: var(--foreground) }
