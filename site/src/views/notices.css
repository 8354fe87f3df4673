/* Over a dialog, notices keep clear of its buttons. */
.notices { --toasts-inset: auto 1rem 8rem auto }

/* During play they borrow the caption's room, where they hide neither the forest nor a control. A
   browser that has no anchors puts them at the foot of the window. */
.notices.in-play {
  --toasts-inset: auto 0 0;
  display: flex;
  flex-wrap: wrap;
  flex-direction: row;
  place-content: safe end center;
  gap: 0 0.25rem;
  width: auto;
  height: auto;
  max-width: none;
  padding: 0 0.5rem;
  overflow: auto;
  pointer-events: none;
}

@supports (anchor-name: --caption) {
  .notices.in-play { --toasts-inset: anchor(--caption top) 0 anchor(--caption bottom) }
}

.in-play :global(.toast) {
  flex: 1 1 20rem;
  max-width: 40rem;
  margin: 0;
  padding: 0 0.5rem;
  font-size: 0.85rem;
  line-height: 1.15;
  box-shadow: none;
  animation: none;
  pointer-events: auto;
}

.in-play :global(.toast:only-child) { margin-bottom: 0.25rem; padding-block: 0.25rem }
