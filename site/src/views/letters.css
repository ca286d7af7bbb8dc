.letter {
  display: grid;
  gap: .5rem;
  padding: .9rem 1rem;
  border: 5px solid transparent;
  background:
    linear-gradient(#fffdf6 0 0) padding-box,
    repeating-linear-gradient(135deg, #b5483c 0 10px, #fffdf6 0 18px, #4a6b94 0 28px, #fffdf6 0 36px) border-box;
  box-shadow: 0 2px 8px #4a35202e;
}

.letter header { display: flex; align-items: start; justify-content: space-between; gap: .5rem }
.address { margin: 0; color: var(--faded-ink); font-size: .82rem }
.stamp { --face: 2.7rem; padding: 3px; border: 2px dotted #bfa87c; rotate: 4deg }
.stamp :global(.portrait) { border-radius: 1px }
.handwriting { color: #27304f; font-style: italic }
.postscript { margin: 0; overflow-wrap: anywhere; white-space: pre-line }
.signature { text-align: end }

.subjects { display: flex; flex-wrap: wrap; gap: .3rem; margin-top: .35rem }
/* A button with the plan's mark may need a second line. */
.subject:has(:global(.planned)) {
  display: flex;
  flex-wrap: wrap;
  align-items: center;
  gap: .1rem .4rem;
  max-width: 100%;
}

textarea {
  min-height: 2.3rem;
  border: 0;
  border-bottom: 1px solid var(--rule);
  border-radius: 0;
  padding-inline: 0;
  background: none;
  box-shadow: none;
  color: #27304f;
  font-size: 1rem;
  font-style: italic;
  resize: none;
}

textarea::placeholder { color: #857a72; font-size: .88rem }
