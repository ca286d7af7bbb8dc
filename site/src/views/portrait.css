.portrait {
  display: block;
  flex: none;
  width: var(--face, 3rem);
  height: var(--face, 3rem);
  border-radius: 50%;
}

.line { fill: none; stroke-width: 1.6; stroke-linecap: round; stroke-linejoin: round }
