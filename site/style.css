@import "stet/look";

@palette { color: #a4452f; gray: warm }

:root {
  --font-sans: "Iowan Old Style", "Palatino Linotype", Palatino, "Book Antiqua", Georgia, serif;
  --font-heading: var(--font-sans);
  --font-size: 17px;
  --radius: 6px;
  --lantern: #ffcf7d;
  --loss: #ff8f94;
}

.game { display: grid; height: 100dvh }
