section { grid-column: 1 / -1; outline: none }
h2 { margin: 0.6rem 0.2rem 0.7rem }
.alert { margin: 0 0 0.9rem }

ul {
  display: grid;
  grid-template-columns: repeat(auto-fill, minmax(10.5rem, 1fr));
  gap: 0.9rem;
  margin: 0;
  padding: 0;
  list-style: none;
}

/* Cards that are out of sight aren't painted, so a large crew doesn't slow the parade. */
li:nth-child(n + 13) { content-visibility: auto; contain-intrinsic-height: auto 13rem }

li { display: flex; flex-direction: column; margin: 0 }
svg { background: #d7ebe4 }
rect { fill: #dfb078 }
h3 { margin: 0.5rem 0.7rem 0; font-size: 1rem; font-weight: 800; overflow-wrap: anywhere }
li p { margin: 0 0.7rem; color: #5d6770; font-size: 0.85rem }
li div { display: flex; justify-content: space-between; margin-top: auto; padding: 0.3rem }
li button:not(.icon) { padding-inline: 0.4rem }
