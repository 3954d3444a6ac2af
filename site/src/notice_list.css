/* An empty list takes no room, but stays in the page so that a new notice is read out. */
.notices { --gap: 0.5rem }
.notices:not(:has(.alert)) { position: absolute }

.alert { display: flex; align-items: center; gap: 0.75rem }
.alert p { display: flex; flex: 1; flex-wrap: wrap; gap: 0 0.75rem; max-width: none }
.alert a { color: inherit; font-weight: 500; text-decoration: none }
