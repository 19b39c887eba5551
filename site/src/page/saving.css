/* It stays in view on a phone, where the page scrolls. */
.alert { position: sticky; top: 0; z-index: 2; flex: none; margin: 0; padding-block: 0.3rem; }
