.listing { --code-max-height: 20rem; margin: 0; padding: 0; }
