/* A long list scrolls, so that the form's buttons stay within reach. */
.shared { max-height: 8.5rem; margin: 0; padding-inline-start: 1.1rem; overflow-y: auto; }
