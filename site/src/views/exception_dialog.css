fieldset small { margin: -0.4rem 0 0.25rem 1.6rem; }
input[type=date] { width: auto; }
