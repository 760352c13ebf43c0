form { overflow-wrap: anywhere }
form :global(input) { max-width: 8rem }
